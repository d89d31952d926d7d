import ./chains { Chains }

test "every offset is offered for its hash, and only real ones are" (hashes: List<u32>, shift: u8) {
  spacing = min(1 << (shift % 30), (max_table_size - 1) / (hashes.size + 1))
  var chains = Chains()
  for n, hash in hashes { chains.add(hash, n * spacing) }
  index = Index.of(chains.links)
  for n, hash in hashes {
    expect index.find(hash, at => at == n * spacing)
    expect not index.find(hash, at => at % spacing != 0 or at / spacing >= hashes.size)
  }
}

test "a sieve confuses just the keys that its index does" {
  names = List.filled_by(200, n => "key{n}")
  spacing = 1 << each(20, 23)
  packed = Index.of(List.filled_by(200, n => Link(keys.hash(7, names[n]), n * spacing)))
  var confusions = 0
  for name in names {
    var offered = List<Text>()
    _ = packed.find(keys.hash(7, name), at => {
      offered.push(names[at / spacing])
      false
    })

    expect offered.sorted() == names.filter(other => packed.sieve(7).confuses(name, other)).sorted()
    confusions += offered.size - 1
  }

  expect confusions > 0
}
