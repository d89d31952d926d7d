import ./chains { Chains }

test "every offset is offered for its hash, and only real ones are" (hashes: List<u32>, shift: u8) {
  spacing = min(1 << (shift % 30), (max_table_size - 1) / (hashes.size + 1))
  var chains = Chains()
  for n, hash in hashes { chains.add(hash, n * spacing) }
  index = Index.of(chains.links)
  for n, hash in hashes {
    expect index.find(hash, at => at == n * spacing)
    expect not index.find(hash, at => at % spacing != 0 or at / spacing >= hashes.size)
  }
}
