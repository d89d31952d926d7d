test "every offset is found under its own hash, however many collide" {
  spread = each(1, 7, 100_000)
  var chains = Chains()
  expect chains.find(0, _ => true) is none
  for n in 0..300 { chains.add(u32(n % spread * 256), 10 * n) }
  for n in 0..300 {
    expect chains.find(u32(n % spread * 256), at => at == 10 * n) == n
    expect chains.find(u32(n % spread * 256 + 1), _ => true) is none
  }
}
