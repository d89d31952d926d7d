test "a charge is unpacked as it was packed, however large its numbers" {
  number: Size = each(0, 0xfffe, 0xffff, 0x1_0000, 1 << 56)
  refusal: Refusal? = each(none, some(:too_large(number)), some(:full(0)), some(:full(60)))
  portions: List<Portion> = [Portion { level: 59, work: number }, Portion { level: 0, work: 7 }]
  charge = Charge { size: number, quota: number, portions: portions[..each(0..=2)], refusal }
  var packed = List<u8>(), unpacked = Charge { size: 1, portions }
  charge.pack(edit packed)
  expect unpacked.unpack(packed, 0, first_limit: 1) == packed.size and unpacked == charge
  for size in 0..packed.size {
    expect unpacked.unpack(packed[..size], 0, first_limit: 1) is none
  }
}
