test "a chance in units is exactly that chance" (bits: u64) {
  chance = F64.from_bits(each(0, 1, 1 << 52, 1.0.bits(), bits % 1.0.bits()))
  expect in_units(chance).divide_to_float(Integer.from_int(1).shl(1074)) == chance
}
