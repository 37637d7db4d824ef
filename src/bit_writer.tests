test "the bytes are those that cursor/bits writes" (fields: List<(u32, u8)>) {
  var writer = BitWriter(), reference = bits.Writer()
  for (value, width) in fields {
    count = 1 + Int(width % 32)
    number = u64(value) % (u64(1) << count)
    writer.put(number, count)
    reference.put(Int(number), count)
  }

  expect writer.finish() == reference.finish()
}
