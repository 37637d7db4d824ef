fn pack(numbers: [Positive]) -> List<u8> {
  var writer = BitWriter()
  for number in numbers { put(edit writer, number) }
  writer.finish()
}

fn unpack(bytes: [u8]) -> List<Positive> {
  var numbers = List<Positive>()
  var position: Size = 0
  while read(bytes, edit position) is some(number) { numbers.push(number) }
  numbers
}

expect pack([1, 2, 5]) == [0b1_010_0010, 0b1_0000000]

test "reading undoes packing" (numbers: List<Positive>) { expect unpack(pack(numbers)) == numbers }

test "every width, at every offset in a byte" {
  for offset in 0..8 {
    for width in 1..=56 {
      var numbers = List<Positive>.filled(offset, 1)
      numbers.extend([(1 << width) - 1, 1 << width])
      expect unpack(pack(numbers)) == numbers
    }
  }
}

test "a number that's cut short or too large isn't read" {
  expect unpack(pack([1, 1000])[..2]) == [1]
  expect unpack(concat([[u8(0); 7], [u8(255); 8]])).is_empty()
  expect unpack(concat([[u8(0); 8], [u8(255); 9]])).is_empty()
}
