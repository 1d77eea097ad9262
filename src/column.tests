test "numbers are packed lowest bit first, at the width of the largest" {
  var out = List<u8>()
  put(edit out, [5, 0, 7])
  expect out == [3, 0, 0, 0, 3, 0b11_000_101, 0b1]
}

test "every number reads back, and nothing beyond them" (numbers: List<u32>) {
  var out = List<u8>()
  put(edit out, numbers)
  var input = cursor.new(out)
  column = next(edit input) else panic("it was just written")
  expect input.is_at_end()
  for i, number in numbers { expect column.get(i) == number }
  expect column.get(-1) is none and column.get(numbers.size) is none
}

fn is_column(bytes: [u8]) -> Bool {
  var input = cursor.new(bytes)
  next(edit input) is not none
}

test "an impossible width or a short column is refused" {
  expect is_column([1, 0, 0, 0, 9, 0, 0])
  expect not is_column([1, 0, 0, 0, 9, 0])
  expect not is_column([255, 255, 255, 255, 0])
  expect not is_column([1, 0, 0, 0, 33, 0, 0, 0, 0, 0])
}
