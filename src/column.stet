// A list of numbers in as few bits each as the largest needs, any of which can be read in place.
// FORMAT.md gives the layout.
must not panic

import cursor { Cursor }
import cursor/low_bits

type Width = Int where 1 <= it <= 32

pub type Column { pub readonly count: u32, width: Width, bits: [u8] }
  where bits.size == (Int(count) * width + 7) / 8

pub fn put(edit out: List<u8>, numbers: [u32]) {
  require numbers.size <= 0xffff_ffff

  // A width of 0 would let a few bytes claim to hold billions of numbers.
  width = max(u64(numbers.max() else 0).bit_width(), 1)
  out.put_le32(u32(numbers.size))
  out.push(u8(width))
  var writer = low_bits.Writer.new()
  for number in numbers { writer.put(number, width) }
  out.append(writer.finish())
}

// Returns none if the width is impossible, or the input ends too soon.
pub fn next(edit input: Cursor) -> Column? {
  count = input.le32() catch _ { return none }
  width = try Width.of(input.u8() catch _ { return none })
  bits = input.bytes((Int(count) * width + 7) / 8) catch _ { return none }
  Column { count, width, bits }
}

pub fn Column.get(self, index: Int) -> u32? {
  if not (0 <= index < @count) { return none }
  word = low_bits.peek_at(@bits, index * @width)
  u32.wrap(word & ((u64(1) << @width) - 1))
}
