// Reads eight lines of two fields, of which `line` is the fourth.
fn read_with(first: Str, line: [u8]) -> List<F64>? {
  text = concat([" ".repeat(slot), first.repeat(3), line, first.repeat(4)])
  var layout = Layout.of(text[slot..]) else panic("the first line has a layout")
  var numbers = List<F64>()
  if layout.read(text, slot, 8, edit numbers) { numbers } else { none }
}

test "a field with any byte changed is refused, or read as to_float reads it" {
  first = each("   .1234567E-02  -.7654321E+01\r\n", " -1.234567e-02  0.000000e+00\n")
  expect read_with(first, first)?.size == 16

  at = each(0..first.size)
  for byte in " \t\n!*+,-./059:DEe`m\u{b0}".bytes {
    var line = copy first.bytes
    line[at] = byte
    numbers = read_with(first, line) else continue
    expect line.words().map(word => word.to_float()?.bits())
      == numbers[6..8].map(x => some(x.bits()))
    expect line.ends_with("\n")
  }
}

test "every exponent is read exactly, up to those that would need two roundings" {
  exponent = each(-17..10)
  word = "-9.8765431E{if exponent < 0 { "-" } else { "+" }}{exponent.abs().zero_pad(2)}"
  numbers = read_with("  1.0000000E+00  1.0000000E+00\n", " {word} {word}\n")
  expect numbers.map(found => found[6]) == if -15 <= exponent <= 7 { word.to_float() } else { none }
}
