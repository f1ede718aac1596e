import sim

// Expects a word to be read just as `to_float` reads it, whatever comes before it.
fn compare(word: Str) {
  before = "1e-11 -7.{"9".repeat(word.size % 3)} "
  text = "{" ".repeat(lead)}{before}{word}\n{" ".repeat(trail)}"
  var numbers = List<F64>()
  is_read = read(text, lead, text.size - trail, :any_count, edit numbers)
  expect is_read == (word.to_float() is not none)
  if word.to_float() is some(number) {
    expect numbers.size == 3 and numbers[2].bits() == number.bits()
  }
}

test "odd words are read as to_float reads them" {
  compare(
    each(
      "-0",
      "-0.0e+00",
      ".",
      "-",
      "-.",
      "5.",
      ".5",
      "+5",
      "--5",
      "1..2",
      "1.2.3",
      "e-05",
      "-e-05",
      ".e-05",
      "5.e+01",
      "1e5",
      "1e-5",
      "1e-100",
      "1e-22",
      "1e-23",
      "1e+01",
      "1e-0:",
      "1e-/1",
      "1e*01",
      "1e999",
      "nan",
      "inf",
      "0x10",
      "1_0",
      "9007199254740993",
      "1234567.12345678",
      "12345678.1234567",
      ".123456789012345",
      "123456789012345.",
      "0.1234567890123456",
      "1.2345678901e-03",
      "\u{b0}",
    )
  )
}

test "any word is read as to_float reads it" (size: u8) {
  for _ in 0..20 {
    var word = Text(sim.one_of(["", "-"]))
    point = Sim.below(18)
    for at in 0..=size % 17 {
      if at == point { word.push('.') }
      word.add(
        if Sim.below(60) == 0 { sim.one_of([".", "e", "-", "+", ":"]) } else { "{Sim.below(10)}" }
      )
    }

    if Sim.below(2) == 0 {
      word.add(sim.one_of(["e-", "E-", "e+"]) + Sim.below(25).zero_pad(2))
    }

    compare(word)
  }
}

test "a line of one-byte words fills a whole piece" {
  text = "{" ".repeat(lead)}{"1 ".repeat(piece / 2 - 1)}2\n{" ".repeat(trail)}"
  var numbers = List<F64>()
  expect read(text, lead, lead + piece, :any_count, edit numbers)
  expect numbers == List.filled(piece / 2 - 1, 1.0) + [2.0]
}
