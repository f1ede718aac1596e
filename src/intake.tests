import printf
import random
import sim

fn quickly(text: [u8], defaults: Defaults = Defaults {}, piece: Size = 65536) -> Recording? {
  read_for_tests(text, defaults, piece)
}

fn bits(recording: Recording) -> List<u64> {
  [F64(recording.step), recording.offset].map(x => x.bits()) + recording.ground.map(a => a.bits())
}

// Returns whether the quick reader took the file. If so, the plain one has to read the same bits.
fn is_taken(text: [u8], defaults: Defaults = Defaults {}, piece: Size = 65536) -> Bool {
  quick = quickly(text, defaults, piece) else return false
  expect bits(quick) == bits(formats.read_recording(text, defaults))
  true
}

fn any_value(edit rng: random.Rng) -> F64 {
  match rng.below(200) {
    0 => 0.0
    1 => rng.normal() * 10.0.powi(rng.below(40) - 32)
    else => rng.normal() * 10.0.powi(-rng.below(6))
  }
}

// Writes a number as Fortran does, with no digit before the point.
fn fortran(value: F64, places: Int) -> Text {
  (digits, exponent) = printf.format_double(value.abs(), 'e', places - 1).cut('e')
  power = ((exponent else "0").to_int() else 0) + 1
  sign = if value < 0.0 { "-" } else { "" }
  "{sign}.{digits.replace(".", "")}E{if power < 0 { "-" } else { "+" }}{power.abs().zero_pad(2)}"
}

fn any_peer_file(edit rng: random.Rng, count: Size) -> Text {
  (size, places) = sim.one_of([(15, 7), (15, 7), (15, 6), (14, 6), (16, 7), (9, 1), (20, 11)])
  (per_line, ending) = (sim.one_of([5, 5, 1, 8]), sim.one_of(["\n", "\r\n", "     \r\n"]))
  style = Sim.below(3)
  var text = "PEER\nNowhere\nIN UNITS OF G\nNPTS= {count}, DT= .0050 SEC\n"
  for i in 0..count {
    value = any_value(edit rng)
    word = match style {
      0 => fortran(value, places)
      1 => printf.format_double(value, 'e', places)
      else => printf.format_double(value, 'e', places).upper_ascii()
    }

    text.add(word.pad_start(size))
    if (i + 1) % per_line == 0 or i + 1 == count { text.add(ending) }
  }

  text
}

fn any_columns_file(edit rng: random.Rng, count: Size) -> Text {
  (style, places) = (sim.one_of([u8('e'), 'f', 'g']), Sim.below(18))
  (between, ending) =
    (sim.one_of([" ", "\t", ",", ", ", "    "]), sim.one_of(["\n", "\r\n", " \n"]))
  (has_times, indent) = (Sim.below(4) > 0, sim.one_of(["", "  "]))
  var text = Text(sim.one_of(["", "\u{feff}", "# t, a\n\n"]))
  for i in 0..count {
    if i > 0 { text.add(ending) }
    text.add(indent)
    if has_times { text.add("{(0.005 * F64(i - 3)).to_fixed(3)}{between}") }
    text.add(printf.format_double(any_value(edit rng), style, places))
  }

  text + sim.one_of([" ", "\n", "\r\n\r\n"])
}

fn any_file(seed: Int, most: Size) -> Text {
  var rng = random.new(seed)
  count = 2 + Sim.below(most)
  if Sim.below(2) == 0 { any_peer_file(edit rng, count) } else { any_columns_file(edit rng, count) }
}

test "an ordinary file is taken, and read as the plain version reads it" (
  seed: u16,
  units: quantities.Units,
) {
  defaults = Defaults { step: 0.01, units }
  expect is_taken(any_file(seed, 700).bytes, defaults, sim.one_of([300, 1000, 65536]))
}

test "a damaged file is left to the plain version, or read as it reads it" (seed: u16, byte: u8) {
  text = any_file(seed, 90)
  for _ in 0..20 {
    var damaged = copy text.bytes
    at = Sim.below(damaged.size)
    odd = if Sim.below(4) == 0 { byte } else { " \t\r\n\u{c},.+-eE0:/#"[Sim.below(15)] }
    match Sim.below(5) {
      0 => damaged.insert(at, odd)
      1 => damaged.remove_range(at, at + 1)
      2 => damaged.truncate(at)
      else => damaged[at] = odd
    }

    _ = is_taken(damaged, Defaults { step: 0.01 }, sim.one_of([700, 65536]))
  }
}

test "a file that's cut anywhere is refused, or gives only samples that it really had" (seed: u16) {
  (text, defaults) = (any_file(seed, 4).bytes, Defaults { step: 0.01 })
  for size in 0..text.size {
    _ = is_taken(text[..size], defaults)
    found = formats.read_recording(text[..size], defaults) catch _ { continue }

    last = text[..size].trim_end().size
    whole_lines = concat([text[..last + text[last..].find_or_end('\n')], "\n"])
    expect bits(found) == bits(formats.read_recording(whole_lines, defaults))
  }
}

test "what the plain version refuses isn't taken" {
  peer = "\n\nIN UNITS OF G\nNPTS= 2, DT= 1\n"
  expect quickly(
    each(
      "",
      "0 1\n",
      "1\n2\n",
      "0 1\n1 2",
      "0 1\n0 2\n",
      "0 1\n1 1e10\n",
      "0 1\n1 2\n3 3\n4 4\n5 5\n6 6\n",
      "0 1\n1\n2 3 4\n3 5\n",
      "0 1\n1\r2\n",
      "0,1\n1,,2\n",
      "0 1\n,1 2\n",
      "{peer}1 2",
      "{peer}1 2 3\n",
      "{peer}1,2\n",
      "{peer}1 2e9\n",
    )
  ) is none
}

test "a file that turns out shorter than its size isn't taken" {
  var buffer = List<u8>()
  expect read(9, Defaults {}, edit buffer, (_, edit into) => {
    into[..8].copy_from("0 1\n1 2\n")
    8
  }) is none
}

test "a sample that's out of range or isn't a number is noticed, wherever it is" {
  var values = List.filled(70, each(-1e9, 1e9))
  expect are_in_range(values)
  values[each(0, 33, 69)] = each(1e9.nextafter(2e9), -2e9, F64.infinity(), F64.nan())
  expect not are_in_range(values)
}
