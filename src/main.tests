// These tests run the real main on a simulated machine.
import shlex
import server/scenarios { CommandResult, run_command, start_command, write_file }

pub fn with_machine(scene: fn()) { scenarios.run(main, autostart: false, scene) }

const wave = "0\n0.25\n0.5\n0.25\n0\n-0.5\n-0.75\n-0.25\n0\n0.25\n0.5\n0.25\n-0.25\n-0.25\n0\n"

// Runs a test's commands on a machine with some recordings. `push` has 0.5 g for half a second, and
// then the opposite for as long, at 0.01 s a sample.
fn with_tool(scene: fn()) {
  scenarios.run(main, autostart: false, () => {
    write_file("push", "0.5\n".repeat(51) + "-0.5\n".repeat(51))
    write_file("silent", "0 0.1\n0.01 0.1\n0.02 0.1\n")
    write_file("damaged", "0 0.1\n0.01 oops\n")
    write_file("gentle", "0.05\n".repeat(51) + "-0.05\n".repeat(51))
    write_file("coarse", "0 0\n0.1 1\n0.2 -1\n0.3 0\n")

    write_file("jagged", "0\n-0.2\n0.3\n0\n-0.4\n0.4\n0.2\n-0.3\n0\n")
    write_file("a.txt", wave)

    // This is twice the spectrum of `push`.
    write_file("target", "0.05 2.567\n0.5 2.085\n")

    // A target is typed by hand, and needs no line break at its end.
    write_file("t.txt", "0.1 1.5\n0.2 0.5\n0.5 0.1")
    scene()
  })
}

fn printed(lines: Str) -> CommandResult { CommandResult { stdout: "{lines}\n" } }

fn refused(message: Str) -> CommandResult {
  CommandResult { exit_code: 2, stderr: "spectra: {message}\n" }
}

const jolts = "0.125\n0.625\n-0.125\n0.625\n0.375\n-0.375\n-0.125\n-0.125\n0.125\n"
const swell = "0\n-0.25\n-0.5\n0.25\n0.5\n0.75\n0\n-0.5\n-0.5\n0\n0.25\n0\n"
const ripple = "0\n0.5\n0.25\n0\n-0.25\n0.25\n-0.5\n-0.5\n0\n0.25\n0\n0\n"

// Puts a column of times before a column of samples.
fn timed(samples: Str, step: F64, start: F64 = 0.0) -> Text {
  lines = samples.lines()
  List.filled_by(lines.size, i => "{(start + F64(i) * step).to_fixed(6)} {lines[i]}\n").join("")
}

test "a tab or a line break in a name is spelled out, and an ordinary name isn't" with scenarios {
  with_pairs(() => {
    faint =
      "0 0.0025 0.005 0.0025 0 -0.005 -0.0075 -0.0025 0 0.0025 0.005 0.0025 -0.0025 -0.0025 0 "
    for (name, samples) in [("a\tb", wave), ("a\nb", swell), ("Göl", ripple), ("w\t", faint)] {
      write_file(name, samples.replace(" ", "\n"))
    }

    expect run_command("rank 'a\tb' 'a\nb' Göl 'w\t' --step 0.01 --target t.txt") == printed("""
      # allowed scale 0.25 to 4
      rank   scale  misfit  short_periods  recording
         1  2.5328  0.4516              1  Göl
         2   1.843  0.7190              1  a\\u\{9}b
         3  3.1268  0.8979              1  a\\u\{a}b
      # refused: w\\u\{9} needs a scale of 184.3
      """)
  })
}

test "names in Latin-1 can be told apart" with scenarios {
  (first, second) =
    (system.decode_file_name(['G', 0xf6, 'l']), system.decode_file_name(['G', 0xfc, 'l']))
  with_pairs(() => {
    write_file(first, wave)
    write_file(second, swell)
    lines = run_command("rank {first} {second} --step 0.01 --target t.txt").stdout
    expect lines.lines()[2].ends_with(`  G\x{f6}l`) and lines.lines()[3].ends_with(`  G\x{fc}l`)
    expect rank_pairs("{first} {second}").stdout.ends_with(`  G\x{f6}l + G\x{fc}l` + "\n")
  })
}

// Returns a name of pieces that are unsafe to print, that look like an escape, or that are
// ordinary.
fn odd_name(picks: [u8]) -> Text {
  pieces: List<Text> = [
    `\`,
    `x{`,
    `u{`,
    "9}",
    "f6}",
    "5c}",
    "x",
    "ö",
    " ",
    "\t",
    "\n",
    "\u{7f}",
    "\u{85}",
    "\u{200e}",
    "\u{202e}",
    "\u{2028}",
    "\u{fffd}",
    "\u{10fef6}",
  ]

  var bytes = copy "n".bytes
  for pick in picks.first_items(30) {
    if pick < 192 { bytes.extend(pieces[pick % pieces.size]) } else { bytes.push(pick) }
  }

  system.decode_file_name(bytes)
}

// Reads a printed name back. If that always gives the file's name, no two are spelled alike.
fn name_of(printed: Str) -> Text {
  var bytes = List<u8>(), at = 0
  while at < printed.size {
    rest = printed.bytes[at..]
    if not (rest.starts_with(`\x{`) or rest.starts_with(`\u{`)) {
      bytes.push(rest[0])
      at += 1
      continue
    }

    digits = rest[3..].cut('}').0
    code = digits.parse_digits(16) else panic("an escape has a number")
    if rest[1] == 'x' {
      bytes.push(u8(code))
    } else {
      bytes.extend("{Char.of(u32(code)) else panic("it's a character")}")
    }

    at += digits.size + 4
  }

  system.decode_file_name(bytes)
}

test "a name has one spelling wherever it's printed, which no other name has" (picks: List<u8>)
    with scenarios {
  name = odd_name(picks)
  word = shlex.join([name])
  with_pairs(() => {
    spelled = run_command("curves {word}").stderr
      .trim_prefix("spectra: ")
      .trim_suffix(": no such file or folder\n")
    expect name_of(spelled) == name

    alone = "rank {word} --step 0.01 --target t.txt"
    write_file(name, wave)
    expect run_command(alone).stdout.ends_with("1  {spelled}\n")
    expect run_command("{alone} --max-scale 1").stdout.contains("# refused: {spelled} needs")
    expect rank_pairs("{word} a2").stdout.ends_with("1  {spelled} + a2\n")
    expect rank_pairs("dead {word}").stdout.contains("# refused: dead + {spelled} has")
    expect rank_pairs("{word} {word}") == refused("{spelled} is paired with itself")
    expect rank_pairs("{word} coarse").stderr.starts_with("spectra: {spelled} and coarse have")
    expect rank_pairs("coarse {word}").stderr.starts_with("spectra: coarse and {spelled} have")

    write_file(name, "oops\n")
    expect run_command(alone) == refused("{spelled}: line 1: expected a number")
  })
}

fn with_pairs(scene: fn()) {
  with_tool(() => {
    for (name, samples) in [
      ("a1", wave),
      ("a2", jolts),
      ("b1", swell),
      ("b2", ripple),
      ("live", wave),
    ] {
      write_file(name, samples)
    }

    write_file(
      "weak1",
      "0.0\n-0.005\n-0.01\n0.005\n0.01\n0.015\n0.0\n-0.01\n-0.01\n0.0\n0.005\n0.0\n",
    )
    write_file(
      "weak2",
      "0.0\n0.01\n0.005\n0.0\n-0.005\n0.005\n-0.01\n-0.01\n0.0\n0.005\n0.0\n0.0\n",
    )
    write_file("dead", "0.1\n".repeat(15))
    write_file("t.txt", "0.08 1.2\n0.2 0.9\n0.5 0.12\n")
    scene()
  })
}

fn rank_pairs(names: Str, measure: Str = "rotd50") -> CommandResult {
  run_command("rank {names} --pairs {measure} --step 0.01 --target t.txt")
}

test "--pairs ranks each pair once, and refuses one with a dead channel" with scenarios {
  with_pairs(() => {
    expect rank_pairs("a1 a2 weak1 weak2 live dead b1 b2 a2 a1 dead live") == printed("""
      # allowed scale 0.25 to 4
      rank   scale  misfit  short_periods  recording
         1  2.0501  0.5983              1  a1 + a2
         2   2.585  0.6619              1  b1 + b2
      # refused: weak1 + weak2 needs a scale of 129.25
      # refused: live + dead has a silent component
      """)
    expect rank_pairs("dead live").stdout
      .ends_with("recording\n# refused: dead + live has a silent component\n")
  })
}

test "a pair with a nearly silent component is refused, whatever scale it needs" with scenarios {
  with_pairs(() => {
    flicker = "0.1\n0.100001\n0.1\n0.1\n0.100001\n0.100001\n0.1\n0.100001\n"
    for (name, samples) in [
      ("a", wave),
      ("flicker", flicker),
      ("b", swell),
      ("faint", "0 0.0076 0.0038 0 -0.0038 0.0038 -0.0076 -0.0076 0 0.0038 0 0 "),
      ("fainter", "0.2 0.2074 0.2037 0.2 0.1963 0.2037 0.1926 0.1926 0.2 0.2037 0.2 0.2 "),
      ("b2", swell),
      ("c", ripple),
      (
        "small",
        "0 0.0025 0.005 0.0025 0 -0.005 -0.0075 -0.0025 0 0.0025 0.005 0.0025 -0.0025 -0.0025 0 ",
      ),
      ("flicker2", flicker),
    ] {
      write_file(name, samples.replace(" ", "\n"))
    }

    expect rank_pairs("a flicker b faint fainter b2 c dead small flicker2 --max-scale 5")
      == printed("""
        # allowed scale 0.2 to 5
        rank   scale  misfit  short_periods  recording
           1  4.4216  0.8979              1  b + faint
        # refused: a + flicker has a nearly silent component
        # refused: fainter + b2 has a nearly silent component
        # refused: c + dead has a silent component
        # refused: small + flicker2 has a nearly silent component
        """)

    curves = run_command("curves a --with flicker --step 0.01 -T 0.2")
    expect curves.exit_code == 0 and curves.stdout.lines()[4].contains(" 0.24203 ")
  })
}

test "pairs can be matched by RotD100, with a limit on scaling and on how many" with scenarios {
  with_pairs(() => {
    expect rank_pairs("b2 b1 weak1 weak2 a1 a2 --top 1 --max-scale 2", "rotd100") == printed("""
      # allowed scale 0.5 to 2
      rank   scale  misfit  short_periods  recording
         1  1.5144  0.6399              1  a1 + a2
      # refused: b2 + b1 needs a scale of 2.0965
      # refused: weak1 + weak2 needs a scale of 104.83
      """)
  })
}

test "pairs that match equally well keep their order, whichever component is first" with scenarios {
  (early, late) = each(("a1 a2", "./a2 ./a1"), ("./a2 ./a1", "a1 a2"))
  with_pairs(() => {
    lines = rank_pairs("{early} {late}", each("rotd50", "rotd100")).stdout
    expect lines.lines()[2].ends_with("  {early.replace(" ", " + ")}")
    expect lines.lines()[3].ends_with("  {late.replace(" ", " + ")}")
  })
}

test "a sign of a missing file stops a ranking of pairs" with scenarios {
  with_pairs(() => {
    expect rank_pairs("a1 a2 b1", "rotd100")
      == refused("--pairs needs an even number of files, but got 3")
    expect rank_pairs("a1 a2 b1 b1") == refused("b1 is paired with itself")
    expect rank_pairs("a1 a2 b1 a2") == refused("a2 is paired with both a1 and b1")
    expect rank_pairs("a1 a2 b1 b2 a1 b1") == refused("a1 is paired with both a2 and b1")
  })
}

test "a file or a pair that can't be used stops a ranking of pairs" with scenarios {
  with_pairs(() => {
    expect rank_pairs("a1 a2 dead damaged") == refused("damaged: line 2: expected a number")
    expect rank_pairs("a1 a2 dead coarse")
      == refused("dead and coarse have time steps that are more than 0.1% apart: 0.01 and 0.1 s")
    expect rank_pairs("a1 a2", "rotd0").exit_code == 2
  })
}

test "a pair is ranked if its files start together, and otherwise stops the run" with scenarios {
  with_pairs(() => {
    write_file("a1", timed(wave, 0.01, 100.0))
    write_file("a2", timed(swell, 0.01, 100.004))
    write_file("b1", timed(swell, 0.01, 7.0))
    expect rank_pairs("a1 a2 b1 b2 --max-scale 5") == printed("""
      # allowed scale 0.2 to 5
      rank   scale  misfit  short_periods  recording
         1   2.585  0.6619              1  b1 + b2
         2  2.2433  0.7637              1  a1 + a2
      """)

    write_file("b2", timed(ripple, 0.01, 5.0))
    expect rank_pairs("a1 a2 b1 b2 --max-scale 5")
      == refused("b1 and b2 start at different times, 2 s apart")
  })
}

test "repeating pairs, in either order, changes no ranking" (picks: List<u8>) with scenarios {
  with_pairs(() => {
    known = ["a1", "a2", "b1", "b2", "weak1", "weak2", "live", "dead"]
    var all = "", once = "", seen = Set<Int>()
    for pick in picks + [0] {
      both = "{known[pick % 8]} {known[(pick % 8) ^ 1]} "
      all.add(both)
      if seen.add(pick % 8 / 2) { once.add(both) }
    }

    expected = rank_pairs(once)
    expect expected.stdout.lines().size == 2 + seen.size
    expect rank_pairs(all) == expected
  })
}

test "a reader that goes away ends the tool with 141" with scenarios {
  with_tool(() => {
    process = start_command("curves silent")
    process.close_output()
    expect process.wait_for_exit(1m) == 141
  })
}
