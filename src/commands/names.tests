// How the names of files are spelled in what's printed.
import shlex
import system
import server/scenarios { run_command, write_file }
import ./fixtures {
  broad_target, coarse, dead, faint_wave, jolts, printed, rank_pairs, refused, ripple, swell, wave,
  with_files,
}

test "a tab or a line break in a name is spelled out, and an ordinary name isn't" with scenarios {
  files = [
    wave.copied_to("a\tb"),
    swell.copied_to("a\nb"),
    ripple.copied_to("Göl"),
    faint_wave.copied_to("w\t"),
    broad_target,
  ]

  with_files(files, () => {
    expect run_command("rank 'a\tb' 'a\nb' Göl 'w\t' --step 0.01 --target broad_target")
      == printed("""
        # allowed scale 0.25 to 4
        rank   scale  misfit  short_periods  recording
           1  2.5328  0.4516              1  Göl
           2   1.843  0.7190              1  a\\u\{9}b
           3  3.1268  0.8979              1  a\\u\{a}b
        # refused: w\\u\{9} needs a scale of 184.3
        """)
  })
}

test "names in Latin-1 can be told apart" with scenarios {
  (first, second) =
    (system.decode_file_name(['G', 0xf6, 'l']), system.decode_file_name(['G', 0xfc, 'l']))
  with_files([wave.copied_to(first), swell.copied_to(second), broad_target], () => {
    lines = run_command("rank {first} {second} --step 0.01 --target broad_target").stdout
    expect lines.lines()[2].ends_with(`  G\x{f6}l`) and lines.lines()[3].ends_with(`  G\x{fc}l`)
    expect rank_pairs("{first} {second}").stdout.ends_with(`  G\x{f6}l + G\x{fc}l` + "\n")
  })
}

// Returns a name of pieces that are unsafe to print, that look like an escape, or that are
// ordinary.
fn odd_name(picks: [u8]) -> Text {
  pieces: List<Text> = [
    `\`,
    `x{`,
    `u{`,
    "9}",
    "f6}",
    "5c}",
    "x",
    "ö",
    " ",
    "\t",
    "\n",
    "\u{7f}",
    "\u{85}",
    "\u{200e}",
    "\u{202e}",
    "\u{2028}",
    "\u{fffd}",
    "\u{10fef6}",
  ]

  var bytes = copy "n".bytes
  for pick in picks.first_items(30) {
    if pick < 192 { bytes.extend(pieces[pick % pieces.size]) } else { bytes.push(pick) }
  }

  system.decode_file_name(bytes)
}

// Reads a printed name back. If that always gives the file's name, no two are spelled alike.
fn name_of(printed: Str) -> Text {
  var bytes = List<u8>(), at = 0
  while at < printed.size {
    rest = printed.bytes[at..]
    if not (rest.starts_with(`\x{`) or rest.starts_with(`\u{`)) {
      bytes.push(rest[0])
      at += 1
      continue
    }

    digits = rest[3..].cut('}').0
    code = digits.parse_digits(16) else panic("an escape has a number")
    if rest[1] == 'x' {
      bytes.push(u8(code))
    } else {
      bytes.extend("{Char.of(u32(code)) else panic("it's a character")}")
    }

    at += digits.size + 4
  }

  system.decode_file_name(bytes)
}

test "a name has one spelling wherever it's printed, which no other name has" (picks: List<u8>)
    with scenarios {
  name = odd_name(picks)
  word = shlex.join([name])
  with_files([jolts, dead, coarse, broad_target], () => {
    spelled = run_command("curves {word}").stderr
      .trim_prefix("spectra: ")
      .trim_suffix(": no such file or folder\n")
    expect name_of(spelled) == name

    alone = "rank {word} --step 0.01 --target broad_target"
    write_file(name, wave.text)
    expect run_command(alone).stdout.ends_with("1  {spelled}\n")
    expect run_command("{alone} --max-scale 1").stdout.contains("# refused: {spelled} needs")
    expect rank_pairs("{word} jolts").stdout.ends_with("1  {spelled} + jolts\n")
    expect rank_pairs("dead {word}").stdout.contains("# refused: dead + {spelled} has")
    expect rank_pairs("{word} {word}") == refused("{spelled} is paired with itself")
    expect rank_pairs("{word} coarse").stderr.starts_with("spectra: {spelled} and coarse have")
    expect rank_pairs("coarse {word}").stderr.starts_with("spectra: coarse and {spelled} have")

    write_file(name, "oops\n")
    expect run_command(alone) == refused("{spelled}: line 1: expected a number")
  })
}

test "each name is spelled out when one has two partners" with scenarios {
  with_files([wave.copied_to("a\tb"), swell, ripple, broad_target], () => {
    expect rank_pairs("'a\tb' swell ripple 'a\tb'")
      == refused(`a\u{9}b is paired with both swell and ripple`)
    expect rank_pairs("swell 'a\tb' swell 'a\nb'")
      == refused(`swell is paired with both a\u{9}b and a\u{a}b`)
  })
}
