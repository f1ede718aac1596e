// `rank` of single recordings.
import server/scenarios { run_command }
import ./fixtures {
  File, coarse, column, damaged, gentle, jagged, printed, push, refused, silent, steep_target, wave,
  with_files,
}

// This is twice the spectrum of `push`.
const push_target = File { name: "push_target", text: "0.05 2.567\n0.5 2.085\n" }

const rank_all = "rank coarse gentle silent push --target push_target --step 0.01"

test "rank lists the best first, and says why it refused the others" with scenarios {
  with_files([coarse, gentle, silent, push, push_target], () => {
    expect run_command(rank_all) == printed("""
      # allowed scale 0.25 to 4
      rank   scale  misfit  short_periods  recording
         1       2  0.0000              1  push
         2  2.6875  0.0428              2  coarse
      # refused: gentle needs a scale of 20
      # refused: silent is silent
      """)
  })
}

test "rank takes a limit on scaling, and on how many it selects" with scenarios {
  with_files([coarse, gentle, silent, push, push_target], () => {
    expect run_command("{rank_all} --max-scale 1.5") == printed("""
      # allowed scale 0.66667 to 1.5
      rank  scale  misfit  short_periods  recording
      # refused: coarse needs a scale of 2.6875
      # refused: gentle needs a scale of 20
      # refused: silent is silent
      # refused: push needs a scale of 2
      """)
    expect run_command("{rank_all} --top 1") == printed("""
      # allowed scale 0.25 to 4
      rank  scale  misfit  short_periods  recording
         1      2  0.0000              1  push
      # refused: gentle needs a scale of 20
      # refused: silent is silent
      """)
  })
}

test "a name that's given twice counts once, among the selected and the refused" with scenarios {
  knocks = column("knocks", "0 0.5 -0.25 0.5 0.25 -0.5 -0.25 -0.25 0")
  taps = column("taps", "0.0 0.01 -0.005 0.01 0.005 -0.01 -0.005 -0.005 0.0")
  with_files([wave, knocks, taps, steep_target], () => {
    names = "wave taps knocks wave knocks taps"
    expect run_command("rank {names} --top 2 --step 0.01 --target steep_target") == printed("""
      # allowed scale 0.25 to 4
      rank   scale  misfit  short_periods  recording
         1  2.5199  0.0785              0  knocks
         2  1.7197  0.2522              0  wave
      # refused: taps needs a scale of 126
      """)
  })
}

test "a copy or another spelling is another recording" with scenarios {
  with_files([wave, wave.copied_to("wave_copy"), steep_target], () => {
    names = "wave_copy wave ./wave wave_copy"
    expect run_command("rank {names} --step 0.01 --target steep_target") == printed("""
      # allowed scale 0.25 to 4
      rank   scale  misfit  short_periods  recording
         1  1.7197  0.2522              0  wave_copy
         2  1.7197  0.2522              0  wave
         3  1.7197  0.2522              0  ./wave
      """)
  })
}

test "repeating names, anywhere on the command line, changes no ranking" (picks: List<u8>, top: u8)
    with scenarios {
  with_files([push, coarse, gentle, silent, wave, jagged, push_target], () => {
    known = ["push", "./push", "coarse", "gentle", "silent", "wave", "jagged"]
    names = (picks + [0]).map(pick => Text(known[pick % known.size]))
    var once = List<Text>()
    for name in names { once.push_unique(name) }

    options = "--target push_target --step 0.01 --top {1 + top % 8}"
    expected = run_command("rank {once.join(" ")} {options}")
    expect expected.exit_code == 0
    expect run_command("rank {"{names.join(" ")} ".repeat(each(1, 40))}{options}") == expected
  })
}

test "rank gives no ranking if any file can't be used" with scenarios {
  with_files([coarse, gentle, silent, push, damaged, push_target], () => {
    expect run_command("{rank_all} damaged") == refused("damaged: line 2: expected a number")
    expect run_command("rank silent --target x") == refused("x: no such file or folder")
    expect run_command("rank silent --target damaged")
      == refused("damaged: line 2: expected a number")
    expect run_command("rank --target push_target").exit_code == 2
    expect run_command("{rank_all} --max-scale 0.5").exit_code == 2
  })
}

test "the best of a library that takes several rounds are selected, wherever they are"
    with scenarios {
  copies = List.filled_by(140, i => "coarse{i}")
  files = copies.map(name => coarse.copied_to(name)) + [push, gentle, damaged, push_target]
  with_files(files, () => {
    library = "{copies[..70].join(" ")} push gentle {copies[70..].join(" ")} ./push"
    expect run_command("rank {library} --target push_target --step 0.01 --top 3") == printed("""
      # allowed scale 0.25 to 4
      rank   scale  misfit  short_periods  recording
         1       2  0.0000              1  push
         2       2  0.0000              1  ./push
         3  2.6875  0.0428              2  coarse0
      # refused: gentle needs a scale of 20
      """)
    expect run_command("rank {library} x damaged --target push_target --step 0.01")
      == refused("x: no such file or folder")
  })
}
