// `rank --pairs`.
import server/scenarios { run_command }
import ./fixtures {
  File, broad_target, coarse, column, damaged, dead, faint_wave, jolts, printed, rank_pairs,
  refused, ripple, swell, wave, with_files,
}

const wave_copy = wave.copied_to("wave_copy")

const weak_swell =
  column("weak_swell", "0.0 -0.005 -0.01 0.005 0.01 0.015 0.0 -0.01 -0.01 0.0 0.005 0.0")

const weak_ripple =
  column("weak_ripple", "0.0 0.01 0.005 0.0 -0.005 0.005 -0.01 -0.01 0.0 0.005 0.0 0.0")

test "--pairs ranks each pair once, and refuses one with a dead channel" with scenarios {
  files = [wave, jolts, swell, ripple, weak_swell, weak_ripple, wave_copy, dead, broad_target]
  with_files(files, () => {
    pairs = "wave jolts weak_swell weak_ripple wave_copy dead swell ripple"
    expect rank_pairs("{pairs} jolts wave dead wave_copy") == printed("""
      # allowed scale 0.25 to 4
      rank   scale  misfit  short_periods  recording
         1  2.0501  0.5983              1  wave + jolts
         2   2.585  0.6619              1  swell + ripple
      # refused: weak_swell + weak_ripple needs a scale of 129.25
      # refused: wave_copy + dead has a silent component
      """)
    expect rank_pairs("dead wave_copy").stdout
      .ends_with("recording\n# refused: dead + wave_copy has a silent component\n")
  })
}

test "a pair with a nearly silent component is refused, whatever scale it needs" with scenarios {
  flicker = column("flicker", "0.1 0.100001 0.1 0.1 0.100001 0.100001 0.1 0.100001")

  // The peak of `swell` is 0.75 g. A hundredth of it is between those of `faint` and `fainter`.
  faint = column("faint", "0 0.0076 0.0038 0 -0.0038 0.0038 -0.0076 -0.0076 0 0.0038 0 0")
  fainter =
    column("fainter", "0.2 0.2074 0.2037 0.2 0.1963 0.2037 0.1926 0.1926 0.2 0.2037 0.2 0.2")
  files = [
    wave,
    flicker,
    swell,
    faint,
    fainter,
    swell.copied_to("swell_copy"),
    ripple,
    dead,
    faint_wave,
    flicker.copied_to("flicker_copy"),
  ]

  with_files(files + [broad_target], () => {
    expect rank_pairs("{files.map(file => file.name).join(" ")} --max-scale 5") == printed("""
      # allowed scale 0.2 to 5
      rank   scale  misfit  short_periods  recording
         1  4.4216  0.8979              1  swell + faint
      # refused: wave + flicker has a nearly silent component
      # refused: fainter + swell_copy has a nearly silent component
      # refused: ripple + dead has a silent component
      # refused: faint_wave + flicker_copy has a nearly silent component
      """)

    curves = run_command("curves wave --with flicker --step 0.01 -T 0.2")
    expect curves.exit_code == 0 and curves.stdout.lines()[4].contains(" 0.24203 ")
  })
}

test "pairs can be matched by RotD100, with a limit on scaling and on how many" with scenarios {
  with_files([wave, jolts, swell, ripple, weak_swell, weak_ripple, broad_target], () => {
    pairs = "ripple swell weak_swell weak_ripple wave jolts"
    expect rank_pairs("{pairs} --top 1 --max-scale 2", "rotd100") == printed("""
      # allowed scale 0.5 to 2
      rank   scale  misfit  short_periods  recording
         1  1.5144  0.6399              1  wave + jolts
      # refused: ripple + swell needs a scale of 2.0965
      # refused: weak_swell + weak_ripple needs a scale of 104.83
      """)
  })
}

test "pairs that match equally well keep their order, whichever component is first" with scenarios {
  (early, late) = each(("wave jolts", "./jolts ./wave"), ("./jolts ./wave", "wave jolts"))
  with_files([wave, jolts, broad_target], () => {
    lines = rank_pairs("{early} {late}", each("rotd50", "rotd100")).stdout
    expect lines.lines()[2].ends_with("  {early.replace(" ", " + ")}")
    expect lines.lines()[3].ends_with("  {late.replace(" ", " + ")}")
  })
}

test "a sign of a missing file stops a ranking of pairs" with scenarios {
  with_files([wave, jolts, swell, ripple, broad_target], () => {
    expect rank_pairs("wave jolts swell", "rotd100")
      == refused("--pairs needs an even number of files, but got 3")
    expect rank_pairs("wave jolts swell swell") == refused("swell is paired with itself")
    expect rank_pairs("wave jolts swell jolts")
      == refused("jolts is paired with both wave and swell")
    expect rank_pairs("wave jolts swell ripple wave swell")
      == refused("wave is paired with both jolts and swell")
  })
}

test "a file or a pair that can't be used stops a ranking of pairs" with scenarios {
  with_files([wave, jolts, dead, damaged, coarse, broad_target], () => {
    expect rank_pairs("wave jolts dead damaged") == refused("damaged: line 2: expected a number")
    expect rank_pairs("wave jolts dead coarse")
      == refused("dead and coarse have time steps that are more than 0.1% apart: 0.01 and 0.1 s")
    expect rank_pairs("wave jolts", "rotd0").exit_code == 2
  })
}

test "a pair is ranked if its files start together, and otherwise stops the run" with scenarios {
  files = [
    wave.timed("wave_at_100", 0.01, 100.0),
    swell.timed("swell_at_100.004", 0.01, 100.004),
    swell.timed("swell_at_7", 0.01, 7.0),
    ripple,
    ripple.timed("ripple_at_5", 0.01, 5.0),
    broad_target,
  ]

  with_files(files, () => {
    expect rank_pairs("wave_at_100 swell_at_100.004 swell_at_7 ripple --max-scale 5") == printed("""
      # allowed scale 0.2 to 5
      rank   scale  misfit  short_periods  recording
         1   2.585  0.6619              1  swell_at_7 + ripple
         2  2.2433  0.7637              1  wave_at_100 + swell_at_100.004
      """)
    expect rank_pairs("wave_at_100 swell_at_100.004 swell_at_7 ripple_at_5 --max-scale 5")
      == refused("swell_at_7 and ripple_at_5 start at different times, 2 s apart")
  })
}

test "repeating pairs, in either order, changes no ranking" (picks: List<u8>) with scenarios {
  known = [wave, jolts, swell, ripple, weak_swell, weak_ripple, wave_copy, dead]
  with_files(known + [broad_target], () => {
    var all = "", once = "", seen = Set<Int>()
    for pick in picks + [0] {
      both = "{known[pick % 8].name} {known[(pick % 8) ^ 1].name} "
      all.add(both)
      if seen.add(pick % 8 / 2) { once.add(both) }
    }

    expected = rank_pairs(once)
    expect expected.stdout.lines().size == 2 + seen.size
    expect rank_pairs(all) == expected
  })
}

test "shaking that's too faint for floats is only called silent if a peak underflows to 0"
    with scenarios {
  files = [
    column("speck", "0 1e-320 -1e-320 0"),
    column("mote", "0 -1e-320 0 1e-320"),
    File { name: "short_target", text: "0.1 1\n" },
    File { name: "long_target", text: "0.1 1\n1000 1\n" },
  ]

  (options, ending) = each(
    ("--target short_target", "mote needs a scale of inf"),
    ("--target short_target --pairs rotd50", "speck + mote needs a scale of inf"),
    ("--target long_target", "mote is silent"),
    ("--target long_target --pairs rotd50", "speck + mote has a silent component"),
  )

  with_files(files, () => {
    expect run_command("rank speck mote --step 0.01 {options}").stdout
      .ends_with("# refused: {ending}\n")
  })
}
