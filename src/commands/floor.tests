// `rank --at-least`.
import server/scenarios { CommandResult, run_command }
import ./fixtures { File, column, flat, jolts, plateau_target, printed, wave, with_files }

const sweep = column("sweep", "0 0.25 0.25 0.5 0.5 0.25 0 -0.25 -0.25 -0.5 -0.5 -0.25 0 0")
const surge = column("surge", "0 -0.25 0.5 0.75 0.25 0 -0.25 -0.5 -0.25 0 -0.25 0")
const murmur = column("murmur", "0 0.01 0.02 0.01 0 -0.02 -0.01 -0.01 0")
const still = flat("still", 4)
const humped_target = File { name: "humped_target", text: "0.05 0.9\n0.1 1.1\n0.2 0.6\n0.4 0.12\n" }

fn rank_humped(arguments: Str) -> CommandResult {
  run_command("rank {arguments} --step 0.01 --target humped_target")
}

test "--at-least lifts the selected scales, and leaves the misfits and the refused" with scenarios {
  with_files([wave, murmur, jolts, sweep, still, humped_target], () => {
    expect rank_humped("wave murmur jolts sweep still wave --at-least 0.9") == printed("""
      # allowed scale 0.25 to 4
      # at least 0.9 of the target: met, scales times 1.4465, lowest at 0.2 s
      rank   scale  misfit  short_periods  recording
         1  1.4848  0.3291              1  sweep
         2  2.7667  0.3587              1  jolts
         3  1.8466  0.4823              1  wave
      # refused: murmur needs a scale of 37.591
      # refused: still is silent
      """)
  })
}

test "the mean is of just those that are selected" with scenarios {
  with_files([wave, jolts, sweep, surge, humped_target], () => {
    expect rank_humped("wave jolts sweep surge --top 2 --damping 0.02 --at-least 1") == printed("""
      # allowed scale 0.25 to 4
      # at least 1 of the target: met, scales times 1.4797, lowest at 0.2 s
      rank   scale  misfit  short_periods  recording
         1  1.4504  0.3366              1  sweep
         2  2.7141  0.3533              1  jolts
      """)
  })
}

test "a mean that's already over the floor keeps its scales" with scenarios {
  with_files([wave, jolts, sweep, surge, humped_target], () => {
    expect rank_humped("wave jolts sweep surge --at-least 0.5") == printed("""
      # allowed scale 0.25 to 4
      # at least 0.5 of the target: met, scales times 1, lowest at 0.2 s
      rank   scale  misfit  short_periods  recording
         1  1.0265  0.3291              1  sweep
         2  1.9128  0.3587              1  jolts
         3  1.1179  0.3614              1  surge
         4  1.2767  0.4823              1  wave
      """)
  })
}

test "pairs are lifted by the curve that's matched" with scenarios {
  with_files([wave, jolts, sweep, surge, humped_target], () => {
    expect rank_humped("wave jolts sweep surge --pairs rotd100 --at-least 1.1") == printed("""
      # allowed scale 0.25 to 4
      # at least 1.1 of the target: met, scales times 1.8279, lowest at 0.2 s
      rank   scale  misfit  short_periods  recording
         1  1.3386  0.2505              1  sweep + surge
         2  1.9567  0.4154              1  wave + jolts
      """)
  })
}

test "a period that's too short can be the lowest, in a target that's out of order" with scenarios {
  unsorted_target = File { name: "unsorted_target", text: "0.2 0.6\n0.05 1.5\n0.1 1.1\n" }
  with_files([sweep, unsorted_target], () => {
    command = "rank sweep --step 0.01 --target unsorted_target --max-scale 10 --at-least 2"
    expect run_command(command) == printed("""
      # allowed scale 0.1 to 10
      # at least 2 of the target: met, scales times 3.401, lowest at 0.05 s
      rank   scale  misfit  short_periods  recording
         1  4.8163  0.4189              1  sweep
      """)
  })
}

test "the floor isn't met if nothing is selected" with scenarios {
  with_files([murmur, still, humped_target], () => {
    expect rank_humped("murmur still --at-least 0.9") == printed("""
      # allowed scale 0.25 to 4
      # at least 0.9 of the target: not met
      rank  scale  misfit  short_periods  recording
      # refused: murmur needs a scale of 37.591
      # refused: still is silent
      """)
  })
}

test "a floor that needs more than the allowed scaling isn't met, and changes no scale"
    with scenarios {
  arguments = each(
    "wave murmur jolts sweep --max-scale 2.766",
    "wave jolts sweep surge --pairs rotd100 --max-scale 1.6",
  )
  with_files([wave, jolts, sweep, surge, murmur, humped_target], () => {
    expect rank_humped("{arguments} --at-least 0.9") == CommandResult {
      stdout: rank_humped(arguments).stdout
        .replace("\nrank ", "\n# at least 0.9 of the target: not met\nrank "),
    }
  })
}

test "a fraction that isn't above 0 and at most 2 is refused" with scenarios {
  fraction = each("0", "90", "-0", "-0.9", "2.0000001", "1e-999", "1e999", "nan", "inf", "90%", "")
  with_files([wave, humped_target], () => {
    result = run_command("rank wave --step 0.01 --target humped_target --at-least {fraction}")
    expect result.exit_code == 2 and result.stdout == ""
    expect result.stderr.lines()[0].contains("--at-least")
  })
}

test "recordings from a later round are lifted too" with scenarios {
  copies = List.filled_by(70, i => "wave{i}")
  others = [jolts, murmur, sweep, surge, humped_target]
  with_files(copies.map(name => wave.copied_to(name)) + others, () => {
    best = "jolts murmur sweep surge --top 2 --damping 0.02 --at-least 1"
    expected = rank_humped(best)
    expect expected.stdout.contains(": met, scales times 1.4797,")
    expect rank_humped("{copies.join(" ")} {best}") == expected
  })
}

test "a floor that isn't met leaves the scales, and a fierce recording is refused" with scenarios {
  dip = column(
    "dip",
    """
      -0.0234 -0.0797 -0.0101 -0.2271 -0.196 -0.3746 -0.2027 -0.1465 -0.0285 -0.0501 -0.0226
      -0.0281 -0.0428 -0.0311 -0.0456 -0.041 -0.0261 -0.0205 -0.0186 -0.0062 -0.0048 -0.0051
      -0.0038 -0.0037 -0.0033 -0.0028 -0.0014 -0.0011 -0.0008 -0.0005
      """,
  )

  fierce = column(
    "fierce",
    """
      0.297 -2.614 -3.955 -2.9545 2.06 1.6601 -3.0561 -1.719 -3.7271 -0.9898 -1.1288 0.9687 0.6669
      -0.1256 -0.8275 -0.7981 -0.5114 -0.154 -0.0805 -0.1523 -0.0778 -0.1552 -0.1002 -0.1061
      -0.0473 -0.0197 -0.0109 -0.0185 -0.011 -0.007
      """,
  )

  rebound = column(
    "rebound",
    """
      -0.0127 0.0578 0.0009 -0.0745 -0.2921 -0.2851 0.0167 0.0951 0.2457 0.2302 0.2275 0.1982
      0.0438 0.0809 0.0856 0.0841 0.0271 -0.0095 -0.0195 -0.0202 -0.0139 -0.0114 -0.0071 -0.0075
      -0.0054 -0.0037 -0.0037 -0.0016 -0.0009 -0.0003
      """,
  )

  with_files([dip, fierce, rebound, plateau_target], () => {
    command = "rank dip fierce rebound --step 0.01 --target plateau_target"
    expect run_command("{command} --max-scale 3 --at-least 1.5") == printed("""
      # allowed scale 0.33333 to 3
      # at least 1.5 of the target: not met
      rank   scale  misfit  short_periods  recording
         1  2.6125  0.3105              1  dip
         2  2.0048  0.5299              1  rebound
      # refused: fierce needs a scale of 0.21732
      """)
  })
}
