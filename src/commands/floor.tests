// `rank --at-least`.
import server/scenarios { CommandResult, run_command }
import ./fixtures { File, column, flat, jolts, printed, wave, with_files }

const sweep = column("sweep", "0 0.25 0.25 0.5 0.5 0.25 0 -0.25 -0.25 -0.5 -0.5 -0.25 0 0")
const surge = column("surge", "0 -0.25 0.5 0.75 0.25 0 -0.25 -0.5 -0.25 0 -0.25 0")
const murmur = column("murmur", "0 0.01 0.02 0.01 0 -0.02 -0.01 -0.01 0")
const still = flat("still", 4)
const humped_target = File { name: "humped_target", text: "0.05 0.9\n0.1 1.1\n0.2 0.6\n0.4 0.12\n" }

fn rank_humped(arguments: Str) -> CommandResult {
  run_command("rank {arguments} --step 0.01 --target humped_target")
}

test "--at-least lifts the selected scales, and leaves the misfits and the refused" with scenarios {
  with_files([wave, murmur, jolts, sweep, still, humped_target], () => {
    expect rank_humped("wave murmur jolts sweep still wave --at-least 0.9") == printed("""
      # allowed scale 0.25 to 4
      # at least 0.9 of the target: met, scales times 1.4465, lowest at 0.2 s
      rank   scale  misfit  short_periods  recording
         1  1.4848  0.3291              1  sweep
         2  2.7667  0.3587              1  jolts
         3  1.8466  0.4823              1  wave
      # refused: murmur needs a scale of 37.591
      # refused: still is silent
      """)
  })
}

test "the mean is of just those that are selected" with scenarios {
  with_files([wave, jolts, sweep, surge, humped_target], () => {
    expect rank_humped("wave jolts sweep surge --top 2 --damping 0.02 --at-least 1") == printed("""
      # allowed scale 0.25 to 4
      # at least 1 of the target: met, scales times 1.4797, lowest at 0.2 s
      rank   scale  misfit  short_periods  recording
         1  1.4504  0.3366              1  sweep
         2  2.7141  0.3533              1  jolts
      """)
  })
}

test "a mean that's already over the floor keeps its scales" with scenarios {
  with_files([wave, jolts, sweep, surge, humped_target], () => {
    expect rank_humped("wave jolts sweep surge --at-least 0.5") == printed("""
      # allowed scale 0.25 to 4
      # at least 0.5 of the target: met, scales times 1, lowest at 0.2 s
      rank   scale  misfit  short_periods  recording
         1  1.0265  0.3291              1  sweep
         2  1.9128  0.3587              1  jolts
         3  1.1179  0.3614              1  surge
         4  1.2767  0.4823              1  wave
      """)
  })
}

test "pairs are lifted by the curve that's matched" with scenarios {
  with_files([wave, jolts, sweep, surge, humped_target], () => {
    expect rank_humped("wave jolts sweep surge --pairs rotd100 --at-least 1.1") == printed("""
      # allowed scale 0.25 to 4
      # at least 1.1 of the target: met, scales times 1.8279, lowest at 0.2 s
      rank   scale  misfit  short_periods  recording
         1  1.3386  0.2505              1  sweep + surge
         2  1.9567  0.4154              1  wave + jolts
      """)
  })
}

test "a period that's too short can be the lowest, in a target that's out of order" with scenarios {
  unsorted_target = File { name: "unsorted_target", text: "0.2 0.6\n0.05 1.5\n0.1 1.1\n" }
  with_files([sweep, unsorted_target], () => {
    command = "rank sweep --step 0.01 --target unsorted_target --max-scale 10 --at-least 2"
    expect run_command(command) == printed("""
      # allowed scale 0.1 to 10
      # at least 2 of the target: met, scales times 3.401, lowest at 0.05 s
      rank   scale  misfit  short_periods  recording
         1  4.8163  0.4189              1  sweep
      """)
  })
}

test "the floor isn't met if nothing is selected" with scenarios {
  with_files([murmur, still, humped_target], () => {
    expect rank_humped("murmur still --at-least 0.9") == printed("""
      # allowed scale 0.25 to 4
      # at least 0.9 of the target: not met
      rank  scale  misfit  short_periods  recording
      # refused: murmur needs a scale of 37.591
      # refused: still is silent
      """)
  })
}

test "a floor that needs more than the allowed scaling isn't met, and changes no scale"
    with scenarios {
  arguments = each(
    "wave murmur jolts sweep --max-scale 2.766",
    "wave jolts sweep surge --pairs rotd100 --max-scale 1.6",
  )
  with_files([wave, jolts, sweep, surge, murmur, humped_target], () => {
    expect rank_humped("{arguments} --at-least 0.9") == CommandResult {
      stdout: rank_humped(arguments).stdout
        .replace("\nrank ", "\n# at least 0.9 of the target: not met\nrank "),
    }
  })
}

test "a fraction that isn't above 0 and at most 2 is refused" with scenarios {
  fraction = each("0", "90", "-0", "-0.9", "2.0000001", "1e-999", "1e999", "nan", "inf", "90%", "")
  with_files([wave, humped_target], () => {
    result = run_command("rank wave --step 0.01 --target humped_target --at-least {fraction}")
    expect result.exit_code == 2 and result.stdout == ""
    expect result.stderr.lines()[0].contains("--at-least")
  })
}

test "recordings from a later round are lifted too" with scenarios {
  copies = List.filled_by(70, i => "wave{i}")
  others = [jolts, murmur, sweep, surge, humped_target]
  with_files(copies.map(name => wave.copied_to(name)) + others, () => {
    best = "jolts murmur sweep surge --top 2 --damping 0.02 --at-least 1"
    expected = rank_humped(best)
    expect expected.stdout.contains(": met, scales times 1.4797,")
    expect rank_humped("{copies.join(" ")} {best}") == expected
  })
}
