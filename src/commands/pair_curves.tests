// `curves --with`, and which files make a pair.
import sim
import server/scenarios { run_command }
import ./fixtures {
  File, damaged, flat, jolts, printed, refused, ripple, silent, steep_target, swell, wave,
  with_files,
}

test "--with prints a pair's peaks, and the shorter file goes on with still ground" with scenarios {
  with_files([wave, jolts], () => {
    expect run_command("curves wave --with jolts --step 0.01 -T 0.09 -T 0.2 -T 1") == printed("""
      # 15 samples, 0.01 s apart, damping 0.05
      # first: 15 samples, offset removed 0 g, peak ground acceleration 0.75 g
      # second: 9 samples, offset removed 0.125 g, peak ground acceleration 0.5 g
      period_s    psa1_g    psa2_g  rotd50_g  rotd100_g  angle_deg  sample  time_s  flag
          0.09     1.442   0.70554    1.1393     1.5506         24      13    0.13  short
           0.2   0.24203    0.2441   0.24307    0.30524         52      13    0.13  ok
             1  0.012945  0.012138  0.012546   0.017218         41       6    0.06  ok
      """)
  })
}

test "a pair has the longer step, which decides its flags" with scenarios {
  idle = flat("idle", 5).timed("idle", 0.01, each(0.0, 0.005))
  with_files([idle, swell.timed("slower", 0.010005)], () => {
    expect run_command("curves idle --with slower --damping 0.02 -T 0.1 -T 0.5") == printed("""
      # 12 samples, 0.010005 s apart, damping 0.02
      # first: 5 samples, offset removed 0.1 g, peak ground acceleration 0 g
      # second: 12 samples, offset removed 0 g, peak ground acceleration 0.75 g
      period_s  psa1_g    psa2_g  rotd50_g  rotd100_g  angle_deg  sample    time_s  flag
           0.1       0   0.84548   0.59785    0.84548         90      11  0.110055  short
           0.5       0  0.021773  0.015396   0.021773         90       4   0.04002  ok
      """)
  })
}

test "two silent files print zeros" with scenarios {
  with_files([flat("level", 7), flat("sunken", 3, -0.3)], () => {
    expect run_command("curves level --with sunken --step 0.01 -T 0.05 -T 1") == printed("""
      # 7 samples, 0.01 s apart, damping 0.05
      # first: 7 samples, offset removed 0.1 g, peak ground acceleration 0 g
      # second: 3 samples, offset removed -0.3 g, peak ground acceleration 0 g
      period_s  psa1_g  psa2_g  rotd50_g  rotd100_g  angle_deg  sample  time_s  flag
          0.05       0       0         0          0          0       0       0  short
             1       0       0         0          0          0       0       0  ok
      """)
  })
}

test "a pair that can't be used gives no curve" with scenarios {
  with_files([swell.timed("fast", 0.01), ripple.timed("slow", 0.01002), damaged], () => {
    expect run_command("curves fast --with slow -T 1")
      == refused("fast and slow have time steps that are more than 0.1% apart: 0.01 and 0.01002 s")
    expect run_command("curves fast --with damaged")
      == refused("damaged: line 2: expected a number")
    expect run_command("curves x --with damaged") == refused("x: no such file or folder")
  })
}

test "files that start at different times give no curve, even if one is silent" with scenarios {
  early = each(wave, flat("brief", 2)).timed("early", 0.01)
  with_files([early, swell.timed("late", 0.01, 0.006)], () => {
    expect run_command("curves early --with late -T 1")
      == refused("early and late start at different times, 0.006 s apart")
  })
}

test "a pair gives a curve just if its times start within half of the longer step" (seed: u16)
    with scenarios {
  // In microseconds. Half of the longer step is 5,000 or 5,004.
  (step, longer) = (10_000, sim.one_of([10_000, 10_008]))
  gap = each(0, longer / 2, longer / 2 + 2, longer, 2_000_000, Int(seed))
  start = sim.one_of([0.0, -30.0, 100.0, 86400.0, 1.7e9]) + F64(seed) * 1e-3
  later = start + sim.one_of([1e-6, -1e-6]) * F64(gap)

  early = wave.timed("early", F64(step) * 1e-6, start)
  late = swell.timed("late", F64(longer) * 1e-6, later)

  // A comment among the samples leaves a file to the plain reader.
  noted = File { ..late, text: late.text.replace("\n", sim.one_of(["\n", " #\n"])) }
  (first, second) = sim.one_of([("early", "late"), ("late", "early")])
  command = sim.one_of([
    "curves {first} --with {second} -T 1",
    "rank {first} {second} --pairs rotd50 --target steep_target",
  ])

  with_files([early, noted, steep_target], () => {
    result = run_command(command)
    if 2 * gap <= longer {
      expect result.exit_code == 0
    } else {
      expect result.exit_code == 2 and result.stdout == ""
      expect result.stderr.contains("{first} and {second} start at different times")
    }
  })
}

test "a file with no times starts with its partner" with scenarios {
  untimed = each(wave, wave.as_peer("wave.AT2", "IN G"))
  files = each("{untimed.name} --with swell", "swell --with {untimed.name}")
  command = "curves {files} --step 0.01 -T 0.2"
  with_files([untimed, swell, swell.timed("timed_swell", 0.01, 64.0)], () => {
    expected = run_command(command)
    expect expected.exit_code == 0
    expect run_command(command.replace("swell", "timed_swell")) == expected
  })
}

test "a pair has no strengths" with scenarios {
  with_files([silent], () => {
    result = run_command("curves silent --with silent --ductility 2")
    expect result.exit_code == 2 and result.stdout == ""
    expect result.stderr.contains("--ductility can't be used with --with")
  })
}
