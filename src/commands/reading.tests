// Which files are read, and what's said of those that aren't.
import server/scenarios { run_command }
import ./fixtures { File, damaged, printed, push, refused, steep_target, wave, with_files }

test "a file that can't be used is named, and gives no curve" with scenarios {
  with_files([damaged, push], () => {
    expect run_command("curves x") == refused("x: no such file or folder")
    expect run_command("curves damaged") == refused("damaged: line 2: expected a number")
    expect run_command("curves push")
      == refused("push: there's no column of times, so give the time step with --step")
  })
}

test "a PEER file in other units is refused, though a note is in g" with scenarios {
  units = each("ACCELERATION IN M/S/S, PGA IN UNITS OF G", "ACCELERATION (M/S2), PGA IN G")
  with_files([wave.as_peer("si.AT2", units), steep_target], () => {
    expect run_command(each("curves si.AT2 -T 1", "rank si.AT2 --target steep_target"))
      == refused("si.AT2: line 3: expected accelerations IN UNITS OF G")
  })
}

test "a PEER file in g is read, though a note is in other units" with scenarios {
  with_files([wave.as_peer("g.AT2", "ACCELERATION IN G, PGV IN UNITS OF CM/S")], () => {
    expect run_command("curves g.AT2 -T 0.2 -T 1") == printed("""
      # 15 samples, 0.01 s apart, damping 0.05
      # offset removed 0 g, peak ground acceleration 0.75 g
      period_s     psa_g   psv_m/s     sway_m  sample  time_s  flag
           0.2   0.24203  0.075552  0.0024049      11    0.11  ok
             1  0.012945  0.020205  0.0032157       6    0.06  ok
      """)
  })
}

test "notes that are too long for the quick reader don't change a PEER file's unit" with scenarios {
  notes = "IN G" + " IN UNITS OF G IN UNITS OF CM/S".repeat(2120)
  (top, rest) = ("PEER\nNowhere\n", "\nNPTS= 3, DT= .01 SEC\n1 2 3\n")
  files = [
    File { name: "bare", text: "{top}ACCELERATION IN G{rest}" },
    File { name: "noted", text: "{top}ACCELERATION IN G, {notes}{rest}" },
    File { name: "metric", text: "{top}ACCELERATION IN M/S/S, {notes}{rest}" },
  ]

  with_files(files, () => {
    bare = run_command("curves bare -T 1")
    expect bare.exit_code == 0
    expect run_command("curves noted -T 1") == bare
    expect run_command("curves metric -T 1")
      == refused("metric: line 3: expected accelerations IN UNITS OF G")
  })
}

test "columns that are cut inside their last number are refused by both commands" with scenarios {
  cut_two = File { name: "cut_two", text: "0 0\n0.01 0.3\n0.02 -0.2\n0.03 -3.09" }
  cut_one = File { name: "cut_one", text: "0\n0.3\n-0.2\n-3.09" }
  message = "line 4: the last number has no line break after it, so it may be cut short"
  with_files([cut_two, cut_one, wave, steep_target], () => {
    expect run_command("curves cut_two -T 1") == refused("cut_two: {message}")
    expect run_command("rank wave cut_one --step 0.01 --target steep_target")
      == refused("cut_one: {message}")
  })
}

test "a line break, a space or a comment after the last number is enough" with scenarios {
  ending = each(" # the end", "#", "\n", "\r\n", " ", "\t", "\n# the end")
  whole = File { name: "whole", text: "0 0\n0.01 0.3\n0.02 -0.2\n0.03 -3.09E-04{ending}" }
  with_files([whole], () => {
    expect run_command("curves whole -T 0.1 -T 1") == printed("""
      # 4 samples, 0.01 s apart, damping 0.05
      # offset removed 0.024923 g, peak ground acceleration 0.27508 g
      period_s      psa_g    psv_m/s      sway_m  sample  time_s  flag
           0.1   0.074198   0.011581  0.00018431       2    0.02  ok
             1  0.0011215  0.0017504  0.00027859       3    0.03  ok
      """)
  })
}
