// Which files are read, and what's said of those that aren't.
import server/scenarios { run_command }
import ./fixtures { File, damaged, printed, push, refused, steep_target, wave, with_files }

test "a file that can't be used is named, and gives no curve" with scenarios {
  with_files([damaged, push], () => {
    expect run_command("curves x") == refused("x: no such file or folder")
    expect run_command("curves damaged") == refused("damaged: line 2: expected a number")
    expect run_command("curves push")
      == refused("push: there's no column of times, so give the time step with --step")
  })
}

test "a PEER file in other units is refused, though a note is in g" with scenarios {
  units = each("ACCELERATION IN M/S/S, PGA IN UNITS OF G", "ACCELERATION (M/S2), PGA IN G")
  with_files([wave.as_peer("si.AT2", units), steep_target], () => {
    expect run_command(each("curves si.AT2 -T 1", "rank si.AT2 --target steep_target"))
      == refused("si.AT2: line 3: expected accelerations IN UNITS OF G")
  })
}

test "a PEER file in g is read, though a note is in other units" with scenarios {
  with_files([wave.as_peer("g.AT2", "ACCELERATION IN G, PGV IN UNITS OF CM/S")], () => {
    expect run_command("curves g.AT2 -T 0.2 -T 1") == printed("""
      # 15 samples, 0.01 s apart, damping 0.05
      # offset removed 0 g, peak ground acceleration 0.75 g
      period_s     psa_g   psv_m/s     sway_m  sample  time_s  flag
           0.2   0.24203  0.075552  0.0024049      11    0.11  ok
             1  0.012945  0.020205  0.0032157       6    0.06  ok
      """)
  })
}

test "notes that are too long for the quick reader don't change a PEER file's unit" with scenarios {
  notes = "IN G" + " IN UNITS OF G IN UNITS OF CM/S".repeat(2120)
  (top, rest) = ("PEER\nNowhere\n", "\nNPTS= 3, DT= .01 SEC\n1 2 3\n")
  files = [
    File { name: "bare", text: "{top}ACCELERATION IN G{rest}" },
    File { name: "noted", text: "{top}ACCELERATION IN G, {notes}{rest}" },
    File { name: "metric", text: "{top}ACCELERATION IN M/S/S, {notes}{rest}" },
  ]

  with_files(files, () => {
    bare = run_command("curves bare -T 1")
    expect bare.exit_code == 0
    expect run_command("curves noted -T 1") == bare
    expect run_command("curves metric -T 1")
      == refused("metric: line 3: expected accelerations IN UNITS OF G")
  })
}

test "columns that are cut inside their last number are refused by both commands" with scenarios {
  cut_two = File { name: "cut_two", text: "0 0\n0.01 0.3\n0.02 -0.2\n0.03 -3.09" }
  cut_one = File { name: "cut_one", text: "0\n0.3\n-0.2\n-3.09" }
  message = "line 4: the last number has no line break after it, so it may be cut short"
  with_files([cut_two, cut_one, wave, steep_target], () => {
    expect run_command("curves cut_two -T 1") == refused("cut_two: {message}")
    expect run_command("rank wave cut_one --step 0.01 --target steep_target")
      == refused("cut_one: {message}")
  })
}

test "a line break, a space or a comment after the last number is enough" with scenarios {
  ending = each(" # the end", "#", "\n", "\r\n", " ", "\t", "\n# the end")
  whole = File { name: "whole", text: "0 0\n0.01 0.3\n0.02 -0.2\n0.03 -3.09E-04{ending}" }
  with_files([whole], () => {
    expect run_command("curves whole -T 0.1 -T 1") == printed("""
      # 4 samples, 0.01 s apart, damping 0.05
      # offset removed 0.024923 g, peak ground acceleration 0.27508 g
      period_s      psa_g    psv_m/s      sway_m  sample  time_s  flag
           0.1   0.074198   0.011581  0.00018431       2    0.02  ok
             1  0.0011215  0.0017504  0.00027859       3    0.03  ok
      """)
  })
}

test "columns may be in gal, and their times win over --step" with scenarios {
  lines = """
    # time, gal
    10.00, 63.8
    10.02, 9.9
    10.04, 53.6
    10.06, 66.4
    10.08, 195.0 # peak
    10.10, -91.3
    10.12, -145.1
    10.14, -244.3
    10.16, -368.1
    10.18, -417.8
    10.20, -400.3
    10.22, -351.6
    10.24, -371.7
    10.26, -257.8
    10.28, -244.9
    10.30, -395.1
    10.32, -250.9
    10.34, -215.4
    10.36, -196.8
    10.38, -147.1
    10.40, -109.7
    10.42, -84.3
    10.44, -78.7
    10.46, -58.1
    10.48, -60.0
    10.50, -33.6
    10.52, -32.9
    10.54, -25.0
    10.56, -17.5
    10.58, -10.9
    10.60, -7.0
    10.62, -2.1
    10.64, -5.3
    10.66, -2.1
    10.68, 0.4
    10.70, 2.3
    10.72, 5.1
    10.74, 6.0
    10.76, 7.1
    10.78, 7.4
    """

  spreadsheet = File { name: "gal.csv", text: "\u{feff}{lines}\n".replace("\n", "\r\n") }
  with_files([spreadsheet], () => {
    command = "curves gal.csv --units gal --step 1 --from 0.1 --to 2.5 --count 5 --damping 0.1"
    expect run_command(command) == printed("""
      # 40 samples, 0.02 s apart, damping 0.1
      # offset removed -0.10728 g, peak ground acceleration 0.31875 g
      period_s     psa_g   psv_m/s      sway_m  sample  time_s  flag
           0.1   0.32461  0.050664  0.00080634       9    0.18  short
       0.22361   0.66734    0.2329   0.0082886      12    0.24  ok
           0.5    0.4815   0.37576    0.029902      19    0.38  ok
         1.118    0.1889   0.32963    0.058655      27    0.54  ok
           2.5  0.053173   0.20748    0.082553      34    0.68  ok
      """)
  })
}

test "the older PEER header is read, and wins over --step and --units" with scenarios {
  lines = """
    MADE-UP RECORD
    Nowhere
    ACCELERATION TIME HISTORY IN UNITS OF G. FILTER POINTS: HP=0.1 Hz LP=40.0 Hz
       43    0.00500    NPTS, DT
      2.1000000E-03  8.4000000E-02 -3.7200000E-02  1.1980000E-01  4.9700000E-02
     -1.1000000E-02  3.7090000E-01  3.2790000E-01  2.5420000E-01  3.3220000E-01
      4.4790000E-01  3.5380000E-01  3.5900000E-01  1.7680000E-01  1.0540000E-01
      4.7200000E-02 -5.8700000E-02 -1.3950000E-01 -1.9580000E-01 -1.6700000E-01
     -1.3980000E-01 -1.2150000E-01 -9.5500000E-02 -1.0370000E-01 -8.4300000E-02
     -6.4100000E-02 -4.2900000E-02 -4.2000000E-02 -3.6600000E-02 -4.1300000E-02
     -3.5500000E-02 -3.7000000E-02 -3.4000000E-02 -2.4400000E-02 -2.4000000E-02
     -1.7900000E-02 -1.3900000E-02 -1.1400000E-02 -8.8000000E-03 -6.7000000E-03
     -4.8000000E-03 -3.9000000E-03 -3.3000000E-03
    """

  with_files([File { name: "old.AT2", text: "{lines}\n" }], () => {
    command = "curves old.AT2 --units mps2 --step 1 --damping 0 -T 0.04 -T 0.05 -T 0.4"
    expect run_command(command) == printed("""
      # 43 samples, 0.005 s apart, damping 0
      # offset removed 0.033126 g, peak ground acceleration 0.41477 g
      period_s    psa_g   psv_m/s      sway_m  sample  time_s  flag
          0.04  0.50211  0.031347  0.00019956       9   0.045  short
          0.05  0.55224  0.043096  0.00034295      11   0.055  ok
           0.4  0.13891  0.086721   0.0055209      23   0.115  ok
      """)
  })
}
