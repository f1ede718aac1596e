// The table that `curves` prints for one recording.
import server/scenarios { run_command }
import ../helpers { is_within }
import ./fixtures { flat, jagged, north, printed, push, silent, wave, with_files }

test "curves prints each period's peak, and flags the short ones" with scenarios {
  with_files([push], () => {
    expect run_command("curves push --step 0.01 --damping 0 -T 0.5 -T 0.05") == printed("""
      # 102 samples, 0.01 s apart, damping 0
      # offset removed 0 g, peak ground acceleration 0.5 g
      period_s   psa_g   psv_m/s      sway_m  sample  time_s  flag
           0.5  1.0013   0.78141    0.062183      76    0.76  ok
          0.05   1.031  0.080457  0.00064025      53    0.53  short
      """)
  })
}

test "a silent recording prints zeros" with scenarios {
  with_files([silent], () => {
    expect run_command("curves silent --from 0.01 --to 1 --count 3") == printed("""
      # 3 samples, 0.01 s apart, damping 0.05
      # offset removed 0.1 g, peak ground acceleration 0 g
      period_s  psa_g  psv_m/s  sway_m  sample  time_s  flag
          0.01      0        0       0       0       0  short
           0.1      0        0       0       0       0  ok
             1      0        0       0       0       0  ok
      """)
  })
}

test "a ductility adds the strength, and what the building does with it" with scenarios {
  with_files([push, silent], () => {
    expect run_command("curves push --step 0.01 -T 0.5 -T 0.05 --ductility 3") == printed("""
      # 102 samples, 0.01 s apart, damping 0.05
      # offset removed 0 g, peak ground acceleration 0.5 g
      period_s   psa_g  psv_m/s     sway_m  sample  time_s  strength_g  reduction  yielded_sway_m  yielded_sample   drift_m  flag
           0.5  1.0425  0.81357   0.064741      76    0.76     0.65155        1.6         0.12138             100  0.080922  ok
          0.05  1.2835  0.10017  0.0007971      53    0.53           -          -               -               -         -  short
      """)
    expect run_command("curves silent -T 1 --ductility 3") == printed("""
      # 3 samples, 0.01 s apart, damping 0.05
      # offset removed 0.1 g, peak ground acceleration 0 g
      period_s  psa_g  psv_m/s  sway_m  sample  time_s  strength_g  reduction  yielded_sway_m  yielded_sample  drift_m  flag
             1      0        0       0       0       0           0          -               0               0        0  ok
      """)
  })
}

test "a building of ten samples a cycle gets the strength that it really needs" with scenarios {
  with_files([jagged], () => {
    table = run_command("curves jagged --step 0.01 -T 0.1 --ductility 4").stdout
    cells = table.lines()[3].words().list()
    numbers = cells[..11].map(cell => cell.to_float() else panic("it's a number"))
    expect is_within(numbers[6], 0.02444, 0.005)
    expect is_within(numbers[7], numbers[1] / numbers[6], 1e-4)
    expect is_within(numbers[8], 0.0002429, 0.005)
    expect is_within(numbers[10], -0.000182, 0.005)
    expect cells[9] == "8" and cells[11] == "ok"
  })
}

test "a flagged period has no strength, and one of 100 samples is followed once a sample"
    with scenarios {
  with_files([wave], () => {
    expect run_command("curves wave --step 0.01 -T 0.09 -T 0.5 -T 1 --ductility 4") == printed("""
      # 15 samples, 0.01 s apart, damping 0.05
      # offset removed 0 g, peak ground acceleration 0.75 g
      period_s     psa_g   psv_m/s     sway_m  sample  time_s  strength_g  reduction  yielded_sway_m  yielded_sample     drift_m  flag
          0.09     1.442   0.20256  0.0029015      12    0.12           -          -               -               -           -  short
           0.5  0.048904  0.038164   0.003037       6    0.06    0.012542     3.8993       0.0031154               6  -0.0022732  ok
             1  0.012945  0.020205  0.0032157       6    0.06   0.0032572     3.9744       0.0032365               6  -0.0024273  ok
      """)
  })
}

test "a silent recording doesn't move a building that has substeps" with scenarios {
  with_files([flat("level", 7)], () => {
    expect run_command("curves level --step 0.01 -T 0.1 -T 0.13 -T 0.3 --ductility 4")
      == printed("""
        # 7 samples, 0.01 s apart, damping 0.05
        # offset removed 0.1 g, peak ground acceleration 0 g
        period_s  psa_g  psv_m/s  sway_m  sample  time_s  strength_g  reduction  yielded_sway_m  yielded_sample  drift_m  flag
             0.1      0        0       0       0       0           0          -               0               0        0  ok
            0.13      0        0       0       0       0           0          -               0               0        0  ok
             0.3      0        0       0       0       0           0          -               0               0        0  ok
        """)
  })
}

test "periods keep their order, whether they're flagged, have substeps or have none"
    with scenarios {
  with_files([north], () => {
    periods = "-T 1.5 -T 0.05 -T 0.3 -T 1 -T 0.99 -T 0.3 -T 0.1"
    expect run_command("curves north --step 0.01 --ductility 3 {periods}") == printed("""
      # 120 samples, 0.01 s apart, damping 0.05
      # offset removed 0.040572 g, peak ground acceleration 0.45863 g
      period_s    psa_g   psv_m/s     sway_m  sample  time_s  strength_g  reduction  yielded_sway_m  yielded_sample     drift_m  flag
           1.5  0.14219   0.33288    0.07947      67    0.67    0.057106     2.4899         0.09575              78   -0.063833  ok
          0.05  0.69853  0.054513  0.0004338      23    0.23           -          -               -               -           -  short
           0.3  0.87517   0.40978   0.019566      31    0.31     0.42069     2.0803        0.028215              38    -0.01881  ok
             1  0.31805    0.4964   0.079005     106    1.06     0.10973     2.8986        0.081769              66   -0.029377  ok
          0.99  0.32159    0.4969   0.078294     106    1.06     0.11144     2.8857        0.081393              66   -0.029353  ok
           0.3  0.87517   0.40978   0.019566      31    0.31     0.42069     2.0803        0.028215              38    -0.01881  ok
           0.1  0.88739    0.1385  0.0022043      22    0.22      0.4828      1.838       0.0035979              37  -0.0023986  ok
      """)
  })
}
