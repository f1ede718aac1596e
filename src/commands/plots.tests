// `curves --plot`.
import server/scenarios { run_command }
import ./fixtures { column, jagged, north, printed, push, silent, with_files }

test "--plot draws the curves" with scenarios {
  with_files([push, jagged], () => {
    drawn = run_command("curves push --step 0.01 --from 0.05 --count 5 --ductility 2 --plot").stdout
    expect drawn.lines()[0] == "* pseudo-acceleration in g   o strength in g   ? period too short"
    expect drawn.lines().size == 24
    above = run_command("curves jagged --step 0.01 -T 0.1 --ductility 1 --plot")
    expect above.stdout.lines()[1].ends_with("|o")
  })
}

test "--plot draws a pair's curves, even if it's silent" with scenarios {
  with_files([push, silent], () => {
    drawn = run_command("curves push --with silent --step 0.01 -T 1 --plot").stdout
    expect drawn.lines()[0] == "* RotD100 in g   o RotD50 in g"
    expect drawn.lines()[1].ends_with("|*") and drawn.lines()[7].ends_with("|o")
    expect run_command("curves silent --with silent -T 1 --plot").stdout.lines()[21].ends_with("|*")
  })
}

test "a plot has the peaks, the strengths and the flags" with scenarios {
  with_files([north], () => {
    command = "curves north --step 0.01 --to 2 --count 8 --ductility 3 --plot"
    expect run_command(command) == printed("""
      * pseudo-acceleration in g   o strength in g   ? period too short
         0.964 |          ?
               |                              *
               |
               |
               |                    *
         0.723 |                                       *
               |?
               |
               |
               |
         0.482 |                                                 *
               |                    o         o
               |
               |                                       o
               |
         0.241 |                                                           *
               |                                                 o
               |
               |                                                           o         *
               |                                                                     o
             0 |
               +----------------------------------------------------------------------
                0.05         0.1                                        1            2 s
      """)
  })
}

const east = column(
  "east",
  """
    0.0002 0.0079 -0.009 0.0113 0.0767 0.0997 0.2555 0.089 0.0811 -0.0481 -0.1732 -0.172 -0.0958
    0.0048 0.1044 0.5295 0.5961 0.1599 0.168 0.0142 -0.086 0.1712 0.0972 -0.2579 -0.1549 -0.1702
    -0.3145 -0.3851 -0.3942 -0.3185 -0.3076 -0.2377 0.0126 -0.0731 -0.1374 -0.1328 -0.0121 -0.0664
    0.0545 -0.048 -0.1058 -0.0879 -0.1191 -0.1277 -0.0802 -0.0315 -0.0205 -0.027 0.0264 0.0344
    0.0204 0.0504 0.017 0.0175 0.0284 0.0225 0.0074 0.0119 0.0011 -0.0077 -0.0195 0.0 -0.006
    0.0068 0.009 0.005 0.0091 0.0092 0.0082 -0.0015 -0.0008 0.0037 0.0051 0.0081 0.012 0.011
    0.0148 0.0077 0.0055 -0.0014 0.0006 0.0007 0.0034 0.0022 -0.0011 0.0007 -0.001 -0.0021 -0.0019
    -0.001 -0.0012 -0.0008 -0.0019 -0.0005 -0.0004 -0.0003 0.0 0.0001 0.0002 -0.0002
    """,
)

test "a pair's plot has both curves, and flags both" with scenarios {
  with_files([north, east], () => {
    command = "curves north --with east --step 0.01 --to 2 --count 8 --plot"
    expect run_command(command) == printed("""
      * RotD100 in g   o RotD50 in g   ? period too short
          1.23 |          ?
               |
               |
               |          ?
               |                              *
         0.924 |                    *
               |
               |?                   o         o        *
               |?
               |
         0.616 |                                       o
               |
               |                                                 *
               |
               |                                                 o
         0.308 |                                                           *
               |
               |                                                           o
               |                                                                     *
               |                                                                     o
             0 |
               +----------------------------------------------------------------------
                0.05         0.1                                        1            2 s
      """)
  })
}
