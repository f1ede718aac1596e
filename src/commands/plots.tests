// `curves --plot`.
import server/scenarios { run_command }
import ./fixtures { jagged, push, silent, with_files }

test "--plot draws the curves" with scenarios {
  with_files([push, jagged], () => {
    drawn = run_command("curves push --step 0.01 --from 0.05 --count 5 --ductility 2 --plot").stdout
    expect drawn.lines()[0] == "* pseudo-acceleration in g   o strength in g   ? period too short"
    expect drawn.lines().size == 24
    above = run_command("curves jagged --step 0.01 -T 0.1 --ductility 1 --plot")
    expect above.stdout.lines()[1].ends_with("|o")
  })
}

test "--plot draws a pair's curves, even if it's silent" with scenarios {
  with_files([push, silent], () => {
    drawn = run_command("curves push --with silent --step 0.01 -T 1 --plot").stdout
    expect drawn.lines()[0] == "* RotD100 in g   o RotD50 in g"
    expect drawn.lines()[1].ends_with("|*") and drawn.lines()[7].ends_with("|o")
    expect run_command("curves silent --with silent -T 1 --plot").stdout.lines()[21].ends_with("|*")
  })
}
