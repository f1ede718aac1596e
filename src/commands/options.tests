// The defaults and limits of the options of `curves`.
import server/scenarios { CommandResult, run_command }
import ./fixtures { refused, silent, with_files }

test "there are 200 periods unless asked otherwise" with scenarios {
  with_files([silent], () => {
    expect run_command("curves silent").stdout.lines().size == 3 + 200
  })
}

test "an option out of range is refused" with scenarios {
  option = each(
    "--damping 1",
    "--step 0",
    "-T -1",
    "-T nan",
    "--count 1",
    "--ductility 0.5",
    "--from 11",
    "--units x",
  )
  with_files([silent], () => {
    result = run_command("curves silent {option}")
    expect result.exit_code == 2 and result.stdout == ""
    expect result.stderr.contains(option.cut(' ').0.replace("-T", "--period"))
  })
}

// The options are checked before the file is opened, so no test of a count has to work any out.
fn try_count(count: Str) -> CommandResult { run_command("curves x --count {count}") }

fn is_refused_count(result: CommandResult) -> Bool {
  result.exit_code == 2
    and result.stderr.contains("--count")
    and result.stderr.contains("2 to 100000")
}

test "a mistyped count is refused, with the limit" with scenarios {
  with_files([], () => {
    expect is_refused_count(try_count(each("2000000000", "100001", "9".repeat(20), "1e6", "2.5")))
  })
}

test "just the counts from 2 to 100000 are allowed" (far: Int, near: i8) with scenarios {
  count = each(far, 2 + Int(near), 100_000 + Int(near), 1, 2, 100_000, 100_001)
  with_files([], () => {
    if 2 <= count <= 100_000 {
      expect try_count("{count}") == refused("x: no such file or folder")
    } else {
      expect is_refused_count(try_count("{count}"))
    }
  })
}
