// The tests of the commands are in src/commands, with a file for each subject.
import server/scenarios { start_command, write_file }

// Runs a test's commands with the real main, on a simulated machine that has no files.
pub fn with_machine(scene: fn()) { scenarios.run(main, autostart: false, scene) }

test "a reader that goes away ends the tool with 141" with scenarios {
  with_machine(() => {
    write_file("silent", "0 0.1\n0.01 0.1\n0.02 0.1\n")
    process = start_command("curves silent")
    process.close_output()
    expect process.wait_for_exit(1m) == 141
  })
}
