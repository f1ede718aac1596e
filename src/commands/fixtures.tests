// The tests in this folder run the real main on a simulated machine, and each lists the files that
// are on it. These are the files that they share. Each has its constant's name.
import server/scenarios { CommandResult, run_command, write_file }
import ../main

pub data File { name: Text, text: Text }

// Runs a test's commands on a machine that has just these files.
pub fn with_files(files: [File], scene: fn()) {
  main.with_machine(() => {
    for file in files { write_file(file.name, file.text) }
    scene()
  })
}

pub fn printed(lines: Str) -> CommandResult { CommandResult { stdout: "{lines}\n" } }

pub fn refused(message: Str) -> CommandResult {
  CommandResult { exit_code: 2, stderr: "spectra: {message}\n" }
}

// Returns a file with one of these samples on each line. It has no times, so it needs --step.
pub fn column(name: Str, samples: Str) -> File {
  File { name, text: samples.words().map(sample => "{sample}\n").join("") }
}

pub fn File.copied_to(self, name: Str) -> File { File { name, text: @text } }

// Returns a dead channel: a column whose samples are all equal.
pub fn flat(name: Str, size: Size, level: F64 = 0.1) -> File {
  column(name, "{level} ".repeat(size))
}

// Returns a column's samples with a column of times before them.
pub fn File.timed(self, name: Str, step: F64, start: F64 = 0.0) -> File {
  lines = @text.lines()
  rows = List.filled_by(lines.size, i => "{(start + F64(i) * step).to_fixed(6)} {lines[i]}\n")
  File { name, text: rows.join("") }
}

// Returns a column's samples as a PEER file with 0.01 s between them. `units` is its third line.
pub fn File.as_peer(self, name: Str, units: Str) -> File {
  File {
    name,
    text: "MADE-UP RECORD\nNowhere\n{units}\nNPTS= {@text.lines().size}, DT= 0.01 SEC\n{@text}",
  }
}

// Recordings with no times. `push` has 0.5 g for 51 samples, and then the opposite for as long.
pub const push = column("push", "0.5 ".repeat(51) + "-0.5 ".repeat(51))
pub const dead = flat("dead", 15)
pub const gentle = column("gentle", "0.05 ".repeat(51) + "-0.05 ".repeat(51))
pub const jagged = column("jagged", "0 -0.2 0.3 0 -0.4 0.4 0.2 -0.3 0")
pub const jolts = column("jolts", "0.125 0.625 -0.125 0.625 0.375 -0.375 -0.125 -0.125 0.125")
pub const ripple = column("ripple", "0 0.5 0.25 0 -0.25 0.25 -0.5 -0.5 0 0.25 0 0")
pub const swell = column("swell", "0 -0.25 -0.5 0.25 0.5 0.75 0 -0.5 -0.5 0 0.25 0")
pub const wave = column("wave", "0 0.25 0.5 0.25 0 -0.5 -0.75 -0.25 0 0.25 0.5 0.25 -0.25 -0.25 0")

pub const faint_wave = column(
  "faint_wave",
  "0 0.0025 0.005 0.0025 0 -0.005 -0.0075 -0.0025 0 0.0025 0.005 0.0025 -0.0025 -0.0025 0",
)

pub const north = column(
  "north",
  """
    0.0043 0.021 0.0184 -0.0156 -0.0736 -0.0566 -0.1372 -0.2624 -0.1857 -0.1304 -0.023 -0.1649
    -0.131 -0.1164 -0.3724 -0.1952 -0.0936 0.3978 0.3588 0.2581 0.4524 0.4013 0.4992 0.3288 0.3044
    0.4335 0.4728 0.4009 0.1357 0.1822 0.1581 0.2376 0.2221 0.3328 0.2592 0.2338 0.2704 0.0866
    0.0236 -0.0353 0.1757 0.1314 0.1656 0.1869 0.1262 -0.0209 0.0549 0.0154 0.0597 -0.0335 -0.0524
    0.0273 0.096 0.0134 -0.0501 -0.042 -0.0044 0.0026 0.0127 -0.0224 0.0002 0.0323 0.0141 -0.0247
    -0.0376 -0.0134 -0.0461 -0.0386 -0.0485 -0.0409 -0.0365 -0.029 -0.0032 0.0026 0.0174 0.0124
    0.0052 0.0076 -0.0181 -0.0148 -0.0107 -0.017 -0.0106 -0.0118 -0.0228 -0.0193 -0.02 -0.0182
    -0.0152 -0.0075 -0.0057 -0.0046 -0.0026 -0.007 -0.0025 -0.0045 -0.0026 -0.0043 -0.0052 -0.0048
    -0.0009 0.0002 -0.0006 -0.0008 -0.002 -0.0016 -0.0018 -0.0008 -0.0018 -0.0017 -0.0019 -0.002
    -0.0012 -0.0009 -0.0004 0.0002 0.0007 -0.0 0.0002 -0.0004
    """,
)

// Recordings with times.
pub const coarse = File { name: "coarse", text: "0 0\n0.1 1\n0.2 -1\n0.3 0\n" }
pub const silent = File { name: "silent", text: "0 0.1\n0.01 0.1\n0.02 0.1\n" }
pub const damaged = File { name: "damaged", text: "0 0.1\n0.01 oops\n" }

// Targets. The first has no line break at its end, since a target needs none.
pub const steep_target = File { name: "steep_target", text: "0.1 1.5\n0.2 0.5\n0.5 0.1" }
pub const broad_target = File { name: "broad_target", text: "0.08 1.2\n0.2 0.9\n0.5 0.12\n" }

pub const plateau_target = File {
  name: "plateau_target",
  text: "0.05 0.6\n0.1 0.9\n0.2 0.9\n0.4 0.4\n",
}

// Ranks pairs against `broad_target`, which the machine has to have.
pub fn rank_pairs(arguments: Str, measure: Str = "rotd50") -> CommandResult {
  run_command("rank {arguments} --pairs {measure} --step 0.01 --target broad_target")
}
