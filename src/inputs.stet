// Reads the files that the command line names. No other module opens one.
import cli
import io
import ./columns { BadFile }
import ./failures { BadInput }
import ./formats { Defaults }
import ./intake { Samples }
import ./pair { Pair }
import ./recording { Recording }
import ./target { Target }

fn read_file<T: Owned>(file: cli.File, parse: fn([u8]) -> T fails BadFile) -> T {
  text = io.read(file.path()) catch e { fail BadInput.unreadable(e) }
  parse(text) catch e { fail BadInput.bad_file(file.text(), e) }
}

pub fn read_target(file: cli.File) -> Target { read_file(file, text => target.read_target(text)) }

// Reads recordings one after another. `buffer` is scratch space that they share.
pub type Reader { defaults: Defaults, buffer: List<u8> }

pub fn Reader.new(defaults: Defaults) -> Reader { Reader { defaults, buffer: [] } }

// Returns none if the file has to be read the plain way, as it does if it changes meanwhile. A pipe
// can only be read once, so it isn't even opened.
pub fn Reader.read_quickly(edit self, file: cli.File) -> Samples? {
  {
    stat = try io.stat(file.path())
    if stat.kind is not :file { return none }

    opened = io.open(file.path())
    samples = intake.read(stat.size, @defaults, edit @buffer, (at, edit into) => {
      opened.read_at(at, edit into)
    })

    if opened.stat() == stat { samples } else { none }
  } catch _ {
    none
  }
}

pub fn Reader.read_recording(edit self, file: cli.File) -> Recording {
  if take @read_quickly(file) is some(samples) {
    return Recording(samples.step, take samples.values, samples.start)
  }

  read_file(file, text => formats.read_recording(text, @defaults))
}

pub fn Reader.read_pair(edit self, first: cli.File, second: cli.File) -> Pair {
  a = @read_recording(first)
  b = @read_recording(second)
  Pair.of(a, b) catch e { fail BadInput.mismatch(first.text(), second.text(), e) }
}
