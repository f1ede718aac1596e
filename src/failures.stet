// What can stop a run, and the message that the user gets. Every name in one is spelled out here.
import io
import ./columns { BadFile }
import ./names { spell }
import ./pair { Mismatch }
import ./entries { BadPairing }
import ./report { number }

pub type BadInput =
  | unreadable(io.Error)
  | bad_file(name: Text, BadFile)
  | mismatch(first: Text, second: Text, Mismatch)
  | bad_pairing(BadPairing)

pub fn BadInput.message(self) -> Text {
  match self {
    :unreadable(e) => "{e.unquoted()}"
    :bad_file(name, problem) => "{spell(name)}: {problem}"
    :mismatch(first, second, :starts(gap)) =>
      "{spell(first)} and {spell(second)} start at different times, {number(gap)} s apart"
    :mismatch(first, second, :steps(a, b)) => "{spell(first)} and {spell(second)} "
      + "have time steps that are more than 0.1% apart: {number(a)} and {number(b)} s"
    :bad_pairing(:odd_count(count)) => "--pairs needs an even number of files, but got {count}"
    :bad_pairing(:own_partner(name)) => "{spell(name)} is paired with itself"
    :bad_pairing(:two_partners(name, earlier, later)) =>
      "{spell(name)} is paired with both {spell(earlier)} and {spell(later)}"
  }
}
