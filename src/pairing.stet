// Takes a library's files two at a time. Only names that are spelled alike are the same.
import cli

pub data Partners { first: cli.File, second: cli.File }

// Each is a sign of a missing file, which would shift every later pair.
pub type BadPairing =
  | odd_count(Int)
  | own_partner(name: Text)
  | two_partners(name: Text, earlier: Text, later: Text)

pub fn BadPairing.message(self) -> Text {
  match self {
    :odd_count(count) => "--pairs needs an even number of files, but got {count}"
    :own_partner(name) => "{name} is paired with itself"
    :two_partners(name, earlier, later) => "{name} is paired with both {earlier} and {later}"
  }
}

// Keeps each pair at its first place, and as it was first named.
pub fn pair_up(files: [cli.File]) -> List<Partners> {
  if files.size % 2 == 1 { fail BadPairing.odd_count(files.size) }

  var partner_of = Map<Text, Text>(), pairs = List<Partners>()
  for i in 0..files.size / 2 {
    (first, second) = (files[2 * i], files[2 * i + 1])
    (a, b) = (first.text(), second.text())
    if a == b { fail BadPairing.own_partner(a) }

    if partner_of.get(a) is some(earlier) {
      if earlier != b { fail BadPairing.two_partners(a, earlier, b) }
    } else if partner_of.get(b) is some(earlier) {
      fail BadPairing.two_partners(b, earlier, a)
    } else {
      partner_of[a] = b
      partner_of[b] = a
      pairs.push(Partners { first, second })
    }
  }

  pairs
}
