// Takes a library's files two at a time. Only names that are spelled alike are the same.
import cli

pub data Partners { first: cli.File, second: cli.File }

// Each is a sign of a missing file, which would shift every later pair.
pub type BadPairing =
  | odd_count(Int)
  | own_partner(name: Text)
  | two_partners(name: Text, earlier: Text, later: Text)

spec fn Partners.are(self, a: Str, b: Str) -> Bool {
  (@first.text() == a and @second.text() == b) or (@first.text() == b and @second.text() == a)
}

spec fn Partners.has(self, name: Str) -> Bool { @first.text() == name or @second.text() == name }

// Keeps each pair at its first place, and as it was first named.
pub fn pair_up(files: [cli.File]) -> List<Partners> {
  // No name is there twice, in one pair or in two.
  claim if succeeds {
    every j, later in result {
      later.first.text() != later.second.text() and every earlier in result[..j] {
        not earlier.has(later.first.text()) and not earlier.has(later.second.text())
      }
    }
  }

  // Every name is there, with the partner that it was given.
  claim if succeeds {
    files.size % 2 == 0 and every i in 0..files.size / 2 {
      any kept in result { kept.are(files[2 * i].text(), files[2 * i + 1].text()) }
    }
  }

  if files.size % 2 == 1 { fail BadPairing.odd_count(files.size) }

  var partner_of = Map<Text, Text>(), pairs = List<Partners>()
  for i in 0..files.size / 2 {
    invariant every kept in pairs {
      partner_of.get(kept.first.text()) == kept.second.text()
        and partner_of.get(kept.second.text()) == kept.first.text()
    }

    invariant every name, partner in partner_of {
      any kept in pairs { kept.are(name, partner) }
    }

    (first, second) = (files[2 * i], files[2 * i + 1])
    (a, b) = (first.text(), second.text())
    if a == b { fail BadPairing.own_partner(a) }

    if partner_of.get(a) is some(earlier) {
      if earlier != b { fail BadPairing.two_partners(a, earlier, b) }
    } else if partner_of.get(b) is some(earlier) {
      fail BadPairing.two_partners(b, earlier, a)
    } else {
      partner_of[a] = b
      partner_of[b] = a
      pairs.push(Partners { first, second })
    }
  }

  pairs
}
