// Turns the files that `rank` is given into its entries, with none twice. Only names that are
// spelled alike are the same.
import cli
import ./angles { Measure }

pub data Partners { first: cli.File, second: cli.File }

// What has one scale and one place in a ranking.
pub type Entry = single(cli.File) | pair(Partners, Measure)

pub fn Entry.name(self) -> Text {
  match self {
    :single(file) => file.text()
    :pair(Partners { first, second }, _) => "{first.text()} + {second.text()}"
  }
}

// Takes the files one at a time, or two at a time if there's a curve of `pairs` to match.
pub fn of_files(files: [cli.File], pairs: Measure?) -> List<Entry> {
  measure = pairs else return without_repeats(files).map(file => Entry.single(file))
  pair_up(files).map(partners => Entry.pair(partners, measure))
}

// Keeps each name at its first place.
fn without_repeats(files: [cli.File]) -> List<cli.File> {
  claim every j, later in result {
    every earlier in result[..j] { earlier.text() != later.text() }
  }

  claim every file in files {
    any kept in result { kept.text() == file.text() }
  }

  var seen = Set<Text>(), firsts = List<cli.File>()
  for file in files {
    invariant every name: Text {
      seen.has(name) == any kept in firsts { kept.text() == name }
    }

    if seen.add(file.text()) { firsts.push(file) }
  }

  firsts
}

// Each is a sign of a missing file, which would shift every later pair.
pub type BadPairing =
  | odd_count(Int)
  | own_partner(name: Text)
  | two_partners(name: Text, earlier: Text, later: Text)

spec fn Partners.are(self, a: Str, b: Str) -> Bool {
  (@first.text() == a and @second.text() == b) or (@first.text() == b and @second.text() == a)
}

spec fn Partners.has(self, name: Str) -> Bool { @first.text() == name or @second.text() == name }

// Keeps each pair at its first place, and as it was first named.
fn pair_up(files: [cli.File]) -> List<Partners> {
  // No name is there twice, in one pair or in two.
  claim if succeeds {
    every j, later in result {
      later.first.text() != later.second.text() and every earlier in result[..j] {
        not earlier.has(later.first.text()) and not earlier.has(later.second.text())
      }
    }
  }

  // Every name is there, with the partner that it was given.
  claim if succeeds {
    files.size % 2 == 0 and every i in 0..files.size / 2 {
      any kept in result { kept.are(files[2 * i].text(), files[2 * i + 1].text()) }
    }
  }

  if files.size % 2 == 1 { fail BadPairing.odd_count(files.size) }

  var partner_of = Map<Text, Text>(), pairs = List<Partners>()
  for i in 0..files.size / 2 {
    invariant every kept in pairs {
      partner_of.get(kept.first.text()) == kept.second.text()
        and partner_of.get(kept.second.text()) == kept.first.text()
    }

    invariant every name, partner in partner_of {
      any kept in pairs { kept.are(name, partner) }
    }

    (first, second) = (files[2 * i], files[2 * i + 1])
    (a, b) = (first.text(), second.text())
    if a == b { fail BadPairing.own_partner(a) }

    if partner_of.get(a) is some(earlier) {
      if earlier != b { fail BadPairing.two_partners(a, earlier, b) }
    } else if partner_of.get(b) is some(earlier) {
      fail BadPairing.two_partners(b, earlier, a)
    } else {
      partner_of[a] = b
      partner_of[b] = a
      pairs.push(Partners { first, second })
    }
  }

  pairs
}
