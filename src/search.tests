import ./input { Record }
import ./samples { Sample }

fn pairs_among(records: [Record]) -> List<(Size, Size)> {
  profiles = records.map(record => Profile.of(record, 1))
  sifted = Sifted { originals: List.filled_by(records.size, at => at), copies: [] }
  find_candidates(profiles, sifted, 200).candidates.map(c => (c.left, c.right))
}

const nobody = Record { id: "a", source: "crm" }

test "a pair is found though no field is spelled alike" {
  first = Record { ..nobody, name: "Robert Smith", address: "12 Maple St", email: "rs@example.com" }
  second = Record { ..nobody, name: "Bob Smiht", address: "12 Mapel St", email: "rs@exmaple.com" }
  expect pairs_among([first, nobody, second]) == [(0, 2)]
}

test "a pair is found though a typo hides a street's number" {
  (street, mistyped) = each(("12 5th Ave", "12 Fifht Ave"), ("5th & 6th", "5th & Sixht"))
  first = Record { ..nobody, name: "Robert Smith", address: street, email: "rs@example.com" }
  second = Record { ..nobody, name: "Robert Smiht", address: mistyped, email: "rs@exmaple.com" }
  expect pairs_among([first, second]) == [(0, 1)]
}

test "a nickname is found with nothing but a town" {
  records = [
    Record { ..nobody, name: "Robert Smith", address: "Dayton" },
    Record { ..nobody, name: "Bob Smith", address: "Dayton, OH" },
  ]
  expect pairs_among(records) == [(0, 1)]
}

test "a reversed name is found though both of its words are nicknames" {
  records =
    ["Bob Rich", "Rich Bob"].map(name => Record { ..nobody, name, birth_date: "1980-03-14" })
  expect pairs_among(records) == [(0, 1)]
}

test "finds, once each, what comparing every pair would merge" (drawn: [Sample; 12]) {
  records = samples.records(drawn)
  found = pairs_among(records)
  expect Set.of(found).size == found.size

  for right, b in records {
    for left, a in records[..right] {
      comparison = scoring.compare(Profile.of(a, 1), Profile.of(b, 1))
      is_found = found.has((left, right))
      match comparison.verdict() {
        :merge => expect is_found
        :unrelated => expect not is_found
        // A doubtful pair is only sure to be found if it has something exactly in common.
        :too_weak | :contradicted => {
          if [comparison.name, comparison.email, comparison.phone, comparison.address].has(:same) {
            expect is_found
          }
        }
      }
    }
  }
}
