import ./input { Record }

const nobody = Record { id: "a", source: "crm" }

const robert = Record {
  ..nobody,
  name: "Robert Smith",
  email: "robert@example.com",
  phone: "217-555-0134",
  address: "12 Elm St",
  birth_date: "1980-03-14",
}

fn against_robert(record: Record) -> Verdict {
  compare(Profile.of(robert, 1), Profile.of(record, 1)).verdict()
}

test "a field counts only if both records have it" {
  other = Record { ..nobody, name: "Bob Smith", phone: "+1 217 555 0134", address: "9 Oak Rd" }
  comparison = compare(Profile.of(robert, 1), Profile.of(other, 1))
  expect comparison == Comparison { name: :nickname, phone: :same, address: :different }
  expect comparison.score() == 80
}

test "a nickname, an old address and a typing error" {
  moved = Record { ..nobody, name: "Bob Smiht", address: "9 Oak Rd" }
  expect against_robert(Record { ..moved, email: robert.email }) == :merge
  expect against_robert(Record { ..moved, phone: robert.phone }) == :merge
  expect against_robert(Record { ..moved, birth_date: robert.birth_date }) == :too_weak
  expect against_robert(moved) == :unrelated
}

test "one field alone" {
  expect against_robert(Record { ..nobody, email: robert.email }) == :merge
  expect against_robert(Record { ..nobody, name: robert.name }) == :unrelated
  expect against_robert(Record { ..nobody, phone: robert.phone }) == :unrelated
  expect against_robert(Record { ..nobody, address: robert.address }) == :unrelated
}

test "a household isn't one person" {
  home = Record { ..nobody, phone: robert.phone, address: robert.address }
  expect against_robert(Record { ..home, name: "Anna Smith" }) == :unrelated
  expect against_robert(Record { ..home, name: each("", "R. Smith", "Smith") }) == :too_weak
  expect against_robert(Record { ..robert, name: each("Anna Smith", "Roberta Smith") })
    == :contradicted
  expect against_robert(Record { ..robert, birth_date: "1952-11-20" }) == :contradicted
}

// The proofs about evidence take the points as given.
test "the points are those of README.md's table" {
  rows = Field.all.map(field => Agreement.all.map(agreement => points(field, agreement)))
  expect rows == [
    [50, 45, 40, 25, 25, -25],
    [80, 0, 10, 0, 0, 0],
    [35, 0, 0, 0, 0, 0],
    [35, 0, 30, 10, 0, 0],
    [20, 0, 0, 0, 0, -20],
  ]
}

test "an address that's a typo away from a crowd's is only partial" {
  crowded = Profile { ..Profile.of(robert, 1), too_common: [:address] }
  mistyped = Profile.of(Record { ..nobody, address: "12 Ellm St" }, 1)
  expect compare(Profile.of(robert, 1), mistyped).address == :typo
  expect compare(crowded, mistyped).address == :partial
  expect compare(mistyped, crowded).address == :partial
}
