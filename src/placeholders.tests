import ./input { Record }
import ./profile { Profile, Quality, empty, quality_of }

test "placeholders are no evidence" {
  record = Record {
    ..empty,
    name: each("Current Resident", "Unknown Unknown", "N/A N/A", "First Last"),
    email: "no-email@example.com",
    phone: each("+1 999-999-9999", "123-456-7890"),
    address: "N/A",
    birth_date: each("1900-01-01", "1900/1/1 00:00"),
  }

  expect Profile.of(record, 1) == Profile.of(empty, 1)
  expect Field.all.all(field => quality_of(record, field) == :placeholder)
}

test "a real name may have a placeholder's word in it" {
  expect quality_of(Record { ..empty, name: each("Li Na", "Christopher Guest") }, :name)
    == :complete
}

test "what's left of a masked value isn't a placeholder, but a filler between stars is" {
  for phone in ["XXXx0000000", "XXX-xxx-0134", "XXX", "555-xxx-xxxx"] {
    expect quality_of(Record { ..empty, phone }, :phone) == :unreadable
  }

  record = Record { ..empty, email: "*** none ***", phone: "*** none ***" }
  expect quality_of(record, each(Field.email, Field.phone)) == :placeholder
}

const typed_fillers = [
  "N/A", "None", "NULL", "Unknown", "Not known", "Not provided", "TBD", "Test", "xxx", "No name",
  "First", "Last", "First name", "Last name", "Anonymous", "Guest", "Customer", "Valued customer",
  "Resident", "Current resident", "Occupant", "Current occupant", "The occupier", "Home owner",
  "no.email", "no.mail", "no-reply", "do-not-reply", "No fixed address",
]

test "each filler is a placeholder" {
  filler = each(typed_fillers)
  record = Record { ..empty, name: filler, email: "{filler}@example.com", address: filler }
  expect [Field.name, :email, :address].all(field => quality_of(record, field) == :placeholder)
}

test "a database's first and last dates are placeholders" {
  record = Record { ..empty, birth_date: each("0001-01-01", "9999-12-31") }
  expect quality_of(record, :birth_date) == :placeholder
}

// In these patterns, the placeholder goes where the * is.
test "placeholders never make a full name, however many and whatever is around them" (
  first: u8,
  rest: [u8],
) {
  vocabulary = typed_fillers + stand_in_words.words().list()
  boxes = ([first] + rest.first_items(3)).map(at => vocabulary[at % vocabulary.size])
  for pattern in ["*", "Mr *", "Dr. *, M.D.", "* Jr", "Mr & Mrs *"] {
    for separator in [" ", ", ", "/", " ＋ "] {
      record = Record { ..empty, name: pattern.replace("*", boxes.join(separator)) }
      expect quality_of(record, :name) != :complete
    }

    real = Record { ..empty, name: pattern.replace("*", "Ann {boxes.join(" ")} Lee") }
    expect quality_of(real, :name) == :complete
  }
}

test "only its mailbox makes an e-mail address a placeholder" {
  filler = each(typed_fillers)
  for pattern in ["mailto:*", "<*>", "Ann Lee <*>", "{filler} <mailto:*>"] {
    for (mailbox, quality) in [
      (filler.replace(" ", "."), Quality.placeholder),
      ("ann", :complete),
    ] {
      email = pattern.replace("*", "{mailbox}@example.com")
      expect quality_of(Record { ..empty, email }, :email) == quality
    }
  }
}

test "an extension doesn't change whether a phone is a placeholder" (extension: u32) {
  for number in ["999-999-9999", "+1 555 555 5555", "123-456-7890", "217-555-0000"] {
    for mark in ["x", " ext. ", " #"] {
      expect quality_of(Record { ..empty, phone: "{number}{mark}{extension}" }, :phone)
        == quality_of(Record { ..empty, phone: number }, :phone)
    }
  }
}
