import time

const crm = Source { name: "crm", rank: 1 }
const shop = Source { name: "shop", rank: 2, field_ranks: Map.of_pairs([(Field.address, 1)]) }
const trusted = Record { id: "t", source: "crm", updated: time.Date.of(2019, 1, 1) }
const recent = Record { id: "r", source: "shop", updated: time.Date.of(2026, 1, 1) }

// Combines two records, and checks that their order makes no difference.
fn combined(a: Record, b: Record) -> Contact {
  records = [a, b]
  profiles = records.map(record => Profile.of(record, none))
  var sources = List<read Source>()
  for record in records {
    sources.push(if record.source == "crm" { crm } else { shop })
  }

  listed = Listed {}
  batch = Batch { records, profiles, sources, listed }
  expect batch.combine([0, 1]) == batch.combine([1, 0])
  batch.combine([0, 1])
}

test "each field comes from the most trusted source that has it, as it was typed" {
  contact = combined(
    Record { ..trusted, name: " SMITH, Robert", email: " " },
    Record { ..recent, name: "Bob Smith", email: "Bob@Example.com" },
  )

  expect contact.name == Value { text: " SMITH, Robert", record: "t", source: "crm" }
  expect contact.email == Value { text: "Bob@Example.com", record: "r", source: "shop" }
  expect contact.phone is none
}

test "among equal ranks the newest wins, and a record with no date is the oldest" {
  moved = Record { ..recent, address: "9 Oak Rd" }
  updated = each(trusted.updated, none)
  expect combined(Record { ..trusted, updated, address: "12 Maple St" }, moved).address?.record
    == "r"
}

test "a good value beats a trusted source's poor one" {
  contact = combined(
    Record { ..trusted, name: "R. Smith", email: "robert at home", address: "n/a" },
    Record { ..recent, name: "Bob Smith", email: "bob@example.com", address: "London" },
  )

  expect [contact.name, contact.email, contact.address].all(value => value?.record == "r")
}

test "an unreadable value is kept if there's no better one" {
  contact =
    combined(Record { ..trusted, birth_date: "n/a" }, Record { ..recent, birth_date: "3/4/80" })
  expect contact.birth_date?.text == "3/4/80"
}

test "the fuller text settles a tie, and then the id" {
  contact = combined(
    Record { ..trusted, id: "a", name: "Bob Smith", phone: "217-555-0134" },
    Record { ..trusted, id: "b", name: "Robert Smith", phone: "(217) 555 0134" },
  )

  expect contact.name?.record == "b" and contact.phone?.record == "a"
}

test "an address isn't less full for being abbreviated" {
  (lesser, fuller) = each(
    ("12 Elm St, Boston, Massachusetts", "12 Elm St, Boston, Massachusetts 02101"),
    ("12 Elm St, Boston, Massachusetts", "12 Elm St, Boston, MA 02101"),
    ("12 Elevnth St", "12 Eleventh St"),
  )

  contact = combined(
    Record { ..trusted, id: "a", address: lesser },
    Record { ..trusted, id: "b", address: fuller },
  )

  expect contact.address?.text == fuller
}
