// Exact copies, values that are too common, and names that too many records have.

import ../contacts { merge }
import ../src/input { Options, Pair, Record }
import ../src/samples
import ./helpers { doubted, merged, person, summary, warned }

test "thousands of copies of one customer make one group" {
  records = List.filled_by(5_000, at => person("{at}", "Ann Lee", "ann@example.com"))
  [group] = merged(records).groups else panic("there should be one group")
  expect group.members.size == 5_000 and group.matches.size == 4_999
}

test "copies that are known to be different go their own ways" {
  records = ["a", "b", "c", "d"].map(id => person(id, "Ann Lee", "ann@example.com"))
  expect summary(merged(records, [Pair { left: "a", right: "c" }])) == "a b d | c"
  expect summary(merged(records, [Pair { left: "a", right: "c" }, Pair { left: "a", right: "b" }]))
    == "a d | b c"
}

test "an e-mail address that a crowd shares identifies nobody" {
  records = List.filled_by(26, at => person("{at}", "", "till@example.com", address: "{at} Elm St"))
  expect merged(records[..25]).groups.size == 1

  outcome = merged(records)
  expect outcome.groups.size == 26 and outcome.doubts.is_empty()
  expect warned(outcome) == records.map(record => "{record.id} email too_common")
}

test "namesakes at a crowded address are left for review" {
  records = [
    person("a", "Robert Smith", address: "1 Tower Plaza"),
    person("b", "Bob Smith", address: "1 Tower Plaza"),
    person("c", "Ann Lee", address: "1 Tower Plaza"),
  ]

  outcome = merge(records, samples.sources, [], Options { max_sharing: 2 })
  expect summary(outcome) == "a | b | c" and doubted(outcome) == [("a b", :too_weak)]
}

test "a very common name is still merged by what else its records share" {
  records = [
    person("a", "John Smith", "john@example.com"),
    person("b", "John Smith", "john@example.com", "217-555-0134"),
    person("c", "John Smith", "js@example.org"),
  ]

  outcome = merge(records, samples.sources, [], Options { max_namesakes: 2 })
  expect summary(outcome) == "a b | c"
  expect warned(outcome) == records.map(record => "{record.id} name many_namesakes")
}

test "namesakes are compared up to the limit, and reported past it" {
  var records = List.filled_by(201, at => person("{at}", "John Smith", "js{at}@example.com"))
  records[0].address = "Dayton"
  records[1].address = "Dayton, OH"

  at_limit = merged(records[..200])
  expect doubted(at_limit) == [("0 1", :too_weak)] and at_limit.warnings.is_empty()

  past_limit = merged(records)
  expect past_limit.doubts.is_empty()
  expect warned(past_limit) == records.map(record => "{record.id} name many_namesakes")
}

test "the limit also covers part of a name with a house number or a birth date" {
  base = each(person("", "", address: "12 Elm St"), Record {
    ..person("", ""),
    birth_date: "1980-03-14",
  })

  records = ["Ann", "Raj", "Tom"].map(given => Record { ..base, id: given, name: "{given} Smith" })
  outcome = merge(records, samples.sources, [], Options { max_namesakes: 2 })
  expect warned(outcome) == records.map(record => "{record.id} name many_namesakes")
}

test "limit: copies that are each in a known-different pair count as a crowd" {
  copies = List.filled_by(26, at => person("{at}", "Ann Lee", "ann@example.com"))
  pairs = copies.map(record => Pair { left: record.id, right: "other" })
  outcome = merged(copies + [person("other", "Raj Patel")], pairs)
  expect outcome.groups.size == 27
  expect warned(outcome) == copies.map(record => "{record.id} email too_common")
}
