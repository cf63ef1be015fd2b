// A reviewer's answers: the pairs that are confirmed, and how they meet the known-different ones.

import ../contacts { merge }
import ../src/input { Conflict, Options, Pair, Record }
import ../src/samples { pairs_in }
import ./helpers {
  describe, doubted, home, matched, merged, person, robert, smiths, summary, told, warned,
}

const robert_and_initial = [robert("a"), person("b", "R. Smith", "", "217-555-0134", home)]
const four_blanks = ["a", "b", "c", "d"].map(id => person(id, ""))

test "a confirmed pair has to name two records" {
  expect merged(robert_and_initial, confirmed: pairs_in("az")) fails :unknown_confirmed_id("z")
  expect merged(robert_and_initial, confirmed: pairs_in("aa")) fails :confirmed_with_itself("a")
}

test "confirmed pairs may not connect two records that are known to be different" {
  expect merged(
    robert_and_initial,
    pairs_in("ab"),
    confirmed: pairs_in("ab"),
  ) fails :conflicting_answers(Conflict { pair: Pair { left: "a", right: "b" }, chain: ["a", "b"] })

  expect merged(
    four_blanks,
    pairs_in("ad"),
    confirmed: pairs_in("ab cb cd"),
  ) fails :conflicting_answers(Conflict {
    pair: Pair { left: "a", right: "d" },
    chain: ["a", "b", "c", "d"],
  })
}

test "confirmed pairs are checked after the rest, and their ids before any conflict" {
  expect merged(robert_and_initial, pairs_in("by"), confirmed: pairs_in("az")) fails :unknown_id(
    "y"
  )
  expect merged(
    [Record { id: "a", source: "web" }],
    confirmed: pairs_in("az"),
  ) fails :unknown_source("web")
  expect merged(
    robert_and_initial,
    pairs_in("ab"),
    confirmed: pairs_in("ab bz"),
  ) fails :unknown_confirmed_id("z")
}

test "a confirmed pair is joined, with its own evidence and the best of its values" {
  expect told(merged(robert_and_initial)) == "a | b; doubt ab 60 too weak"

  outcome = merged(robert_and_initial, confirmed: pairs_in("ba ba"))
  expect told(outcome) == "a b; ab 60 confirmed"
  group = outcome.groups[0]
  expect describe(group.matches[0]) == "60: name partial, address same"
  expect group.contact.name?.record == "a" and group.contact.phone?.record == "b"
}

test "a confirmed pair needs nothing in common, and doesn't bring its copies along" {
  records = [person("a", "Ann Lee"), person("b", "Ann Lee"), person("c", "", "al@example.com")]
  outcome = merged(records, confirmed: pairs_in("bc"))
  expect told(outcome) == "a | b c; bc 0 confirmed"
  expect outcome.groups[1].matches[0].evidence.is_empty()

  expect told(merged([person("a", "Ann Lee"), person("b", "Raj Patel")], confirmed: pairs_in("ab")))
    == "a b; ab -25 confirmed"
  expect told(merged(four_blanks, confirmed: pairs_in("ab cb cd")))
    == "a b c d; ab 0 confirmed; bc 0 confirmed; cd 0 confirmed"
}

test "a contradiction inside a group holds nothing back, but one between two groups does" {
  roberts = [robert("a", "1952-11-20"), robert("b", "1980-03-14")]
  bob = person("c", "Bob Smith", address: home)
  expect told(merged(roberts[..] + [bob], confirmed: pairs_in("ab")))
    == "a b c; ab 65 confirmed; ac 80"
  expect told(
    merged(roberts[..] + [Record { ..bob, birth_date: "1980-03-14" }], confirmed: pairs_in("ab"))
  ) == "a b | c; ab 65 confirmed; doubt bc 100 contradicted by ac"
}

const robert_and_mailbox = [robert("a"), person("b", "R. Smith", "rs@example.com", address: home)]

test "a confirmed pair is joined before a stronger match" {
  records = robert_and_mailbox[..] + [person("c", "Rachel Smith", "rs@example.com")]
  expect matched(merged(records)) == ["bc 105"]
  expect told(merged(records, confirmed: pairs_in("ab")))
    == "a b | c; ab 60 confirmed; doubt bc 105 contradicted by ac"
}

test "a known-different pair holds a match back from a confirmed group" {
  records = robert_and_mailbox[..] + [person("c", "Robert Smith", "rs@example.com")]
  expect told(merged(records, pairs_in("ac"), confirmed: pairs_in("ab")))
    == "a b | c; ab 60 confirmed; doubt bc 105 known different ac"
}

test "a confirmed pair that's already in one group adds nothing" {
  expect told(merged(smiths, confirmed: pairs_in("cb ca ba")))
    == "a b c; ab 60 confirmed; ac 10 confirmed"
}

test "a confirmed pair's evidence leaves out placeholders, and discounts what a crowd shares" {
  records =
    ["a", "b", "c"].map(id => person(id, "Resident", "{id.repeat(5)}@example.com", address: home))
  outcome =
    merge(records, samples.sources, [], Options { max_sharing: 2, confirmed: pairs_in("ab") })

  expect describe(outcome.groups[0].matches[0]) == "10: address partial"
  expect outcome.warnings
    == merge(records, samples.sources, [], Options { max_sharing: 2 }).warnings
}

test "copies that a confirmed pair keeps from their original are each left for review" {
  records = ["a", "b", "c"].map(id => robert(id)) + [person("d", "Mary Jones")]
  expect told(merged(records, confirmed: pairs_in("ad")))
    == "a d | b | c; ad -25 confirmed; doubt ab 85 contradicted by bd; doubt ac 85 contradicted by cd"
}

test "a record gets one overruled warning for each field, among its others" {
  records = [
    Record { ..robert("a", "1952-11-20"), phone: "12" },
    person("b", ""),
    Record { ..person("c", "Mary Jones"), birth_date: "1980-03-14" },
    Record { ..person("d", "Raj Patel"), birth_date: "1980-03-14" },
  ]

  expect warned(merged(records, confirmed: pairs_in("ab bc bd ac"))) == [
    "a name overruled",
    "a phone unreadable",
    "a birth_date overruled",
    "c name overruled",
    "d name overruled",
    "d birth_date overruled",
  ]
}

test "a record isn't let off a warning because its copy was confirmed" {
  records = [robert("a"), robert("b"), person("c", "Mary Jones")]
  expect warned(merged(records, confirmed: pairs_in("ab ac")))
    == ["b name overruled", "c name overruled"]
}

test "limit: a no comes back as another pair of the two customers' records" {
  records = [("a", "father"), ("b", "father"), ("c", "son"), ("d", "son")].map(
    ((id, who)) => person(id, "Robert Smith", "{who}@example.com", "217-555-0{id[0]}0", home)
  )

  for (answers, asked) in [("ac", "a d"), ("ac ad", "b c")] {
    outcome = merged(records, pairs_in(answers))
    expect summary(outcome) == "a b | c d" and doubted(outcome).map(doubt => doubt.0) == [asked]
  }
}
