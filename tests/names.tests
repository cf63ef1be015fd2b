// People's names: titles, suffixes, initials, typos and other scripts. Couples have couples.tests.

import ../src/input { Pair }
import ./helpers {
  a_against_b, doubted, fate, fate_by, merged, one_person, partial_name, person, two_relatives,
}

test "a title after the given name tells a husband from his wife" {
  for (a, b) in [
    ("Smith, Robert Mr", "Smith, Mrs Robert"),
    ("Smith, Robert Mrs", "Mr Robert Smith"),
    ("Mrs Robert Smith", "Smith, Robert J Mr"),
    ("Mrs Robert Smith", "Robert Mr Smith"),
  ] {
    expect fate_by(:name, a, b) == two_relatives
  }
}

test "a title after the given name isn't a middle name" {
  expect fate_by(:name, "Robert J Smith", each("Smith, Robert Mr", "Smith, Robert Dr"))
    == one_person
}

test "if a name's titles disagree, the one that came first wins" {
  expect fate_by(:name, "Smith, Mr Robert Mrs", "Mr Robert Smith") == one_person
  expect fate_by(:name, "Smith, Mr Robert Mrs", "Mrs Robert Smith") == two_relatives
}

test "FNU is no given name" {
  expect fate_by(:name, "FNU Smith", "Anna Smith") == partial_name
}

test "letters after a name don't make it someone else's" {
  name = each(
    "Robert Smith, M.D.",
    "Robert Smith Ph.D.",
    "Smith, Robert, CPA",
    "Robert Smith, R.N., Ph.D.",
  )

  expect fate_by(:name, "Robert Smith", name) == one_person
}

test "letters after a lone family name are initials" {
  initialed = each("Smith, M.D.", "Dr. Smith, M.D.", "Smith, M.D., Ph.D.", "Smith, M.D., Jr.")
  expect fate_by(:name, initialed, "Mary D. Smith") == partial_name
  expect fate_by(:name, initialed, "Robert Smith") == "apart"
}

test "after a lone family name, Esq is a degree, but CPA is a given name" {
  expect fate_by(:name, "Smith, Esq", "Anna Smith") == partial_name
  expect fate_by(:name, "Smith, CPA", "Anna Smith") == "apart"
}

test "II is Jr, and III is his son" {
  expect fate_by(:name, "Robert Smith II", "Robert Smith Jr") == one_person
  expect fate_by(:name, "Robert Smith II", "Robert Smith III") == two_relatives
}

test "a son with a Jr after his given name isn't merged with his father" {
  expect fate_by(:name, "Robert Jr. Smith", "Robert Smith") == partial_name
  expect fate_by(:name, "Robert Smith Jr & Mary Smith", "Robert Smith & Mary Smith") == partial_name

  email = "smiths@example.com"
  outcome = merged([person("a", "Robert Jr. Smith", email), person("b", "Robert Smith Sr.", email)])
  expect doubted(outcome) == [("a b", :contradicted(Pair { left: "a", right: "b" }))]
}

test "a man isn't merged with a woman whose name is his with its middle initial" {
  for (a, b) in [
    ("Paul A. Smith", "Paula Smith"),
    ("Robert A. Smith", "Roberta Smith"),
    ("Louis E. Smith", "Louise Smith"),
    ("Smith, Eric A", "Smith, Erica"),
    ("Ji-a Kim", "Jia Kim"),
  ] {
    expect fate_by(:name, a, b) == two_relatives
  }

  email = "ps@example.com"
  expect fate(person("a", "Paul A. Smith", email), person("b", "Paula Smith", email))
    == "{a_against_b} at 105: name lookalike, email same"
}

test "an initial or a space doesn't part two names that are alike without it" {
  expect fate_by(:name, "Paul A. Smith", "Paul Smith") == one_person
  expect fate_by(:name, "Ann E. Smith", "Anne Smith") == "merged at 80: name nickname, address same"
  expect fate_by(:name, "Mary Ann Smith", "Maryann Smith")
    == "merged at 75: name typo, address same"
  expect fate_by(:name, "Sean O Brien", "Sean O'Brien") == "merged at 75: name typo, address same"
}

test "siblings whose given names differ in their second part are left for review" {
  for (a, b) in [
    ("Seo-yeon Kim", "Seo-yoon Kim"),
    ("Gian Marco Rossi", "Gian Mario Rossi"),
    ("Capt. John Smith", "Capt. Joan Smith"),
  ] {
    expect fate_by(:name, a, b) == partial_name
  }

  expect fate_by(:name, "Gian Mario Rossi", "Gian Maria Rossi") == two_relatives
}

test "a middle name may have a swap, be a nickname or an initial, or be missing" {
  other = each("Robert Micheal Smith", "Robert Mike Smith", "Robert M. Smith", "Robert Smith")
  expect fate_by(:name, "Robert Michael Smith", other) == one_person
}

test "a typo doesn't settle whose nickname it is" {
  expect fate_by(:name, "Sam Smith", each("Samuel Smith", "Samule Smith")) == partial_name
}

test "a space in a family name doesn't make it someone else's" {
  expect fate_by(:name, "Maria De La Cruz", "Maria Dela Cruz") == one_person
}

test "a comma in a Japanese name doesn't make it someone else's" {
  expect fate_by(:name, "山田, 太郎", "山田 太郎") == one_person
}

const at_one_mailbox = person("", "", "home@example.com")

test "limit: any two words pass for a full name, and one title tells nobody apart" {
  expect fate_by(:name, "Mrs De Luca", "Dr De Luca") == one_person
  expect fate_by(:name, "Mrs Robert Smith", "Robert Smith") == one_person
}

test "limit: a word such as Attn passes for a given name" {
  expect fate_by(:name, "Attn: Mr Smith", "Attn: Dr Mary Smith") == one_person
}

test "limit: only six degrees are known, and initials may spell one" {
  expect fate_by(:name, "van Berg, M.D.", "van Berg, R.N.") == one_person
  expect fate_by(:name, "Robert Smith, MBA", "Robert Smith") == "apart"
  expect fate_by(:name, "R. Smith, MBA", "Rachel Smith, MBA") == one_person
}

test "limit: a family name that comes first needs its comma" {
  expect fate_by(:name, "Smith John", "Smith Joan") == "merged at 75: name typo, address same"
  expect fate_by(:name, "Smith John", "Smith Mary", at_one_mailbox)
    == "merged at 105: name partial, email same"
  expect fate_by(:name, "Robert Smith Mr", "Robert Smith") == partial_name
}

test "limit: a Japanese family name by itself passes for a full name" {
  expect fate_by(:name, "佐藤", "佐藤") == one_person
  expect fate_by(:name, "山田", "山田 太郎", at_one_mailbox)
    == "{a_against_b} at 55: name different, email same"
}

test "limit: relatives who share a mailbox are merged if their names are partial" {
  for (a, b) in [("John Smith", "Joan Smith"), ("Seo-yeon Kim", "Seo-yoon Kim")] {
    expect fate_by(:name, a, b, at_one_mailbox) == "merged at 105: name partial, email same"
  }
}

test "limit: a swap counts in full even if it makes another name" {
  expect fate_by(:name, "Christian Smith", "Christina Smith")
    == "merged at 75: name typo, address same"
}

test "limit: a slip in the first of two family names goes to review" {
  expect fate_by(:name, "Ana Garcia Lopez", "Ana Garzia Lopez") == partial_name
}
