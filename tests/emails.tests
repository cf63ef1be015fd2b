// E-mail addresses, and the damage that makes one unreadable.

import ./helpers { chosen_by, expect_unreadable, fate, fate_by, one_person, person }

test "an e-mail address may be in angle brackets, or have marks inside it" {
  expected = "merged at 165: name same, email same, address same"
  for email in ["<bob@x.com>", "\"Smith, Bob\" <bob@x.com>", "mailto:bob@x.com"] {
    expect fate_by(:email, email, "bob@x.com") == expected
    expect chosen_by(:email, email, "bob@x.com") == "a"
  }

  for email in ["o'brien@x.com", "_bob@x.com", "bob@münchen.de"] {
    expect fate_by(:email, email, email) == expected and chosen_by(:email, email, email) == "a"
  }
}

test "a masked e-mail address merges nobody" {
  email = "b***@gmail.com"
  expect fate(person("a", "Bob Smith", email), person("b", "Bob Jones", email))
    == "apart; a email unreadable; b email unreadable"
}

test "no e-mail address with a star in it is evidence, or beats a whole one" (
  place: u8,
  size: u8,
  is_wide: Bool,
) {
  stars = (if is_wide { "＊" } else { "*" }).repeat(1 + size % 3)

  // What's left of Nina's mailbox may spell "n/a".
  for email in ["nina@example.com", "bob.smith@mail.example.org"] {
    at = place % email.find_or_end('@')
    for masked in [
      "{email[..at]}{stars}{email[at..]}",
      "{email[..1]}{stars}{email[3..]}",
      "{email[..email.size - 5]}{stars}{email[email.size - 4..]}",
    ] {
      for pattern in ["#", "Bob <#>", "mailto:#"] {
        expect_unreadable(:email, pattern.replace("#", masked), email)
      }
    }
  }
}

test "an e-mail address with a stray mark loses to the one that works" {
  for email in [
    "bob@x.com;",
    "bob@x.com,",
    "'bob@x.com'",
    "'bob@x.com",
    "(bob@x.com)",
    "Bob <bob@x.com>;",
    "\u{60c}bob@x.com",   // An Arabic comma.
    "\u{61b}bob@x.com",   // An Arabic semicolon.
    "\u{ff1e}bob@x.com",  // A full-width ">".
    "\u{ff40}bob@x.com",  // A full-width grave accent.
  ] {
    expect fate_by(:email, email, "bob@x.com") == "{one_person}; a email unreadable"
    expect chosen_by(:email, email, "bob@x.com") == "b"
  }
}

const opening_marks = "\"'`‘’“”„«»\u{ff02}＇()[]\{}<>「（＜,，、;；"

test "no e-mail address with a mark at its end, or a stray one at its start, is evidence" {
  email = "bob@x.com"
  for pattern in ["#", " # ", "mailto:#", "Bob <#>"] {
    for mark in "{opening_marks}!#$%&*+-./:=?@\\^_|~。…—！".chars {
      expect_unreadable(:email, pattern.replace("#", "{email}{mark}"), email)
      expect_unreadable(:email, "{pattern.replace("#", email)}{mark}", email)
    }

    for mark in opening_marks.chars {
      expect_unreadable(:email, pattern.replace("#", "{mark}{email}"), email)
    }

    // A mailbox may begin with any other mark.
    for mark in "!#$%&+-/=?^_|~".chars {
      expect fate_by(:email, pattern.replace("#", "{mark}{email}"), "{mark}{email}")
        .starts_with("merged at 165")
    }
  }
}
