test "e-mail addresses" {
  typed = each(" Bob@Example.COM ", "mailto:bob@example.com", "Bob Smith <bob@example.com>")
  expect normalize(typed) == "bob@example.com"
  expect normalize("bob.s+news@example.com") == "bob.s+news@example.com"
}

test "what isn't one e-mail address is unreadable" {
  typed = each("bob", "@example.com", "bob@example", "bob@.com", "b ob@a.com", "a@b.com;c@d.com")
  expect normalize(typed) is none
}

test "an e-mail address may have a typo, but not in a digit" {
  expect compare("bob@gmail.com", "bob@gmial.com") == :typo
  expect compare("bob1@gmail.com", "bob2@gmail.com") == :different
}

expect normalize("*Bob* <bob@example.com>") == "bob@example.com"

test "any text is unreadable, or gives an address with one @" (a: Text, b: Text) {
  if normalize("{a}@{b}.com") is some(email) { expect email.count("@") == 1 }
}
