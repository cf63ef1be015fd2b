// Normalizes and compares e-mail addresses.

import unicode
import ./agreement { Agreement }
import ./words

// Returns none for text that isn't one whole address. Dots and "+tags" are kept, since at many
// providers they name another mailbox.
pub fn normalize(text: Str) -> Text? {
  (_, bracketed) = text.cut('<')  // As in "Bob <bob@example.com>".
  typed = if bracketed is some(inside) { try unicode.trim(inside).strip_suffix(">") } else { text }
  email = unicode.name_key(typed).trim_prefix("mailto:")
  (mailbox, rest) = email.cut('@')
  domain = try rest

  is_domain = domain.has('.') and not domain.has('@') and domain.split('.').all(part => part != "")
  if mailbox.is_empty() or not is_domain or email.chars.any(c => c.is_space()) { return none }
  if is_masked(email) or has_stray_mark(email) { none } else { email }
}

// A list that was copied from a mail program leaves these, as in "bob@example.com;".
fn has_stray_mark(email: Str) -> Bool {
  first = email.chars.first() else return false
  (email.chars.last() is some(last) and unicode.is_punctuation_or_symbol(last))
    or is_stray_at_start(first)
}

// A mailbox may begin with some marks, such as "_", but not with a quote, a bracket or a separator.
fn is_stray_at_start(c: Char) -> Bool {
  is_plain_delimiter(c)
    or unicode.category(c) is :open_punctuation | :close_punctuation | :initial_punctuation
      | :final_punctuation
}

// These are the ones that Unicode doesn't class as opening or closing anything.
table is_plain_delimiter(c: Char) -> Bool {
  '"' or '\u{ff02}'  => true  // A double quote. The second of each two is its full-width form.
  '\'' or '\u{ff07}' => true  // An apostrophe.
  '`' or '\u{ff40}'  => true  // A grave accent.
  '<' or '\u{ff1c}'  => true  // A less-than sign.
  '>' or '\u{ff1e}'  => true  // A greater-than sign.
  ',' or '\u{ff0c}'  => true  // A comma.
  ';' or '\u{ff1b}'  => true  // A semicolon.
  '\u{3001}'         => true  // An ideographic comma.
  '\u{60c}'          => true  // An Arabic comma.
  '\u{61b}'          => true  // An Arabic semicolon.
  else               => false
}

// Stars hide some of an e-mail address, so that it may be anyone's.
pub fn is_masked(email: Str) -> Bool { email.chars.any(c => c is '*' | '＊') }

pub fn compare(a: Str, b: Str) -> Agreement {
  if a == b { :same } else if words.misspelling(a, b) is none { :different } else { :typo }
}
