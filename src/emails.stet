// Normalizes and compares e-mail addresses.

import unicode
import ./agreement { Agreement }
import ./words

// Returns none for text that isn't one whole address. Dots and "+tags" are kept, since at many
// providers they name another mailbox.
pub fn normalize(text: Str) -> Text? {
  (_, bracketed) = text.cut('<')  // As in "Bob <bob@example.com>".
  typed = if bracketed is some(inside) { try unicode.trim(inside).strip_suffix(">") } else { text }
  email = unicode.name_key(typed).trim_prefix("mailto:")
  (mailbox, rest) = email.cut('@')
  domain = try rest

  is_domain = domain.has('.') and not domain.has('@') and domain.split('.').all(part => part != "")
  if mailbox.is_empty() or not is_domain or email.chars.any(c => c.is_space()) { return none }
  if has_star(email) or has_stray_mark(email) { none } else { email }
}

// A list that was copied from a mail program leaves these, as in "bob@example.com;".
fn has_stray_mark(email: Str) -> Bool {
  first = email.chars.first() else return false
  (email.chars.last() is some(last) and unicode.is_punctuation_or_symbol(last))
    or first is '"' | '\'' | '`' | '<' | '>' | ',' | ';'
    or first is '\u{ff02}' | '＇' | '\u{ff40}' | '＜' | '＞' | '，' | '；' | '、' | '،' | '؛'
    or unicode.category(first) is :open_punctuation | :close_punctuation | :initial_punctuation
      | :final_punctuation
}

// Stars hide some of an e-mail address, so that it may be anyone's.
pub fn has_star(email: Str) -> Bool { email.chars.any(c => c is '*' | '＊') }

pub fn compare(a: Str, b: Str) -> Agreement {
  if a == b { :same } else if words.misspelling(a, b) is none { :different } else { :typo }
}
