// Recognizes the placeholders that the caller listed. The built-in ones are in profile.stet.

import ./addresses
import ./birth_dates
import ./emails
import ./input { Field, Options, Placeholder }
import ./names
import ./phones { CallingCode }

// The text can be read, and is the same as one of the caller's entries for its field.
pub spec fn is_listed(field: Field, text: Str, options: Options) -> Bool {
  opaque
  any key: Text {
    has_entry(options.placeholders, field, key, options.calling_code)
      and key_of(field, text, options.calling_code) == key
  }
}

spec fn has_entry(entries: [Placeholder], field: Field, key: Text, home: CallingCode?) -> Bool {
  any entry in entries {
    entry.field == field and key_of(entry.field, entry.text, home) == key
  }
}

// The caller's entries, each normalized once for the whole call.
pub data Listed { keys: Set<(Field, Text)> = Set() }

pub spec fn Listed.is_of(self, options: Options) -> Bool {
  every field: Field {
    every key: Text {
      @keys.has((field, key)) == has_entry(options.placeholders, field, key, options.calling_code)
    }
  }
}

pub fn Listed.of(options: Options) -> Listed {
  claim result.is_of(options)

  var keys = Set<(Field, Text)>()
  for at, entry in options.placeholders {
    invariant every field: Field {
      every key: Text {
        keys.has((field, key))
          == has_entry(options.placeholders[..at], field, key, options.calling_code)
      }
    }

    key = key_of(entry.field, entry.text, options.calling_code) else continue
    keys.add((entry.field, key))
  }

  Listed { keys }
}

pub fn Listed.has(self, field: Field, text: Str, home: CallingCode?) -> Bool {
  claim every options: Options {
    if home == options.calling_code and @is_of(options) {
      result == is_listed(field, text, options)
    }
  }

  not @keys.is_empty() and key_of(field, text, home) is some(key) and @keys.has((field, key))
}

pub fn is_readable(field: Field, text: Str) -> Bool { key_of(field, text, none) is not none }

// Returns the normalized text, without a name's titles, or none if it can't be read.
fn key_of(field: Field, text: Str, home: CallingCode?) -> Text? {
  match field {
    :name => names.parse(text)?.text_without_titles()
    :email => emails.normalize(text)
    :phone => phones.normalize(text, home)
    :address => addresses.key_of(try addresses.normalize(text))
    :birth_date => birth_dates.normalize(text)?.text()
  }
}
