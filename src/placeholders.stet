// Recognizes what a list holds where it has no real value, such as "n/a". The built-in placeholders
// come first here, and then those that the caller listed.

import ./addresses
import ./birth_dates
import ./emails
import ./input { Field, Options, Placeholder }
import ./names
import ./phones { CallingCode }
import ./words

pub fn is_placeholder(field: Field, text: Str, listed: Listed) -> Bool {
  is_built_in(field, text) or listed.has(field, text)
}

pub fn is_built_in(field: Field, text: Str) -> Bool {
  claim if field == :name and is_made_of_stand_ins(text) { result }

  match field {
    :name => is_filler_name(text)
    :email => is_filler_email(text)
    :phone => is_filler_phone(text)
    :address => is_filler(words.split(text))
    :birth_date => is_filler_date(text)
  }
}

// What people type to get past a form, without its spaces and punctuation.
const fillers: Set<Text> = Set.of(filler_words.words().map(word => "{word}"))

const filler_words = """
  na none null unknown notknown notprovided tbd test xxx noname first last firstname lastname
  anonymous guest customer valuedcustomer resident currentresident occupant currentoccupant
  theoccupier homeowner noemail nomail noreply donotreply nofixedaddress
  """

fn is_filler(parts: [Text]) -> Bool { fillers.has(parts.join("")) }

// An e-mail address is judged by its mailbox, unless that's masked: "n***a@example.com" is Nina's.
fn is_filler_email(text: Str) -> Bool {
  address: Text = emails.normalize(text) else text
  (mailbox, domain) = address.cut('@')
  is_filler(words.split(mailbox)) and (domain is none or not emails.is_masked(mailbox))
}

// A phone is judged by what comes before its extension, which may be a word or a number.
fn is_filler_phone(text: Str) -> Bool {
  phone: Text = phones.normalize(text, none) else text
  (number, _) = phone.cut('x')
  is_filler_word_for_a_phone(number) or is_filler_number(words.digits(number), text)
}

// In a phone, "XXX" isn't the filler, but the masked start of a number such as "XXX-xxx-0134".
fn is_filler_word_for_a_phone(number: Str) -> Bool {
  is_filler(words.split(number)) and not words.fold(number).contains("xx")
}

// The digits that are left of a damaged phone are no filler, as in "555-xxx-xxxx".
fn is_filler_number(digits: Str, phone: Str) -> Bool {
  number = digits.last_bytes(10)  // This leaves out a country's code.
  is_one_digit = number.size > 0 and number.bytes.all(digit => digit == number[0])
  (is_one_digit or number == "1234567890") and not phones.is_damaged(phone)
}

const filler_dates: Set<Text> = Set.of(["0001-01-01", "1900-01-01", "9999-12-31"])

fn is_filler_date(text: Str) -> Bool {
  is_filler(words.split(text))
    or (birth_dates.normalize(text) is some(date) and filler_dates.has(date.text()))
}

fn is_filler_name(text: Str) -> Bool {
  parts = words.split(text)
  is_filler(parts) or is_doubled_filler(parts) or is_stand_in(text, parts)
}

// A form with two boxes gives "Unknown Unknown" or "N/A N/A".
fn is_doubled_filler(parts: [Text]) -> Bool {
  parts.size > 1 and is_filler(parts[..parts.size / 2]) and is_filler(parts[parts.size / 2..])
}

// A name that's made of these alone, such as "Our Valued Customer", is nobody's.
const stand_ins: Set<Text> = Set.of(stand_in_words.words().map(word => "{word}"))

const stand_in_words = """
  the or our current valued postal resident occupant occupier homeowner householder customer
  neighbor neighbour guest user name not available withheld
  """

// This repeats the list above, so that a word that's dropped from there breaks the proof.
pub spec fn is_made_of_stand_ins(name: Str) -> Bool {
  spec parts = words.split(name)
  parts.size > 0 and every word in parts {
    word is "the" | "or" | "our" | "current" | "valued" | "postal" | "resident" | "occupant"
      | "occupier" | "homeowner" | "householder" | "customer" | "neighbor" | "neighbour" | "guest"
      | "user" | "name" | "not" | "available" | "withheld"
  }
}

// `parts` are the words of `text`.
fn is_stand_in(text: Str, parts: [Text]) -> Bool {
  if not parts.is_empty() and parts.all(word => stand_ins.has(word)) { return true }

  // "Mr Guest" may be somebody, but "Mr Valued Customer" mustn't pass for a full name.
  // Nor may "Test/User" pass for a couple's, so its marks are read as spaces here.
  name = names.parse(words.fold(text).split_in(names.couple_marks).join(" ")) else return false
  name.is_full() and are_all_placeholders(name.words())
}

// As in "no fixed address".
const most_words_in_a_filler = 3

// Returns whether the words can be divided into fillers and stand-ins, with nothing left over.
fn are_all_placeholders(parts: [Text]) -> Bool {
  var can_end_at: List<Bool> = [true]
  for at, word in parts {
    var can_end = can_end_at[at] and stand_ins.has(word)
    for start in max(0, at + 1 - most_words_in_a_filler)..=at {
      if can_end_at[start] and is_filler(parts[start..=at]) { can_end = true }
    }

    can_end_at.push(can_end)
  }

  can_end_at[parts.size]
}

// The text can be read, and is the same as one of the caller's entries for its field.
pub spec fn is_listed(field: Field, text: Str, options: Options) -> Bool {
  opaque
  any key: Text {
    has_entry(options.placeholders, field, key, options.calling_code)
      and key_of(field, text, options.calling_code) == key
  }
}

spec fn has_entry(entries: [Placeholder], field: Field, key: Text, home: CallingCode?) -> Bool {
  any entry in entries {
    entry.field == field and key_of(entry.field, entry.text, home) == key
  }
}

// The caller's entries, each normalized once for the whole call.
pub data Listed {
  keys: Set<(Field, Text)> = Set(),
  // The country that their phones were read in, which a record's have to be read in too.
  home: CallingCode? = none,
}

pub spec fn Listed.is_of(self, options: Options) -> Bool {
  @home == options.calling_code and every field: Field {
    every key: Text {
      @keys.has((field, key)) == has_entry(options.placeholders, field, key, options.calling_code)
    }
  }
}

pub fn Listed.of(options: Options) -> Listed {
  claim result.is_of(options)

  var keys = Set<(Field, Text)>()
  for at, entry in options.placeholders {
    invariant every field: Field {
      every key: Text {
        keys.has((field, key))
          == has_entry(options.placeholders[..at], field, key, options.calling_code)
      }
    }

    key = key_of(entry.field, entry.text, options.calling_code) else continue
    keys.add((entry.field, key))
  }

  Listed { keys, home: options.calling_code }
}

pub fn Listed.has(self, field: Field, text: Str) -> Bool {
  claim every options: Options {
    if @is_of(options) { result == is_listed(field, text, options) }
  }

  not @keys.is_empty() and key_of(field, text, @home) is some(key) and @keys.has((field, key))
}

// Returns the normalized text, without a name's titles, or none if it can't be read.
fn key_of(field: Field, text: Str, home: CallingCode?) -> Text? {
  match field {
    :name => names.parse(text)?.text_without_titles()
    :email => emails.normalize(text)
    :phone => phones.normalize(text, home)
    :address => addresses.key_of(try addresses.normalize(text))
    :birth_date => birth_dates.normalize(text)?.text()
  }
}
