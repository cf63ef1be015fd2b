// A record's fields in the form in which they're compared, and how good each of them is.

import time
import unicode
import ./addresses
import ./birth_dates
import ./emails
import ./input { Field, Options, Record }
import ./names { Name }
import ./phones { CallingCode }
import ./placeholders { Listed }
import ./spellings
import ./words

// A field is none if it's no evidence of who someone is.
pub data Profile {
  name: Name?,
  email: Text?,
  phone: Text?,
  address: Text?,
  birth_date: time.Date?,
  // The fields whose values are shared by a crowd.
  too_common: List<Field> = [],
}

pub fn Profile.of(record: Record, home: CallingCode?, listed: Listed = Listed {}) -> Profile {
  claim result.too_common.is_empty()
  claim every options: Options {
    if home == options.calling_code and listed.is_of(options) {
      result.is_read_from(record, options)
    }
  }

  Profile {
    name: if is_real(:name, record.name, home, listed) { names.parse(record.name) } else { none },
    email: if is_real(:email, record.email, home, listed) {
      emails.normalize(record.email)
    } else {
      none
    },
    phone: if is_real(:phone, record.phone, home, listed) {
      phones.normalize(record.phone, home)
    } else {
      none
    },
    address: if is_real(:address, record.address, home, listed) {
      addresses.normalize(record.address)
    } else {
      none
    },
    birth_date: if is_real(:birth_date, record.birth_date, home, listed) {
      birth_dates.normalize(record.birth_date)
    } else {
      none
    },
  }
}

// Each value is that of the record's own field, normalized. A blank or a placeholder has none.
pub spec fn Profile.is_read_from(self, record: Record, options: Options) -> Bool {
  opaque
  (if counts(:name, record.name, options) {
    @name == names.parse(record.name)
  } else {
    @name is none
  })
    and (if counts(:email, record.email, options) {
      @email == emails.normalize(record.email)
    } else {
      @email is none
    })
    and (if counts(:phone, record.phone, options) {
      @phone == phones.normalize(record.phone, options.calling_code)
    } else {
      @phone is none
    })
    and (if counts(:address, record.address, options) {
      @address == addresses.normalize(record.address)
    } else {
      @address is none
    })
    and (if counts(:birth_date, record.birth_date, options) {
      @birth_date == birth_dates.normalize(record.birth_date)
    } else {
      @birth_date is none
    })
}

// The text is neither blank nor a placeholder, going by the caller's entries as they were given.
spec fn counts(field: Field, text: Str, options: Options) -> Bool {
  opaque

  claim if result {
    not is_blank(text) and not (field == :name and is_made_of_stand_ins(text))
  }

  not is_blank(text)
    and not is_placeholder(field, text)
    and not placeholders.is_listed(field, text, options)
}

pub fn Profile.is_couple(self) -> Bool { @name is some(name) and name.is_couple }

pub fn Profile.text(self, field: Field) -> Text? {
  match field {
    :name => @name.map(name => name.text())
    :email => @email
    :phone => @phone
    :address => @address
    :birth_date => @birth_date.map(date => date.text())
  }
}

// The size of a field's text. An address is written out, so that "Massachusetts" with no ZIP code
// isn't fuller than "MA 02101".
pub fn Profile.fullness(self, field: Field) -> Int {
  text = @text(field) else return 0
  if field == :address { spellings.long(text.words().list()).join(" ").size } else { text.size }
}

// The value of a field that a household or a crowd may share, and none for the other fields.
pub spec fn Profile.detail(self, field: Field) -> Text? {
  match field {
    :email => @email
    :phone => @phone
    :address => @address
    :name | :birth_date => none
  }
}

// The same, as it's counted to find a crowd.
pub fn Profile.crowd_key(self, field: Field) -> Text? {
  claim if field == :address and @detail(field) is some(address) {
    result == addresses.key_of(address)
  } else {
    result == @detail(field)
  }

  match field {
    :email => @email
    :phone => @phone
    :address => addresses.key_of(try @address)
    :name | :birth_date => none
  }
}

// The field's `detail`, but none if the value is too common.
pub spec fn Profile.own_detail(self, field: Field) -> Text? {
  if @too_common.has(field) { none } else { @detail(field) }
}

pub spec fn Profile.shares(self, other: Profile, field: Field) -> Bool {
  @own_detail(field) is not none and @own_detail(field) == other.own_detail(field)
}

// How useful a value is, from best to worst.
pub type Quality = complete | incomplete | unreadable | placeholder | blank

// Rates a field of `record`, whose profile this has to be.
pub fn Profile.quality(self, record: Record, field: Field) -> Quality {
  text = @text(field) else {
    typed = record.text(field)
    if is_blank(typed) { return :blank }
    if is_placeholder(field, typed) { return :placeholder }

    // If it can be read, it was left out because the caller listed it.
    return if placeholders.is_readable(field, typed) { :placeholder } else { :unreadable }
  }

  is_complete = match field {
    :name => @name is some(name) and name.is_full()
    :address => addresses.is_street_address(text)
    :email | :phone | :birth_date => true
  }

  if is_complete and not @too_common.has(field) { :complete } else { :incomplete }
}

pub fn is_blank(text: Str) -> Bool {
  claim if text.is_empty() { result }
  tested claim result == every c in text.chars { c.is_space() }

  unicode.trim(text).is_empty()
}

fn is_real(field: Field, text: Str, home: CallingCode?, listed: Listed) -> Bool {
  claim every options: Options {
    if home == options.calling_code and listed.is_of(options) {
      result == counts(field, text, options)
    }
  }

  not is_blank(text) and not is_placeholder(field, text) and not listed.has(field, text, home)
}

// What people type to get past a form, without its spaces and punctuation.
const fillers: Set<Text> = Set.of(filler_words.words().map(word => "{word}"))

const filler_words = """
  na none null unknown notknown notprovided tbd test xxx noname first last firstname lastname
  anonymous guest customer valuedcustomer resident currentresident occupant currentoccupant
  theoccupier homeowner noemail nomail noreply donotreply nofixedaddress
  """

// A name that's made of these alone, such as "Our Valued Customer", is nobody's.
const stand_ins: Set<Text> = Set.of(stand_in_words.words().map(word => "{word}"))

const stand_in_words = """
  the or our current valued postal resident occupant occupier homeowner householder customer
  neighbor neighbour guest user name not available withheld
  """

// This repeats the list above, so that a word that's dropped from there breaks the proof.
pub spec fn is_made_of_stand_ins(name: Str) -> Bool {
  spec parts = words.split(name)
  parts.size > 0 and every word in parts {
    word is "the" | "or" | "our" | "current" | "valued" | "postal" | "resident" | "occupant"
      | "occupier" | "homeowner" | "householder" | "customer" | "neighbor" | "neighbour" | "guest"
      | "user" | "name" | "not" | "available" | "withheld"
  }
}

const filler_dates: Set<Text> = Set.of(["0001-01-01", "1900-01-01", "9999-12-31"])

fn is_placeholder(field: Field, text: Str) -> Bool {
  claim if field == :name and is_made_of_stand_ins(text) { result }

  core = core_of(field, text)
  parts = words.split(core)
  if fillers.has(parts.join("")) { return not is_masked(field, text, core) }

  match field {
    :name => is_doubled_filler(parts) or is_stand_in(text, parts)
    :phone => is_filler_phone(words.digits(core)) and not phones.is_damaged(text)
    :birth_date => birth_dates.normalize(text) is some(date) and filler_dates.has(date.text())
    :email | :address => false
  }
}

// A masked value's core may only look like a filler, as in "n***a@example.com" or "XXX-xxx-0134".
fn is_masked(field: Field, text: Str, core: Str) -> Bool {
  match field {
    :email => text.has('@') and emails.is_masked(core)
    :phone => words.fold(core).contains("xx")
    :name | :address | :birth_date => false
  }
}

// Returns an e-mail address's mailbox, a phone without its extension, or all of any other field.
fn core_of(field: Field, text: Str) -> Text {
  match field {
    :email => (emails.normalize(text) else text).cut('@').0
    :phone => (phones.normalize(text, none) else text).cut('x').0
    :name | :address | :birth_date => text
  }
}

// A form with two boxes gives "Unknown Unknown" or "N/A N/A".
fn is_doubled_filler(parts: [Text]) -> Bool {
  parts.size > 1
    and fillers.has(parts[..parts.size / 2].join(""))
    and fillers.has(parts[parts.size / 2..].join(""))
}

// `parts` are the words of `text`.
fn is_stand_in(text: Str, parts: [Text]) -> Bool {
  if not parts.is_empty() and parts.all(word => stand_ins.has(word)) { return true }

  // "Mr Guest" may be somebody, but "Mr Valued Customer" mustn't pass for a full name.
  // Nor may "Test/User" pass for a couple's, so its marks are read as spaces here.
  name = names.parse(words.fold(text).split_in(names.couple_marks).join(" ")) else return false
  name.is_full() and are_all_placeholders(name.words())
}

// As in "no fixed address".
const most_words_in_a_filler = 3

// Returns whether the words can be divided into fillers and stand-ins, with nothing left over.
fn are_all_placeholders(parts: [Text]) -> Bool {
  var can_end_at: List<Bool> = [true]
  for at, word in parts {
    var can_end = can_end_at[at] and stand_ins.has(word)
    for start in max(0, at + 1 - most_words_in_a_filler)..=at {
      if can_end_at[start] and fillers.has(parts[start..=at].join("")) { can_end = true }
    }

    can_end_at.push(can_end)
  }

  can_end_at[parts.size]
}

fn is_filler_phone(digits: Str) -> Bool {
  number = digits.last_bytes(10)  // This leaves out a country's code.
  number == "1234567890" or (number.size > 0 and number.bytes.all(digit => digit == number[0]))
}
