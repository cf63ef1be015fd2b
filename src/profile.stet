// A record's fields in the form in which they're compared, and how good each of them is.

import time
import unicode
import ./addresses
import ./birth_dates
import ./emails
import ./input { Field, Options, Record }
import ./names { Name }
import ./phones { CallingCode }
import ./placeholders { Listed }
import ./spellings

// A field is none if it's no evidence of who someone is.
pub data Profile {
  name: Name?,
  email: Text?,
  phone: Text?,
  address: Text?,
  birth_date: time.Date?,
  // The fields whose values are shared by a crowd.
  too_common: List<Field> = [],
}

pub fn Profile.of(record: Record, home: CallingCode?, listed: Listed = Listed {}) -> Profile {
  claim result.too_common.is_empty()
  claim every options: Options {
    if home == options.calling_code and listed.is_of(options) {
      result.is_read_from(record, options)
    }
  }

  Profile {
    name: if is_real(:name, record.name, listed) { names.parse(record.name) } else { none },
    email: if is_real(:email, record.email, listed) {
      emails.normalize(record.email)
    } else {
      none
    },
    phone: if is_real(:phone, record.phone, listed) {
      phones.normalize(record.phone, home)
    } else {
      none
    },
    address: if is_real(:address, record.address, listed) {
      addresses.normalize(record.address)
    } else {
      none
    },
    birth_date: if is_real(:birth_date, record.birth_date, listed) {
      birth_dates.normalize(record.birth_date)
    } else {
      none
    },
  }
}

// Each value is that of the record's own field, normalized. A blank or a placeholder has none.
pub spec fn Profile.is_read_from(self, record: Record, options: Options) -> Bool {
  opaque
  (if counts(:name, record.name, options) {
    @name == names.parse(record.name)
  } else {
    @name is none
  })
    and (if counts(:email, record.email, options) {
      @email == emails.normalize(record.email)
    } else {
      @email is none
    })
    and (if counts(:phone, record.phone, options) {
      @phone == phones.normalize(record.phone, options.calling_code)
    } else {
      @phone is none
    })
    and (if counts(:address, record.address, options) {
      @address == addresses.normalize(record.address)
    } else {
      @address is none
    })
    and (if counts(:birth_date, record.birth_date, options) {
      @birth_date == birth_dates.normalize(record.birth_date)
    } else {
      @birth_date is none
    })
}

// The text is neither blank nor a placeholder, going by the caller's entries as they were given.
spec fn counts(field: Field, text: Str, options: Options) -> Bool {
  opaque

  claim if result {
    not is_blank(text) and not (field == :name and placeholders.is_made_of_stand_ins(text))
  }

  not is_blank(text)
    and placeholders.is_built_in(field, text) returns _
    and not placeholders.is_built_in(field, text)
    and not placeholders.is_listed(field, text, options)
}

pub fn Profile.is_couple(self) -> Bool { @name is some(name) and name.is_couple }

pub fn Profile.text(self, field: Field) -> Text? {
  match field {
    :name => @name.map(name => name.text())
    :email => @email
    :phone => @phone
    :address => @address
    :birth_date => @birth_date.map(date => date.text())
  }
}

// The size of a field's text. An address is written out, so that "Massachusetts" with no ZIP code
// isn't fuller than "MA 02101".
pub fn Profile.fullness(self, field: Field) -> Int {
  text = @text(field) else return 0
  if field == :address { spellings.long(text.words().list()).join(" ").size } else { text.size }
}

// The value of a field that a household or a crowd may share, and none for the other fields.
pub spec fn Profile.detail(self, field: Field) -> Text? {
  match field {
    :email => @email
    :phone => @phone
    :address => @address
    :name | :birth_date => none
  }
}

// The same, as it's counted to find a crowd.
pub fn Profile.crowd_key(self, field: Field) -> Text? {
  claim if field == :address and @detail(field) is some(address) {
    result == addresses.key_of(address)
  } else {
    result == @detail(field)
  }

  match field {
    :email => @email
    :phone => @phone
    :address => addresses.key_of(try @address)
    :name | :birth_date => none
  }
}

// The field's `detail`, but none if the value is too common.
pub spec fn Profile.own_detail(self, field: Field) -> Text? {
  if @too_common.has(field) { none } else { @detail(field) }
}

pub spec fn Profile.shares(self, other: Profile, field: Field) -> Bool {
  @own_detail(field) is not none and @own_detail(field) == other.own_detail(field)
}

// How useful a value is, from best to worst.
pub type Quality = complete | incomplete | unreadable | placeholder | blank

// Rates a field of `record`. This has to be its profile, and `listed` what that was read with.
pub fn Profile.quality(self, record: Record, field: Field, listed: Listed = Listed {}) -> Quality {
  text = @text(field) else {
    typed = record.text(field)
    if is_blank(typed) { return :blank }
    return if placeholders.is_placeholder(field, typed, listed) {
      :placeholder
    } else {
      :unreadable
    }
  }

  is_complete = match field {
    :name => @name is some(name) and name.is_full()
    :address => addresses.is_street_address(text)
    :email | :phone | :birth_date => true
  }

  if is_complete and not @too_common.has(field) { :complete } else { :incomplete }
}

pub fn is_blank(text: Str) -> Bool {
  claim if text.is_empty() { result }
  tested claim result == every c in text.chars { c.is_space() }

  unicode.trim(text).is_empty()
}

fn is_real(field: Field, text: Str, listed: Listed) -> Bool {
  claim every options: Options {
    if listed.is_of(options) { result == counts(field, text, options) }
  }

  not is_blank(text) and not placeholders.is_placeholder(field, text, listed)
}
