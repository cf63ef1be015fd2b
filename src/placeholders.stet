// Recognizes the placeholders that the caller listed. The built-in ones are in profile.stet.

import ./details { CallingCode }
import ./input { Field, Options }
import ./names

// The text can be read, and is the same as one of the caller's entries for its field.
pub spec fn is_listed(field: Field, text: Str, options: Options) -> Bool {
  opaque
  key_of(field, text, options.calling_code) is some(key) and any entry in options.placeholders {
    entry.field == field and key_of(entry.field, entry.text, options.calling_code) == key
  }
}

// Returns the normalized text, without a name's titles, or none if it can't be read.
fn key_of(field: Field, text: Str, home: CallingCode?) -> Text? {
  match field {
    :name => names.parse(text)?.text_without_titles()
    :email => details.normalize_email(text)
    :phone => details.normalize_phone(text, home)
    :address => details.normalize_address(text)
    :birth_date => details.normalize_birth_date(text)?.text()
  }
}
