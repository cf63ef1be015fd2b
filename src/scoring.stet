// Scores a pair of records, and decides whether they're one person.

import time
import ./addresses
import ./agreement { Agreement }
import ./birth_dates
import ./emails
import ./input { Field }
import ./name_matching
import ./names { Name }
import ./phones
import ./profile { Profile }

// How two records agree on each field. A field is none if either of them lacks it.
pub data Comparison {
  name: Agreement? = none,
  email: Agreement? = none,
  phone: Agreement? = none,
  address: Agreement? = none,
  birth_date: Agreement? = none,
}

// Two records' names or birth dates say that they're two people, whichever is taken first.
pub spec fn contradict(a: Profile, b: Profile) -> Bool {
  names_clash(a.name, b.name)
    or names_clash(b.name, a.name)
    or dates_clash(a.birth_date, b.birth_date)
    or dates_clash(b.birth_date, a.birth_date)
}

// The same of one field.
pub spec fn contradict_in(field: Field, a: Profile, b: Profile) -> Bool {
  match field {
    :name => names_clash(a.name, b.name) or names_clash(b.name, a.name)
    :birth_date =>
      dates_clash(a.birth_date, b.birth_date) or dates_clash(b.birth_date, a.birth_date)
    :email | :phone | :address => false
  }
}

spec fn names_clash(a: Name?, b: Name?) -> Bool {
  opaque
  a is some(one)
    and b is some(other)
    and name_matching.compare(one, other) returns _
    and name_matching.compare(one, other) is :lookalike | :different
}

spec fn dates_clash(a: time.Date?, b: time.Date?) -> Bool {
  opaque
  a is some(one)
    and b is some(other)
    and birth_dates.compare(one, other) returns _
    and birth_dates.compare(one, other) == :different
}

// Nothing contradicts it, and they have one e-mail address, or one full name with one phone or
// street address. This doesn't mention points, so that a slip in those breaks the proof.
spec fn are_plainly_one(a: Profile, b: Profile) -> Bool {
  spec share_a_name = a.name is some(name) and name.is_full() and b.name == name
  spec share_a_home =
    a.shares(b, :address) and a.address is some(address) and addresses.is_street_address(address)
  not contradict(a, b)
    and (a.shares(b, :email) or (share_a_name and (a.shares(b, :phone) or share_a_home)))
}

pub fn compare(a: Profile, b: Profile) -> Comparison {
  claim result.is_contradicted() == contradict(a, b)

  claim every field: Field {
    result.is_contradicted_in(field) == contradict_in(field, a, b)
  } by {
    if a.name is some(one) and b.name is some(other) {
      name_matching.compare_is_symmetric(one, other)
    }
  }

  claim if are_plainly_one(a, b) { result.verdict() == :merge }

  email = if_both(a.email, b.email, (x, y) => emails.compare(x, y))
  phone = if_both(a.phone, b.phone, (x, y) => phones.compare(x, y))
  address = if_both(a.address, b.address, (x, y) => addresses.compare(x, y))
  Comparison {
    name: if_both(a.name, b.name, name_matching.compare),
    email: discount(:email, a, b, email),
    phone: discount(:phone, a, b, phone),
    address: discount(:address, a, b, address),
    birth_date: if_both(a.birth_date, b.birth_date, birth_dates.compare),
  }
}

// This is what comparing the two records gives.
pub spec fn Comparison.is_of(self, a: Profile, b: Profile) -> Bool {
  opaque
  compare(a, b) returns _ and self == compare(a, b)
}

fn if_both<T>(a: T?, b: T?, by: fn(T, T) -> Agreement) -> Agreement? { by(try a, try b) }

// To agree on a value that a crowd shares says little.
fn discount(field: Field, a: Profile, b: Profile, agreement: Agreement?) -> Agreement? {
  is_common = a.too_common.has(field) or b.too_common.has(field)
  if is_common and agreement is some(:same | :typo) { :partial } else { agreement }
}

pub fn Comparison.get(self, field: Field) -> Agreement? {
  match field {
    :name => @name
    :email => @email
    :phone => @phone
    :address => @address
    :birth_date => @birth_date
  }
}

// People move, and have several mailboxes and phones, so a difference in those costs nothing.
pub table points(field: Field, agreement: Agreement) -> Int {
  :name       | :same                  => 50
  :name       | :nickname              => 45
  :name       | :typo                  => 40
  :name       | :partial or :lookalike => 25
  :name       | :different             => -25
  :email      | :same                  => 80
  :email      | :typo                  => 10
  :phone      | :same                  => 35
  :address    | :same                  => 35
  :address    | :typo                  => 30
  :address    | :partial               => 10
  :birth_date | :same                  => 20
  :birth_date | :different             => -20
  _           | _                      => 0
}

const merge_score = 75
const review_score = 55

pub fn Comparison.score(self) -> Int {
  Field.all.sum(field => if @get(field) is some(agreement) { points(field, agreement) } else { 0 })
}

// Returns whether a name or a birth date says that these are two people.
pub fn Comparison.is_contradicted(self) -> Bool {
  @is_contradicted_in(:name) or @is_contradicted_in(:birth_date)
}

pub fn Comparison.is_contradicted_in(self, field: Field) -> Bool {
  match field {
    :name => @name is some(:lookalike | :different)
    :birth_date => @birth_date == :different
    :email | :phone | :address => false
  }
}

// A household shares its address, its phone and its family name, and twins their birth date too.
fn Comparison.singles_out_a_person(self) -> Bool {
  @name is some(:same | :nickname | :typo) or @email == :same
}

pub type Verdict = merge | too_weak | contradicted | unrelated

pub fn Comparison.verdict(self) -> Verdict {
  // Housemates are never merged, whatever else they share.
  claim if result == :merge { @name is some(:same | :nickname | :typo) or @email == :same }

  // Nor are namesakes.
  claim if result == :merge {
    @email is some(:same | :typo) or @phone == :same or @address is some(:same | :typo | :partial)
  }

  // Even if they're in one town.
  claim if result == :merge {
    @email == :same or @phone == :same or @address is some(:same | :typo) or @birth_date == :same
  }

  // An address with nothing else in common isn't even worth a reviewer's time.
  claim if [@name, @email, @phone, @birth_date].all(other => other is none | some(:different)) {
    result == :unrelated
  }

  // A full name with an e-mail address, a phone or a street address is enough.
  claim if @name is some(:same | :nickname | :typo) and @birth_date != :different {
    if @email == :same or @phone == :same or @address == :same { result == :merge }
  }

  // These repeat README.md's two limits, so that a slip in the constants breaks the proof.
  claim (result == :unrelated) == (@score() < 55)
  claim (result == :merge)
    == (@score() >= 75
      and not @is_contradicted()
      and (@name is some(:same | :nickname | :typo) or @email == :same))

  score = @score()
  if score < review_score { return :unrelated }
  if @is_contradicted() { return :contradicted }
  if score >= merge_score and @singles_out_a_person() { :merge } else { :too_weak }
}
