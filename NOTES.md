# Notes

## Rules that must always hold
The claims of `merge`, in contacts.stet, cite these by their numbers.

1. No customer is lost or counted twice: every input record is in exactly one group.
2. Records known to be different never end up together, even through a chain of other matches.
3. Every confirmed pair shares a group, unless the call is refused. It's refused if confirmed pairs
   connect two records that are known to be different, so rule 2 never gives way.
4. A match that the caller didn't confirm needs the same e-mail address, or else a full name with a
   phone, a street address or a birth date. So a shared address alone never merges two records, even
   with a stand-in name. Nor does a name with only a partial address, or only a town and a postcode.
5. No merge is unexplained: a group's matches connect all of its records, each with its evidence. A
   match is only marked as confirmed if the caller confirmed its pair.
6. Two records whose names or birth dates contradict only share a group if confirmed pairs alone
   connect them. It makes no difference whether a date's year is written first or last.
7. A couple's record never brings its two partners into one group, unless confirmed pairs alone
   connect a record of one partner with a record of the other.
8. A placeholder that the caller listed is never evidence in a match or a doubt.
9. Nothing is made up or dropped: every merged value is the exact text of a record in its group, and
   names it. A field is only left empty if it's blank in every record of the group.
10. Only the caller changes the database: the library reads and writes nothing outside the call.
11. A middle initial never makes two different given names match.
12. A name compares alike whether its title comes before or after its given name.
13. Two addresses of one house that differ only in the spellings below are the same address, unless
    one of them is a town. Those spellings never make two different house numbers, numbered streets
    or states the same.
14. A damaged phone or e-mail address is never evidence, and is never chosen over a readable one.

## Other rules that a user would notice
These add to README.md, and define the words that the rules above use.

### Names
- A name is partial if it has an initial for a given or family name, is one word, or has a "Jr" that
  the other lacks, anywhere after its given name. A nickname with several meanings (Sam) is partial
  against each of them, even a mistyped one.
- A family name may change, so Anna Smith and Anna Jones are partial, and one mailbox merges them.
- A parent and child with one name and one address are merged, unless a birth date, a "Jr", a middle
  name or a known-different pair tells them apart.
- If two full names have the same letters, and one joins the other's middle initial to a given name,
  they're compared without that initial, and are lookalikes at worst. Any word before the family
  name may be part of a given name, as in "Jean-Paul A. Smith" or "Mary & Paul A. Smith".
- A title that follows a given or middle name counts as if it came first. "Unknown" is no title
  there. If titles disagree, one that did come first wins. "Smith, Robert Mr & Mrs" is "Mr & Mrs
  Robert Smith", but in "Smith, Robert Mr & Mrs Mary", each partner has one of the titles.
- The degrees that README.md lists are ignored at the end of a name, or before one of its commas, if
  it has two other words besides its titles. Dots make no difference, and there may be several. In
  "Smith, M.D." they're initials, but MD, PhD and Esq without dots are ignored even there.

### Couples
- A name is a couple's if it has "and" or "&" between names, or after a title, and then its titles
  are no part of the name. So "Mr & Mrs Smith" is one word. It's partial against a partner's
  nickname too, and "Mr & Mrs John Smith" is partial against "John & Mary Smith".
- Several of "/" or "+" in a row count as one. They never turn a stand-in, such as "Mr
  Resident/Occupant", into a couple.
- A scored match with a couple's record doesn't join two groups that each have a record that isn't a
  couple's, unless two of those have the very same full name and title. It's returned for review, as
  too weak if nothing contradicts it.

### Typos
- A typo is one added, dropped, replaced or swapped character, in a word of four or more, and never
  in the digits of an address or a mailbox. In a given name, only a swap or a doubled letter counts
  in full. The same goes for the last word of a name that seems to be written family name first.
- If each of two names has a word between its given and family names that the other lacks, a typo
  there makes them partial at best, unless it's a swap or a doubled letter. That includes a couple's
  second partner. A space that has moved is no typo.
- In a birth date, a typo is one wrong digit, a swap of two that stand together, or a swap of the
  day and month.

### E-mail addresses and phones
- Dots and "+tags" in an e-mail address, and a phone's extension, are part of it.
- An e-mail address is damaged if it has a star in it, ends with a punctuation mark or a symbol, or
  begins with a quote, bracket, comma or semicolon. It's first taken out of angle brackets, which
  have to be a pair that ends the text, and from after "mailto:".
- A phone is damaged if, without its extension and any text around it, it's a number with an
  exponent, or a plain run of digits and ".0". So is one with two or more x's or stars in a row,
  capitals or not, even in its extension, unless they're part of a word, as in "Exxon" or
  `**home**`.

### Addresses
- An address is only a street address if it has a digit and a letter besides its postcode. Any other
  is a town, which is partial at best, and incomplete.
- The street words, which make a home of a lone number that could be a postcode, are street, road,
  avenue, boulevard, drive, lane, court, place, square, highway, unit, way, parkway, circle,
  terrace, trail and box, in any spelling that's read as them. A number is lone if it stands apart
  from the address's words, and has all of its digits.
- A postcode is the last full British or Canadian one, with or without its space. Or else it's the
  last number of five digits, with any four-digit extension, hyphen or not, unless that number
  begins the address or follows "Box" or "Box #".
- Pkwy, Cir, Ter and Trl are Parkway, Circle, Terrace and Trail. NE, NW, SE and SW are Northeast,
  Northwest, Southeast and Southwest. First to Twentieth are 1st to 20th. The name of a US state, or
  "District of Columbia", is its two-letter code just before a ZIP code.
- A typo or a missing part may be in either of those spellings. So "Ohoi 45402" is a typo for "OH
  45402", and "Dayton, Ohio" is the start of "Dayton, OH 45402". VA is never a part of WV.
- If two addresses differ only as "Fifth" and "5th" do, and just one is a street address, they
  aren't copies, but they're one value for `max_sharing` and for the caller's placeholders.

### Birth dates
- A birth date's year may come first or last, and a time may follow it. If the year is first, the
  month comes before the day. An impossible date is unreadable.

### Placeholders
- A stand-in name is a placeholder such as "n/a", or one whose words are all among: the, or, our,
  current, valued, postal, resident, occupant, occupier, homeowner, householder, customer, neighbor,
  neighbour, guest, user, name, not, available, withheld. So is a full name that has nothing but
  placeholders and those words, whatever its title. "Mr Home Owner" and "Name Unknown" are
  stand-ins, and "Mr Guest" isn't.
- An e-mail address is a built-in placeholder by its mailbox alone, and a phone by its number
  without any extension. The caller's entries are compared whole, so a listed switchboard doesn't
  cover its extensions, and "Pet Owner" doesn't cover "Pet Owner Jr".
- What's left of a masked value doesn't make it a placeholder, as in "555-xxx-xxxx" or
  `n***a@example.com`, but "none@example.com;" is one.

### The best value
- A value that's incomplete or too common, unreadable, or a placeholder is merged only if the group
  has nothing better, in that order.
- A record with no `updated` is the oldest. The library has no clock, so a future date is the
  newest.

### Finding pairs
- A record that matches two people equally well joins the one whose id sorts first, and its match
  with the other is returned for review.
- A doubtful pair may be missed if no field of it is spelled exactly alike. A value that has a
  warning doesn't count for that. A pair that would merge is only missed if its name has a
  `many_namesakes` warning, or one of the two is a copy.
- A record is a copy of another if they're equal once they're normalized, and their placeholders and
  unreadable values are left out. A copy isn't counted toward `max_sharing` or `max_namesakes`. A
  record in a known-different pair neither is a copy nor has any.

### Confirmed pairs and warnings
- Confirmed pairs are taken with the id that sorts first on the left, by left id and then by right.
  One that's already in one group counts as confirmed for the `overruled` warning.
- Confirming a record doesn't confirm its copies. Copies and crowds are counted by their records,
  whatever is confirmed, so the only warning that depends on a confirmed pair is `overruled`.
- Confirmed pairs are checked after the rest of the input, in the order that they're taken. So the
  id or the chain that a refusal names doesn't depend on how they were listed.
- `ConflictingAnswers` has its pair as the caller wrote it, and a shortest chain from its left id to
  its right.
- A record's warnings are in the order of their fields.
