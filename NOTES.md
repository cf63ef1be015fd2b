# Notes

## Rules that must always hold
1. No customer is lost or counted twice: every input record is in exactly one group.
2. Records known to be different never end up together, even through a chain of other matches.
3. Nothing is made up: every merged value is the exact text of a record in its group, and names it.
4. A shared address alone never justifies a merge: only a confirmed pair can be joined on so little.
5. No merge is unexplained: a group's matches connect all of its records, each with its evidence.
6. A field is only left empty if it's blank in every record of the group.
7. Only the caller changes the database: the library reads and writes nothing outside the call.
8. A name with only a town and a postcode, as defined below, never merges two records, unless
   they're a confirmed pair.
9. Records that share only an address and a stand-in name, as defined below, are never merged,
   except through confirmed pairs.
10. A couple's record never brings its two partners into one group, unless confirmed pairs alone
    connect a record of one partner with a record of the other.
11. Two records whose names or birth dates contradict only share a group if confirmed pairs alone
    connect them. It makes no difference whether a date's year is written first or last.
12. A name with only a partial address never merges two records, unless they're a confirmed pair.
13. A placeholder that the caller listed is never evidence in a match or a doubt.
14. Unless the call is refused, every confirmed pair shares a group. It's refused if confirmed pairs
    connect two records that are known to be different, so rule 2 never gives way.
15. A match is only marked as confirmed if the caller listed its pair. Every other match has enough
    in common: an e-mail address, or a full name with a phone, a street address or a birth date.
16. Two addresses of one house that differ only in the spellings below are the same address, unless
    one of them is a town, as in rule 8.
17. Those spellings never make two different house numbers, numbered streets or states the same.
18. A middle initial never makes two different given names match.
19. A name compares alike whether its title comes before or after its given name.
20. A phone or an e-mail address that's damaged, as defined below, is never evidence, and is never
    chosen over a readable one.

## Other rules that a user would notice
- A full name with a street address is enough to merge. So a parent and child with one name and one
  address are merged, unless a birth date, a "Jr", a middle name or a known-different pair tells
  them apart.
- A source's rank beats a record's date. A caller who wants the newest value gives the sources the
  same rank for that field.
- A record that matches two people equally well joins the one whose id sorts first, and its match
  with the other is returned for review.
- The same e-mail address is enough to merge, unless a name or a birth date contradicts it. So Anna
  Smith and Anna Jones with one mailbox are merged, as after a marriage.
- A name is partial if it has an initial for a given or family name, is one word, or has a "Jr" that
  the other lacks, anywhere after its given name. A nickname with several meanings (Sam) is partial
  against each of them, even a mistyped one.
- If two full names have the same letters, and one joins the other's middle initial to a given name,
  they're compared without that initial, and are lookalikes at worst. Any word before the family
  name may be part of a given name, as in "Jean-Paul A. Smith" or "Mary & Paul A. Smith".
- A title that follows a given or middle name counts as if it came first, unless it's the last word
  of a name with no comma, which is the family name. "Unknown" is no title there. If titles
  disagree, one that did come first wins. "Smith, Robert Mr & Mrs" is "Mr & Mrs Robert Smith", but
  in "Smith, Robert Mr & Mrs Mary", each partner has one of the titles.
- A couple's name is partial against either partner that it names, nicknames included. It's a
  couple's if it has "and" or "&" between names, or after a title, and then its titles are no part
  of the name. So "Mr & Mrs Smith" is one word. "Mr & Mrs John Smith" is partial against "John &
  Mary Smith".
- In a name, "/" or "+" is read as "&" if the word on each side has two letters or more. Several in
  a row count as one. They never turn a stand-in, such as "Mr Resident/Occupant", into a couple.
- A scored match with a couple's record doesn't join two groups that each have a record that isn't a
  couple's, unless two of those have the very same full name and title. It's returned for review, as
  too weak if nothing contradicts it.
- A stand-in name is a placeholder such as "n/a", or one whose words are all among: the, or, our,
  current, valued, postal, resident, occupant, occupier, homeowner, householder, customer, neighbor,
  neighbour, guest, user, name, not, available, withheld. So is a full name that has nothing but
  placeholders and those words, whatever its title. "Mr Home Owner" and "Name Unknown" are
  stand-ins, and "Mr Guest" isn't.
- An e-mail address is a built-in placeholder by its mailbox alone, and a phone by its number
  without any extension. The caller's entries are compared whole, so a listed switchboard doesn't
  cover its extensions, and "Pet Owner" doesn't cover "Pet Owner Jr".
- MD, PhD, Esq, DDS, CPA and RN are ignored at the end of a name, or before one of its commas, if it
  has two other words besides its titles. Dots make no difference, and there may be several. In
  "Smith, M.D." they're initials, but MD, PhD and Esq without dots are ignored even there.
- A typo is one added, dropped, replaced or swapped character, in a word of four or more, and never
  in the digits of an address or a mailbox. In a given name, only a swap or a doubled letter counts
  in full. The same goes for the last word of a name that seems to be written family name first.
- If each of two names has a word between its given and family names that the other lacks, a typo
  there makes them partial at best, unless it's a swap or a doubled letter. That includes the first
  of two family names, and a couple's second partner. A space that has moved is no typo.
- A birth date is three numbers with separators, and may have a time after it. Its year has four
  digits, and comes first or last. The month comes before the day, unless the year is last and the
  first number is over 12. Any other date, or an impossible one, is unreadable.
- In a birth date, one wrong digit, a swap of two that stand together, or a swap of the day and
  month counts neither for a match nor against it.
- An address is only a street address if it has a digit and a letter besides its postcode. Any other
  is partial at best, and incomplete. Postcodes still count in telling two addresses apart.
- If an address's only digits are one number of four or five digits, or one ZIP+4, hyphen or not,
  standing apart from its words, it's a town unless it has a street word. Those are street, road,
  avenue, boulevard, drive, lane, court, place, square, highway, unit, way, parkway, circle,
  terrace, trail and box, in any spelling that's read as them.
- A postcode is the last full British or Canadian one, with or without its space. Or else it's the
  last number of five digits, with any four-digit extension, hyphen or not, unless that number
  begins the address or follows "Box" or "Box #".
- Two addresses are partial if one is the start of the other, or if the one with fewer words has a
  digit or a numbered street, and all of its words are in the other in the same order.
- Pkwy, Cir, Ter and Trl are Parkway, Circle, Terrace and Trail. NE, NW, SE and SW are Northeast,
  Northwest, Southeast and Southwest. First to Twentieth are 1st to 20th.
- The name of a US state, or "District of Columbia", is its two-letter code just before a number of
  five or nine digits. There, CT is both Court and Connecticut, and NE both Northeast and Nebraska.
  "West Virginia" is WV, unless a comma parts its two words.
- A typo or a missing part may be in either of those spellings. So "Ohoi 45402" is a typo for "OH
  45402", and "Dayton, Ohio" is the start of "Dayton, OH 45402". VA is never a part of WV.
- "Fifth" isn't a digit in deciding what's a street address. If two addresses differ only in such a
  word, and just one is a street address, they're partial and aren't copies. They're still one value
  for `max_sharing` and for the caller's placeholders.
- "P.O. Box", "P O Box", "Post Office Box" and "PO Box" are the same.
- A phone is damaged if, without its extension and any text around it, it's a number with an
  exponent, or a plain run of digits and ".0". So is one with two or more x's or stars in a row,
  capitals or not, even in its extension, unless they're part of a word, as in "Exxon" or
  "**home**".
- An e-mail address is damaged if it has a star in it, ends with a punctuation mark or a symbol, or
  begins with a quote, bracket, comma or semicolon. It's first taken out of angle brackets, which
  have to be a pair that ends the text, and from after "mailto:".
- A damaged value is unreadable, so it's still chosen over a placeholder. What's left of a masked
  one doesn't make it a placeholder, as in "555-xxx-xxxx" or "n***a@example.com", but
  "none@example.com;" is one.
- Dots and "+tags" in an e-mail address, and a phone's extension, are part of it.
- A value that's incomplete or too common, unreadable, or a placeholder is merged only if the group
  has nothing better, in that order. After rank and date, the fuller text wins, and then the first
  id. An address is measured with its words written out.
- A record with no `updated` is the oldest. The library has no clock, so a future date is the
  newest.
- A known-different pair is never returned as a doubt, and nor is a weak match between their groups.
- A doubtful pair may be missed if no field of it is spelled exactly alike. A birth date doesn't
  count for that, and nor does a value that has a warning. A pair that would merge is only missed if
  its name has a `many_namesakes` warning, or one of the two is a copy, as below.
- An exact copy of a record is only compared with that record, and isn't counted toward
  `max_sharing` or `max_namesakes`, unless either is in a known-different pair. A copy is exact once
  it's normalized, and its placeholders and unreadable values are left out.
- Confirmed pairs are taken with the id that sorts first on the left, by left id and then by right.
  One that's already in one group adds no match, but its two records still count as confirmed for
  the `overruled` warning.
- Confirmed pairs don't change which records are copies, which values are too common, or any warning
  but `overruled`. Confirming a record doesn't confirm its copies.
- Confirmed pairs are checked after the rest of the input, in the order that they're taken. So the
  id or the chain that a refusal names doesn't depend on how they were listed.
- If confirmed pairs connect known-different pairs, the error has the first of those in the caller's
  list, as it was written, and a shortest chain from its left id to its right.
- A record's warnings are in the order of their fields, with at most one `overruled` for each.
