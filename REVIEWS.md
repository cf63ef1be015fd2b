# Reviews

## 2027-01-07, at 877e11b
Tried through the Rust job, on a release build: about 220 hand-made cases of names, addresses,
e-mail addresses, phones and dates; 25,000 drawn pairs, each run both ways round and checked against
the score that it gets when confirmed; 2,000 drawn lists with both kinds of answer, shuffled;
200,000 copies, 300,000 blank records and very long fields; four lists of a million records with
skewed names; and files that were empty, cut short, doubled, or behind a broken link. Nothing
panicked, no pair that's fit to merge was missed, and the input's order never mattered.

### Bugs, worst first
Each has two records, a and b, from one source, with no date. In 1 to 3, both are at "12 Elm St,
Dayton, OH 45402", and have nothing else but a name.

1. **A husband and wife are merged if a title follows the given name.**
   - Input: "Smith, Robert Mr" and "Smith, Mrs Robert". Or "Smith, Robert Mrs" and "Mr Robert
     Smith".
   - Right: two groups and a doubt, as with "Smith, Robert, Mrs" and "Mr Robert Smith". README.md
     says that a title tells two names apart if both have one.
   - Got: one group, at 85 points, "name same", with no doubt or warning. The other way round,
     "Smith, Robert Mr" and "Robert J Smith" are said to contradict each other.
2. **Siblings are merged if their given names are in two parts, and differ inside the second.**
   - Input: "Seo-yeon Kim" and "Seo-yoon Kim". Or "Gian Marco Rossi" and "Gian Mario Rossi".
   - Right: two groups and a doubt of 60, as with "Seoyeon Kim" and "Seoyoon Kim", or "Marco Rossi"
     and "Mario Rossi". NOTES.md says that in a given name only a swap or a doubled letter counts in
     full.
   - Got: one group, at 85 points, with no doubt or warning. The evidence says "name same", and not
     even "typo".
3. **A Japanese family name by itself passes for a full name.**
   - Input: "佐藤" (Sato) and "佐藤". Or "山田" (Yamada) and "山田".
   - Right: two groups and a doubt of 60, as with "Yamada" and "Yamada". NOTES.md says that a name
     of one word is partial, and any two members of the household could be these records.
   - Got: one group, at 85 points, "name same". And with one e-mail address and no street address,
     "山田" and "山田 太郎" are said to contradict, where "Yamada" and "Taro Yamada" are merged.
4. **An address on a Court can beat the same one with its town or state.**
   - Input: both are "Robert Smith", r@x.com. a is at "12 Elm Ct, Kent 44240", or at "12 Elm Ct, OH
     44240". b is at "12 Elm Ct 44240".
   - Right: a's address, since NOTES.md says that the fuller text wins, and a's has all of b's words
     and one more. With "St" for "Ct", the one with the town does win.
   - Got: b's address, so the merged record loses the town or the state.

### For the owner to decide
These follow the written rules, or aren't covered by them, but could hurt a user. Each was seen. An
address here is given to two Robert Smiths, and two names are given one street address, unless the
line says otherwise.

**Two people are merged, with no doubt or warning**
- "Hartford, CT 6103" passes for a home. Every Connecticut ZIP code starts with a 0, which
  spreadsheets drop, so this could merge each town's namesakes across the state. "Boston, MA 2101"
  goes to review.
- So do the towns and part addresses that README.md names: "Leeds LS1", "Dayton OH45402", "Mumbai
  400001", "St Kilda VIC 3182", "9561 Ter Apel", "5th Ave, New York" and "Apt 4". "Dublin 4" does
  too.
- A swap in a given name counts in full, even if it makes another common name: "Christian Smith" is
  merged with "Christina Smith", and even with "Tina Smith". So is "Carlo Rossi" with "Carol Rossi".
- With the family name first and no comma, relatives who share a mailbox are merged: "Smith John"
  and "Smith Mary", or "Wang Wei" and "Wang Fang". "Wei Wang" and "Fang Wang" go to review.
- "Mrs Robert Smith" is merged with "Robert Smith", "Mrs De Luca" with "Dr De Luca", "Doctor Smith"
  with "Doctor Mary Smith", and "Smith, Robert Jnr" or "Smith, Robert 3rd" with "Smith, Robert". "RJ
  Smith" is a full name, though "R.J. Smith" isn't.
- Birth dates of 1950-03-14 and 1980-03-14 count as a typo, so they don't tell a father from his
  son.
- With one birth date, "4 Elm St" is merged with "Flat 4, 12 Elm St", and "12 1st St" with "12
  Twenty-First St". A birth date is never too common, so a default such as 1970-01-01 merges the
  namesakes of a town unless it's listed.
- Unless they're listed, no@email.com merges "Robert Smith" with "Robert Jones", and the phones
  "(217) 000-0000", "0123456789" and a spreadsheet's "2.17556E+09" merge namesakes.
- If placeholders.tsv is a broken link, the job takes it for absent and exits with 0, so the "Pet
  Owner" records that it listed are merged.

**One customer stays two, with no doubt or warning**
- "Washington, D.C. 20001" and "Washington, DC 20001", or "12 Elm St N.W." and "12 Elm St NW".
- One house with "MA 2101" and "MA 02101", "OH, USA, 45402" and "Ohio, USA, 45402", "Saint Louis"
  and "St Louis", "Apt 4B" and "Apt 4-B", or its unit before and after the street.
- "12 Elm St West Virginia 24001" and "12 Elm St West VA 24001".
- "Doctor Robert Smith" and "Robert Smith", "Professor Robert Smith" and "Prof Robert Smith", or
  "Robert & Mary Smith" and "Mary & Robert Smith".

**Speed.** A million records with no postcodes, and house numbers mostly under 100, took 51 s,
against README.md's 15 to 30. 72,534 of them got a `many_namesakes` warning. The other three lists
took 24 to 39 s, run side by side.

## 2027-01-07, a second review, at 843791c
The code is the same as above, so those bugs still stand, and aren't repeated. Tried on a release
build: about 350 hand-made cases, mostly of initials, word order, other scripts and the marks that
exports leave; rounds of review, until no doubt was left; 600,000 records of drawn odd Unicode; a
million known-different pairs, and one record in 100,000 pairs of either kind; and four lists of a
million records. From a Rust caller: eight threads at once, 1,800 calls in a row, and the extremes
of each number. Nothing panicked or leaked, the threads agreed, and what's out of range was refused.

### Bugs, worst first
Each has two records, a and b, from one source, with no date unless one is given. In 1 and 2, both
are at "12 Elm St, Dayton, OH 45402", and have nothing else but a name.

1. **A man is merged with a woman whose name is his with its middle initial.**
   - Input: "Paul A. Smith" and "Paula Smith". Or "Robert A. Smith" and "Roberta Smith", "Louis E.
     Smith" and "Louise Smith", or "Smith, Eric A" and "Smith, Erica".
   - Right: two groups and a doubt, as with "Paul Smith", "Paul B. Smith" or "Paul Andrew Smith"
     against "Paula Smith". README.md says that a lookalike given name contradicts a match.
   - Got: one group, at 75 points, "name typo", with no doubt or warning. If each has an e-mail
     address and a phone too, the merged record can be Paul's name and phone with Paula's e-mail.
2. **Relatives are merged if the family name is first, and their given names are a letter apart.**
   - Input: "Smith John" and "Smith Joan". Or "Rossi Mario" and "Rossi Marco", "Thomas Mark" and
     "Thomas Mary", "Xu Xiaoming" and "Xu Xiaoping", or "Tanaka Yuki" and "Tanaka Yuri".
   - Right: two groups and a doubt of 60, as with "Smith Mark" and "Smith Mary", "Smith, John" and
     "Smith, Joan", or "Wang Xiaoming" and "Wang Xiaoping". NOTES.md says that only a swap or a
     doubled letter counts in full in the last word of a name that seems to be written that way.
   - Got: one group, at 75 points, "name typo", with no doubt or warning.
3. **An e-mail address with a stray mark passes for a good one, and beats the clean one.**
   - Input: both are "Robert Smith" at that address. a has `bob@x.com`, and b has `bob@x.com;`, as
     copied from a mail program. Or b has `bob@x.com,` or `'bob@x.com'`.
   - Right: a's e-mail address, since README.md says that the best value is a readable one, and
     b's isn't an address as it stands. With `bob@x.com.`, a's does win, and b gets a warning.
   - Got: b's, with no warning, so the merged record loses the address that works. And with no
     street address, "Robert Smith" at `bob@x.com` and "R. Smith" at `bob@x.com;` stay two, with no
     doubt or warning.
4. **The job misreads an `updated` whose year has two digits, and keeps the old address.**
   - Input: both are "Robert Smith", r@x.com. a is at "9 Oak Rd", updated `28-03-19` (March 2019).
     b is at "12 Elm St", updated `15-03-26` (March 2026).
   - Right: a refusal, as with `28-03-2019`, since the job asks for "a date like 2026-03-14".
   - Got: "9 Oak Rd", with no warning and an exit code of 0. The dates pass for the years 28 and 15.

### For the owner to decide
As above, each was seen. An address or a phone is given to two Robert Smiths, and two names are
given one street address, unless the line says otherwise.

**A "no" doesn't settle two customers.** Take a father and son, both "Robert Smith" at one address,
each with his own e-mail address, and one record of each with a birth date. Every record has another
phone. They come back after each "no", as another pair of their records, one pair a run. With three
records each that took 8 rounds of review, and with five, 24. The groups never changed.

**Two people are merged, with no doubt or warning**
- With one mailbox and no street address, "John Smith" is merged with "Joan Smith", "Jane Smith"
  with "June Smith", and "Marco Rossi" with "Mario Rossi". "Mario" and "Maria" go to review.
- A word before the name passes for the given name, so "Attn: Smith" is merged with "Attn: Mary
  Smith", "Attn: R. Smith" with "Attn: Rachel Smith", and "Capt. John Smith" with "Capt. Joan
  Smith", all as "name same".
- "Robert or Mary Smith", as on a joint account, isn't a couple's name. So it ties "Robert Smith",
  by its address, to "Mrs Smith", by its e-mail address. With "and", he stays apart.
- "Miss Jane Smith" is merged with "Mrs Jane Smith", "Rene Martin" with "Renee Martin", "George
  Thomas" with "Thomas George", and "Robert Smith c/o Mary Jones" with "Robert Jones". Accents are
  all that tell "Nguyễn Thị Thúy" from "Nguyễn Thị Thủy", and they're merged too.
- Masked values count in full: `b***@gmail.com` alone merges "Bob Smith" with "Bob Jones", and the
  phone "+1 (217) 555-xxxx" merges namesakes.
- A town with a stray digit passes for a home: a spreadsheet's "Dayton, OH 45402.0", "Dayton, OH
  45402-123", or "Dayton, OH 45402, OH 45402".
- Unless they're listed, "Not Given", "Not Applicable" and "No Name Given" pass for full names.

**One customer stays two, with no doubt or warning**
- "Robert Smith" and "J. Robert Smith", "Smith Bob", "Robert Smith, MBA", "Attn: Robert Smith" or
  "The Rev. Robert Smith". Also "Robert J Smith" and "SMITH ROBERT J", or "Jack" and "John Smith".
- "12 Elm St Apt 4, Dayton, OH 45402" and "12 Elm St, Dayton, OH 45402-1234". One house with "12A"
  and "12 A", "12½" and "12 1/2", "#4" and "No. 4", "NW" and "North West", or a swap in its ZIP code.
- The phone "217-555-0134" and a spreadsheet's "2175550134.0", or "217-555-0134 / 217-555-0199".

**Speed.** A million strangers took 17 s and 2.7 GB. With 1970-01-01 as everyone's birth date, they
took 44 s and 4.5 GB, and gave 966,292 doubts instead of 40. No warning named the date.
