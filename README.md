# Duplicate Contact Merger

When two mailing lists are combined, one customer may turn up under a nickname, an old address and a
typing error. This library finds those duplicates for a program in Rust.

You pass it your records, a ranking of the lists that they came from, and any pairs of records that
you know to be different people. It puts the records of each customer in a group, and builds one
combined record for the group. Every combined field names the record that it came from, and every
match comes with its evidence. Pairs that it isn't sure of are returned as *doubts*, for a person to
review. The library only computes, so changing your database is up to you.

This page shows [how to run it](#running-it) and [how it decides](#how-it-decides). It then says
[what's proved](#whats-proved), [what's only tested](#whats-only-tested), and where its
[limits](#limits) are for each field.

## Running it
The library is written in Stet, so you need `stet` as well as `cargo`. Run the commands on this page
in the project's top folder. This one proves and tests the library, and writes it as a Rust crate:

    stet release contacts.stet --lib rust -o dist/rust

To call it from your own program, add `stet_contacts = { path = "dist/rust" }` to your dependencies,
with the path from your Cargo.toml to that folder. Its one function is `merge`. A record has a name,
an e-mail address, a phone, a postal address and a birth date, any of which may be empty, and
`cargo doc` describes each type. This program merges five records:

```rust
use stet_contacts::{merge, Options, Pair, Record, Source};

fn record(id: &str, source: &str, name: &str, address: &str) -> Record {
    let blank = Record::with_defaults(id.into(), source.into());
    Record { name: name.into(), address: address.into(), ..blank }
}

fn main() -> Result<(), Box<dyn std::error::Error>> {
    let records = [
        record("c1", "crm", "Robert Smith", "12 Elm Street"),
        record("s1", "shop", "Smith, Bob", "12 Elm St."),
        record("s2", "shop", "Anna Smith", "12 Elm St"),
        record("s3", "shop", "A. Smith", "12 Elm St"),
        record("s4", "shop", "Raj Patel", "n/a"),
    ];
    // The lowest rank is the most trusted.
    let sources = [Source::with_defaults("crm".into(), 1), Source::with_defaults("shop".into(), 2)];
    let known_different = [Pair { left: "c1".into(), right: "s2".into() }];
    let options = Options { calling_code: Some(1), ..Options::default() };

    let outcome = merge(&records, &sources, &known_different, &options)?;
    for group in &outcome.groups {
        if let Some(name) = &group.contact.name {
            println!("{:?}: {}, from {}", group.members, name.text, name.record);
        }
    }
    for doubt in &outcome.doubts {
        println!("review {} and {}: {:?}", doubt.pair.left, doubt.pair.right, doubt.reason);
    }
    for warning in &outcome.warnings {
        println!("warning for {}'s {:?}: {:?}", warning.record, warning.field, warning.issue);
    }
    Ok(())
}
```

You can run it like this:

    cargo run --manifest-path hosts/rust/Cargo.toml --example first_merge

It merges Robert with Bob, asks whether A. Smith is Anna, and warns that "n/a" is no address:

```text
["c1", "s1"]: Robert Smith, from c1
["s2"]: Anna Smith, from s2
["s3"]: A. Smith, from s3
["s4"]: Raj Patel, from s4
review s2 and s3: TooWeak
warning for s4's Address: Placeholder
```

### The import job
hosts/rust/ also has a small import job, which reads a folder of tab-separated files and prints a
report of the groups, doubts and warnings. This runs it on its sample, with 1 as the calling code of
the phones' country:

    cargo run --manifest-path hosts/rust/Cargo.toml -- hosts/rust/sample 1

Each file begins with a line that names its columns. The last two files are optional.

| File | Columns |
|-|-|
| records.tsv | `id`, `source`, `updated`, `name`, `email`, `phone`, `address`, `birth_date` |
| sources.tsv | `name`, `rank`, `address_rank` |
| different.tsv | `left` and `right`, the ids of two records that are known to be different |
| confirmed.tsv | `left` and `right`, the ids of two records that are one customer |
| placeholders.tsv | `field` and `text`, for your own placeholders |

A placeholder's field is `name`, `email`, `phone`, `address` or `birth_date`.

## How it decides
The library first normalizes each field, so that "12 Elm St." and "12 ELM STREET" are the same. It
then compares the fields that two records both have, and adds up their points:

| Field | Same | Nickname | Typo | Partial | Lookalike | Different |
|-|-:|-:|-:|-:|-:|-:|
| Name | 50 | 45 | 40 | 25 | 25 | -25 |
| E-mail | 80 | | 10 | 0 | | 0 |
| Phone | 35 | | | 0 | | 0 |
| Address | 35 | | 30 | 10 | | 0 |
| Birth date | 20 | | 0 | | | -20 |

Two values are *partial* if they may be the same but too little is known, as with "R. Smith" or a
bare town. Two names are *lookalikes* if they're close in the way that relatives' are. A *full* name
has both its given and its family name spelled out.

- **Confirmed pairs are joined first,** in the order of their ids, whatever their records hold. Each
  join is a match with `is_confirmed` set, and with the evidence and score that its two records
  give, even if that's none, or below zero. A pair that's already in one group adds nothing.
- **Any other pair is merged** at 75 points, if it has the same e-mail address or a full name in
  common (up to a nickname or a typo), and nothing contradicts it. A different birth date does, and
  so does a different or lookalike name, such as Mario and Maria, or Jr and Sr.
- **Groups then grow** from the strongest match down. A match is held back if a record of one group
  is known to be different from a record of the other, or contradicts it. So is a match in which a
  couple's record would tie together two people who may be its partners. A contradiction inside one
  group holds nothing back.
- **A pair is doubtful** if it has 55 points and its records end up in separate groups.
- **The best value** is a complete, readable one, from the most trusted source, and then the newest.
  A source can have its own rank for a field. If you want the newest value of a field, give the
  sources the same rank for it.
- **An address is the same abbreviated and written out.** That covers common street words, such as
  St, Pkwy, Cir, Ter and Trl, the eight directions, 1st to 20th, and a US state or DC just before a
  ZIP code. A typo or a missing part is found in either spelling.
- **Relatives' names are kept apart.** "Paul A. Smith" is only as like "Paula Smith" as "Paul Smith"
  is, a title may follow the given name, as in "Smith, Robert Mr", and "Seo-yeon Kim" is only
  partial against "Seo-yoon Kim".
- **A damaged phone or e-mail address is unreadable,** so it's no evidence, and loses to a readable
  one. That covers a spreadsheet's "4.47912E+11" and "2175550134.0", a masked "217-555-xxxx" or
  "b\*\*\*@gmail.com", and a stray mark, as in "bob@x.com;".
- **A value is too common** if more than `max_sharing` records (25) have it, as with a switchboard.
  It then only counts as partial. If more than `max_namesakes` (200) have one name, that alone no
  longer gets them compared. Both are reported in `warnings`, along with placeholders such as "n/a"
  and values that can't be read.
- **You can add your list's own placeholders** to the options' `placeholders`, each a field and a
  text, as in `Placeholder { field: Field::Name, text: "Pet Owner".into() }`. A value of that field
  is one if it equals the text once both are normalized, a name's titles aside. An e-mail entry
  means that whole address. Like a built-in placeholder, it's no evidence, gets a warning, and is
  only chosen if its group has nothing better. An entry that's blank or unreadable has no effect.

## A round of review
The library remembers nothing, so keep the reviewer's answers, and pass all of them to every run. A
"no" is a known-different pair, and a "yes" goes in the options' `confirmed`.

1. **Run the job.** Its report on the sample has two doubts:

       review c3 s4 scores 80: name nickname +45, phone same +35
         not merged, because c3 and c4 are known to be different
       review c2 s3 scores 60: name partial +25, address same +35
         not merged, because the evidence is too weak

2. **Review them.** Say that c3 and s4 are two people, and that c2 and s3 are one.
3. **Pass both answers back,** here in a copy of the sample:

       mkdir -p tmp && cp -R hosts/rust/sample tmp/round
       printf 'c3\ts4\n' >> tmp/round/different.tsv
       printf 'left\tright\nc2\ts3\n' > tmp/round/confirmed.tsv

4. **Run again,** on tmp/round. No doubt is left, and the new group names its sources as usual:

       group c2 s3
         name    Anna Smith                   from c2 (crm)
         email   anna@example.com             from c2 (crm)
         address 12 Elm St., Springfield      from s3 (shop)
         match   c2 s3 is confirmed, and scores 60: name partial +25, address same +35

In Rust, you make a `Pair` of a doubt's `pair.left` and `pair.right`, add it to `options.confirmed`
or to your known-different pairs, and call `merge` again.

Answers that each look right can be wrong together, as when a couple's record is confirmed with each
partner:
- **Two records that contradict each other get `Overruled` warnings,** for the name, the birth date
  or both, if they're in one group and weren't themselves confirmed as a pair. Take back the wrong
  answer, or confirm those two as well.
- **The call is refused if confirmed pairs connect a known-different pair.** `ConflictingAnswers`
  has the first such pair in your list, and the ids along a chain between its two records.
- **It's also refused if a confirmed pair names an id that no record has,** or one record twice. So
  when you delete a record, drop its answers too.

## Speed
A million made-up records take 15 to 30 seconds and 2.5 GB, including the caller's copy. 100,000
confirmed pairs in small groups add about a second. Forming a group takes time with the square of
the different names in it: about 10 seconds for 4,000, or a minute for 100,000 strangers who are
confirmed in one chain.

## What's proved
Stet's prover shows that these hold of `merge`, for every call that returns. They're about the
fields as the library reads them. That reading is only tested, so if it misreads a name or an
address, two people can still be merged, or one missed. The [limits](#limits) give examples.

**Groups**
- Every input record is in exactly one group, once, and groups hold nothing else.
- No group holds both records of a known-different pair.
- Both records of every confirmed pair are in one group.
- Two records contradict if their names compare as different or lookalike, or their birth dates as
  different. They only share a group if confirmed pairs alone connect them.
- A record's field has an overruled warning exactly if it contradicts that of another record in its
  group, and those two aren't a confirmed pair.
- A couple's record doesn't tie its two partners together. Take the couples' records out of a group,
  and the rest are still linked: by having the minimum in common (see below), by the very same full
  name, or by a chain of confirmed pairs.

**Matches**
- A group's matches connect all of its records. Each one's evidence and score are what comparing its
  own two records gives.
- A match is only marked as confirmed if you confirmed its pair, and a doubt never is.
- Every other match has at least 75 points, and its two records have this minimum in common: the
  same e-mail address, or else full names that match, with a phone, a street address or a birth
  date. Names match up to a nickname or a typo, and addresses up to a typo. So unless you confirm
  the pair, an address alone merges nothing, and nor does a name with only a partial address.
- A name made of stand-in words alone, such as "Current Resident", never counts toward that minimum.
- Nor does an address that's read as a town: one whose only number is its postcode, or one with no
  street word whose only number has four or five digits or is a ZIP+4. Some real towns aren't read
  that way, as the limits say.
- No match or doubt has evidence from a field in which either record has a placeholder that you
  listed.

**Finding duplicates**
- A record is only set aside as a copy if its normalized fields are its original's, and those two
  are compared.
- Any two records that weren't set aside are compared if they have the same e-mail address, phone or
  address, unless more than `max_sharing` such records have it, in any spelling. So are two with the
  very same name, unless they have a `many_namesakes` warning.
- A pair is fit to merge if it has 75 points, the same e-mail address or matching full names, and no
  contradiction. If nothing contradicts it, the same e-mail address is enough for that, and so is
  the very same full name with the same phone or street address, unless that value is too common.
- A compared pair that's fit to merge ends up in one group, unless that would bring together two
  records that are known to be different or that contradict each other. It may also be held back if
  one of the pair is a couple's record, and both groups have a record that isn't.

**Doubts**
- A compared pair with 55 points that ends up in two groups has a doubt between those groups, unless
  you've answered it: it's a known-different pair, or isn't fit to merge and its groups hold one.
- Every doubt is such a pair, with its own records' evidence and a reason that's true of its groups.

**Values**
- Every merged value is the exact text of that field in a record of its group, with that record's id
  and source. A field is only empty if it's blank in all of them.
- No record in the group has a better value. Quality decides first, and then the source's rank for
  that field, the newer date, the longer text once it's normalized and written out, and the first
  id.

**Refusals**
- The input is refused exactly when an id or a source is listed twice, a record's source has no
  rank, a known-different or confirmed pair doesn't name two of the records, or confirmed pairs
  connect a known-different pair.

The compiler also checks that `merge` reaches no file, network or clock.

Ranges, indexes and arithmetic are checked on every call instead, and a failed check comes back to
Rust as an error. A value that's out of range, such as an impossible date in `updated`, is refused
before `merge` starts.

## What's only tested
Everything else is only tested.

- **Reading a field** is only tested. That covers normalizing its text, such as a name's titles, a
  date's order or an address's spellings. It also covers telling which values are blank (nothing but
  spaces) or damaged, and which names are full or are couples', and not taking a street address for
  a town.
- **Comparing two values** is only tested, as is each number in the table of points. The points were
  set by hand, and haven't been tuned on real customer data.
- **Most placeholders** are only tested: the built-in ones that aren't made of stand-in words, a
  stand-in with a title, and that no real value is taken for one. For those that you list, so are
  setting a name's titles aside and rating the value as a placeholder.
- **A value that's too common,** such as a switchboard, isn't meant to count toward the minimum that
  a match needs, but that's only tested.
- **Some of the search** is only tested: that every exact copy is set aside, and that pairs are
  found if they have no e-mail address, phone, address or name exactly alike.
- **The order of the joins** is only tested: that confirmed pairs are joined first, in order, and
  are marked, that the strongest match is taken next, and that the input's order doesn't matter. So
  is that a couple's record still joins two groups that have the very same full name.
- **Rating a value's quality** is only tested, and so is writing an address out to measure it.
- **The rest of what's reported** is only tested: that two groups get just their strongest doubt,
  that a field gets just one overruled warning, when each other warning is given, and what an error
  names, its chain included.

On drawn records, with confirmed pairs and without, the groups, matches, values, doubts and
overruled warnings are tested against a plain version. That compares every pair, and shares only the
reading and scoring of records. Every two states, numbered streets or directions are tested to be
the same exactly if they mean the same. The import job is tested on its sample, the round of review
above and its bad inputs, and this page's program is tested to print what's shown.

To check it all yourself, run `stet prove --thorough` and then `stet test --thorough --scripts`.

## Limits
The library reads each field by simple rules, which NOTES.md lists. Its nicknames, titles and street
abbreviations are English. These are the cases that it's known to get wrong, or to be slow on.

### Names
- **Any two words pass for a full name,** so "Mrs De Luca" matches "Dr De Luca". A title only tells
  two names apart if both have one, so "Mrs Robert Smith" matches "Robert Smith".
- **A word such as "Attn:" passes for a given name,** so "Attn: Mr Smith" is merged with "Attn: Dr
  Mary Smith" at one address.
- **A family name that comes first needs its comma,** or it's usually taken for the given name. So
  "Smith John" is merged with "Smith Joan" at one address, as a typo, and with "Smith Mary" if they
  share a mailbox. With no comma, the last word is the family name even in "Robert Smith Mr".
- **A Japanese family name by itself passes for a full name,** if it has two characters or more. So
  two records of "佐藤" at one address are merged, and "山田" contradicts "山田 太郎".
- **MD, PhD, Esq, DDS, CPA and RN are ignored** after a name, but others, such as MBA, are read as
  part of it, which makes "R. Smith, MBA" a full name. Initials that spell one of the six are lost
  after two other words, as in "van Berg, M.D."
- **A swap of two letters counts in full even if it makes another name,** so "Christian Smith" is
  merged with "Christina Smith" at one address.
- **A slip in the first of two family names goes to review,** as in "Ana Garcia Lopez" and "Ana
  Garzia Lopez", since that word may be part of a given name.
- **A stand-in name is no evidence,** but only if it's made of known words. "Pet Owner", "NULL
  Smith" and "Resident and Occupant" pass for full names unless you list them, and a real person
  called just "Guest" for a placeholder.

### Couples' names
- **A couple is partial against each partner that it names.** "Mr & Mrs Robert Smith" doesn't name
  Mary Smith, so they're different. So are "Robert & Mary Smith" and "Mary & Robert Smith". Partners
  who share an e-mail address are still merged by that, unless their names or birth dates
  contradict.
- **"/" and "+" are read as "&" between two words of two letters or more.** So "c/o" marks no
  couple, but "Robert J./Mary Smith" is taken for Robert, and "Robert Smith, MD/PhD" is only partial
  against him.

### E-mail addresses
- **Relatives who share a mailbox are merged,** unless their names or birth dates contradict.
  Partial names don't, so that includes "John Smith" and "Joan Smith", or "Seo-yeon Kim" and
  "Seo-yoon Kim".

### Phones
- **A phone's country follows "+" or "00",** and not America's "011".
- **Only some damage to a phone is recognized.** So "2175550134.00", "+1 217 555 01##" and "+1 217
  555 013x" count in full.

### Addresses
- **A town with its postcode isn't a home,** but only British, Canadian and five-digit postcodes are
  recognized, as words of their own. So "Leeds LS1", "Dayton OH45402" and "Mumbai 400001" pass for
  homes, and namesakes there are merged. The other way round, a five-digit house number is taken for
  the postcode in "Elm Road 12345". A house with a name and no number is partial, like a town, and a
  bare "Apt 4" passes for a home.
- **A lone number of four or five digits, or a lone ZIP+4, needs a street word** to make a home. So
  "10115 Berlin" and "Sydney NSW 2000" are towns, but a bare "1600 Broadway" goes to review too, and
  "St Kilda VIC 3182" and "9561 Ter Apel" pass for homes.
- **A ZIP code that lost its zero or gained a digit isn't recognized.** So "Hartford, CT 6103" and
  "Dayton, OH 45402.0" pass for homes, and namesakes there are merged. One house with "MA 2101" and
  with "MA 02101" is two different addresses.
- **A street's number in words doesn't make a home.** So "Second Mesa, AZ 86043" is a town, and a
  bare "1600 Fifth" is only partial against "1600 5th". "5th Ave, New York" passes for a home, and
  "Fifth Ave, New York" doesn't. Streets above Twentieth aren't recognized: "12 Twenty-First St" is
  different from "12 21st St", and partial against "12 1st St".
- **A state needs its ZIP code,** which here is any number of five or nine digits. So "Dayton, OH"
  and "Dayton, Ohio" are different. "West Virginia" is WV unless a comma parts its words, so "12 Elm
  St West Virginia 24001" is different from "12 Elm St West VA 24001". A dot or a space inside a
  short form splits it, so "D.C." isn't DC, and "N.W." isn't NW.
- **Just before a ZIP code, CT is both Court and Connecticut, and NE both Northeast and Nebraska.**
  So "12 Elm Court 06103" is the same as "12 Elm, Connecticut 06103". Anywhere else, they're only
  Court and Northeast.
- **A "Ct" just before a ZIP code is measured as "Connecticut"** when the fuller address is chosen.
  So "12 Elm Ct 44240" is chosen over "12 Elm Ct, Kent 44240", and the merged record loses its town.
- **A shorter address is partial** if it's the start of the longer one, or if it has a digit or a
  numbered street and all of its words are in the longer one, in order. So "4 Elm St" is partial
  against "Flat 4, 12 Elm St", which is another house, and namesakes there with one birth date are
  merged. If each address has a part that the other lacks, or their parts are in another order,
  they're different.
- **"P.O. Box", "P O Box", "Post Office Box" and "PO Box" are the same,** but a plain "Box" is only
  partial against them, and "POB" is different.

### Birth dates
- **A birth date whose year comes last is read month first,** unless its first number is over 12. So
  "04/03/1980" is April 3, even in a list that writes the day first, and contradicts "14/03/1980".
- **A birth date needs a four-digit year, a month in digits, and separators.** "3/14/80", "14 Mar
  1980" and "19800314" get a warning, and don't tell a father from his son.
- **A default birth date, such as 1970-01-01, counts in full,** since a birth date is never too
  common, and no warning names it. It merges the namesakes of a town, and on a million records it
  has given 966,292 doubts and taken 4.5 GB. List it among your placeholders.

### Finding and reviewing pairs
- **Namesakes with just a town are costly,** since every two are a doubt: 10,000 records, 200 to a
  name, give a million doubts and take 1.2 GB. Lower `max_namesakes` for such a list.
- **`max_namesakes` also limits part of a name:** the records that have one given or family name
  together with one birth date, or with the same digits in their addresses, 1st to 20th aside. Those
  get a `many_namesakes` warning too.
- **A doubtful pair may be missed if only its birth date is spelled alike.** Finding it would mean
  comparing everyone who was born on one day.
- **Copies that are in known-different pairs each count toward the limits.** If each of a customer's
  26 identical records is known to differ from someone else's, her e-mail address is too common, and
  no longer merges them.
- **A copy is only compared with its original,** which is the one whose id sorts first. If confirmed
  pairs keep copies out of their original's group, each is a doubt with the original, and they
  aren't merged with each other.
- **A "no" may come back as another pair.** It's about two records, and not two customers. If a
  father and son have several records that match each other's, each run may ask about the next pair.
  With five records each, that has taken 24 rounds.

### The import job
- **The import job misreads an `updated` whose year has two digits.** It takes "28-03-19" for the
  year 28, with no warning, so an old address can beat a new one. Write it as 2019-03-28.
- **The import job takes a broken link for an absent optional file.** If placeholders.tsv or
  confirmed.tsv is such a link, it runs without that file's entries, and doesn't say so.
