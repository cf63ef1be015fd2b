# Duplicate Contact Merger

A library for Rust that groups duplicate customer records, and builds one combined record for each
group. Every field names the record it came from, every match comes with its evidence, and doubtful
pairs are returned for review. It only computes: changing the database is up to you.

## Using it
Build the crate, and add `stet_contacts = { path = "dist/rust" }` to your dependencies:

    stet release contacts.stet --lib rust -o dist/rust

```rust
use stet_contacts::{merge, Options, Pair, Record, Source};

fn record(id: &str, source: &str, name: &str, address: &str) -> Record {
    let blank = Record::with_defaults(id.into(), source.into());
    Record { name: name.into(), address: address.into(), ..blank }
}

fn main() -> Result<(), Box<dyn std::error::Error>> {
    let records = [
        record("c1", "crm", "Robert Smith", "12 Elm Street"),
        record("s1", "shop", "Smith, Bob", "12 Elm St."),
        record("s2", "shop", "Anna Smith", "12 Elm St"),
        record("s3", "shop", "A. Smith", "12 Elm St"),
    ];
    // The lowest rank is the most trusted.
    let sources = [Source::with_defaults("crm".into(), 1), Source::with_defaults("shop".into(), 2)];
    let known_different = [Pair { left: "c1".into(), right: "s2".into() }];
    let options = Options { calling_code: Some(1), ..Options::default() };

    let outcome = merge(&records, &sources, &known_different, &options)?;
    for group in &outcome.groups {
        if let Some(name) = &group.contact.name {
            // The first is: ["c1", "s1"]: Robert Smith, from c1
            println!("{:?}: {}, from {}", group.members, name.text, name.record);
        }
    }
    for doubt in &outcome.doubts {
        println!("review {} and {}: {:?}", doubt.pair.left, doubt.pair.right, doubt.reason);
    }
    for warning in &outcome.warnings {
        println!("{}'s {:?} is {:?}", warning.record, warning.field, warning.issue);
    }
    Ok(())
}
```

A record has a name, an e-mail address, a phone, a postal address and a birth date, any of which may
be empty. `cargo doc` describes each type.

hosts/rust/ is a small import job, which reads three tab-separated files and prints a report. Once
the crate is built, this runs it on its sample, with 1 as the phones' country:

    cargo run --manifest-path hosts/rust/Cargo.toml -- hosts/rust/sample 1

## How it decides
Each field that both records have is normalized, compared and given points:

| Field | Same | Nickname | Typo | Partial | Lookalike | Different |
|-|-:|-:|-:|-:|-:|-:|
| Name | 50 | 45 | 40 | 25 | 25 | -25 |
| E-mail | 80 | | 10 | 0 | | 0 |
| Phone | 35 | | | 0 | | 0 |
| Address | 35 | | 30 | 10 | | 0 |
| Birth date | 20 | | 0 | | | -20 |

- **A pair is merged** at 75 points, if it has the same e-mail address or a full name in common (up
  to a nickname or a typo), and nothing contradicts it. A different birth date does, and so does a
  different or lookalike name, such as Mario and Maria, or Jr and Sr.
- **Groups form** from the strongest match down. A match is held back if any two records in the
  joined group would be known to be different, or would contradict each other. So is a match in
  which a couple's record would tie together two people who may be its partners.
- **A pair is doubtful** if it has 55 points and its records end up in separate groups.
- **The best value** is a complete, readable one, from the most trusted source, and then the newest.
  A source can have its own rank for a field.
- **A value is too common** if more than `max_sharing` records (25) have it, as with a switchboard.
  It then only counts as partial. If more than `max_namesakes` (200) have one name, that alone no
  longer gets them compared. Both are reported in `warnings`, along with placeholders such as "n/a"
  and values that can't be read.

A million made-up records take 15 to 20 seconds and 2.5 GB, including the caller's copy.

## Limits of reading names and addresses
The rules, which NOTES.md lists, are simple ones. Nicknames, titles and street abbreviations are
English.
- **A town with its postcode isn't a home,** but only British, Canadian and five-digit postcodes are
  recognized, as words of their own, and a five-digit one not at the start. So "Sydney NSW 2000",
  "Leeds LS1", "Dayton OH45402" and "10115 Berlin" pass for homes, and namesakes there are merged.
  The other way round, a five-digit house number is taken for the postcode in "Elm Road 12345". A
  house with a name and no number is partial, like a town.
- **A stand-in name is no evidence,** but only if it's made of listed words. "Name Unknown" and "Pet
  Owner" pass for full names, and a real person called just "Guest" for a placeholder.
- **MD, PhD, Esq, DDS, CPA and RN are ignored** after a name, but others, such as MBA, are read as
  part of it. Initials that spell one of the six are lost after two other words, as in "van Berg,
  M.D."
- **A couple is partial against each partner that it names.** "Mr & Mrs Robert Smith" doesn't name
  Mary Smith, so they're different. So are "Robert & Mary Smith" and "Mary & Robert Smith". A comma
  within one partner's name, as in "Robert Smith, Jr. & Mary Smith", is misread. Partners who share
  an e-mail address are still merged by that, unless their names or birth dates contradict.
- **"P.O. Box", "P O Box", "Post Office Box" and "PO Box" are the same,** but "POB" and a plain
  "Box" aren't.

## What's proved
These hold of `merge`, for every call that returns:
- Every input record is in exactly one group, once, and groups hold nothing else.
- No group holds both records of a known-different pair.
- Every merged value is the exact text of that field in a record of its group, with that record's id
  and source. A field is only empty if it's blank in all of them. What counts as blank (nothing but
  spaces) is only tested.
- A group's matches connect all of its records, and each match has evidence of a matching name or
  the same e-mail address. So an address alone merges nothing. Comparing two records to get that
  evidence, and telling a name from a stand-in, are only tested.
- Input is refused exactly when an id or a source is listed twice, a record's source has no rank, or
  a known-different pair doesn't name two of the records.

The compiler also checks that `merge` reaches no file, network or clock. Ranges, such as a real date
in `updated`, are checked on every call.

## What's only tested
Normalizing and comparing fields, that duplicates are found and merged at all, which value is best,
that contradicting records stay apart, the doubts and warnings, and that the input's order doesn't
matter. So is that a stand-in name with an address, or a name with a town and a postcode, merges
nobody, and that a couple's record doesn't join its partners. The search is tested against comparing
every pair, and the Rust job on its sample and its bad inputs. The points were set by hand, and
haven't been tuned on real customer data. Indexes and arithmetic are checked as it runs, and a
failed check would come back to Rust as an error.
