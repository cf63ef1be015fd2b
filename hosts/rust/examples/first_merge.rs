use stet_contacts::{merge, Options, Pair, Record, Source};

fn record(id: &str, source: &str, name: &str, address: &str) -> Record {
    let blank = Record::with_defaults(id.into(), source.into());
    Record { name: name.into(), address: address.into(), ..blank }
}

fn main() -> Result<(), Box<dyn std::error::Error>> {
    let records = [
        record("c1", "crm", "Robert Smith", "12 Elm Street"),
        record("s1", "shop", "Smith, Bob", "12 Elm St."),
        record("s2", "shop", "Anna Smith", "12 Elm St"),
        record("s3", "shop", "A. Smith", "12 Elm St"),
        record("s4", "shop", "Raj Patel", "n/a"),
    ];
    // The lowest rank is the most trusted.
    let sources = [Source::with_defaults("crm".into(), 1), Source::with_defaults("shop".into(), 2)];
    let known_different = [Pair { left: "c1".into(), right: "s2".into() }];
    let options = Options { calling_code: Some(1), ..Options::default() };

    let outcome = merge(&records, &sources, &known_different, &options)?;
    for group in &outcome.groups {
        if let Some(name) = &group.contact.name {
            println!("{:?}: {}, from {}", group.members, name.text, name.record);
        }
    }
    for doubt in &outcome.doubts {
        println!("review {} and {}: {:?}", doubt.pair.left, doubt.pair.right, doubt.reason);
    }
    for warning in &outcome.warnings {
        println!("warning for {}'s {:?}: {:?}", warning.record, warning.field, warning.issue);
    }
    Ok(())
}
