//! Calls the library as an import job would.

use stet_contacts::{
    merge, stet, Agreement, Field, Options, Pair, Problem, Record, Source, TimeDate,
};

fn record(id: &str, name: &str, email: &str) -> Record {
    Record {
        name: name.into(),
        email: email.into(),
        ..Record::with_defaults(id.into(), "crm".into())
    }
}

fn crm() -> [Source; 1] {
    [Source::with_defaults("crm".into(), 1)]
}

#[test]
fn a_merge_comes_with_its_sources_and_evidence() {
    let records = [record("a", "José Núñez", "jn@example.com"), record("b", "", "JN@example.com")];
    let outcome = merge(&records, &crm(), &[], &Options::default()).unwrap();

    let [group] = &outcome.groups[..] else { panic!("{outcome:?}") };
    let name = group.contact.name.as_ref().unwrap();
    assert_eq!((&*name.text, &*name.record, &*name.source), ("José Núñez", "a", "crm"));
    let [evidence] = &group.matches[0].evidence[..] else { panic!("{group:?}") };
    assert_eq!((evidence.field, evidence.agreement), (Field::Email, Agreement::Same));
}

#[test]
fn identical_records_stay_apart_if_they_are_known_to_be_different() {
    let records = ["a", "b"].map(|id| record(id, "Ann Lee", "lee@example.com"));
    let pair = Pair { left: "b".into(), right: "a".into() };
    let outcome = merge(&records, &crm(), &[pair], &Options::default()).unwrap();
    assert_eq!(outcome.groups.len(), 2);
}

#[test]
fn bad_input_is_a_typed_failure() {
    let error = merge(&[record("a", "", "")], &[], &[], &Options::default()).unwrap_err();
    assert!(matches!(&error, stet::Error::Failed(Problem::UnknownSource(name)) if name == "crm"));
}

#[test]
fn conflicting_answers_come_with_their_pair_and_chain() {
    let records = ["a", "b", "c"].map(|id| record(id, "", ""));
    let pair = |left: &str, right: &str| Pair { left: left.into(), right: right.into() };
    let options = Options { confirmed: vec![pair("c", "b"), pair("a", "b")], ..Options::default() };
    let error = merge(&records, &crm(), &[pair("a", "c")], &options).unwrap_err();

    let stet::Error::Failed(Problem::ConflictingAnswers(conflict)) = error else {
        panic!("{error}")
    };
    assert_eq!(conflict.pair, pair("a", "c"));
    assert_eq!(conflict.chain, ["a", "b", "c"]);
}

#[test]
fn a_value_outside_its_range_is_rejected() {
    let updated = Some(TimeDate { year: 2026, month: 2, day: 30 });
    let records = [Record { updated, ..record("a", "", "") }];
    let error = merge(&records, &crm(), &[], &Options::default()).unwrap_err();
    assert!(matches!(error, stet::Error::Call(_)), "{error}");
}
