//! Merges large lists whose right answer is known. Set CUSTOMERS to try another size.

use std::{sync::mpsc, thread, time::Duration, time::Instant};
use stet_contacts::{merge, Issue, Options, Outcome, Pair, Record, Source};

const GIVEN: [(&str, &str); 8] = [
    ("Robert", "Bob"),
    ("William", "Bill"),
    ("Elizabeth", "Liz"),
    ("Margaret", "Peggy"),
    ("James", "Jim"),
    ("Susan", "Sue"),
    ("Thomas", "Tom"),
    ("Rebecca", "Becky"),
];

fn customer_count() -> usize {
    std::env::var("CUSTOMERS").map_or(50_000, |count| count.parse().unwrap())
}

/// One of 10,000 made-up words.
fn word(number: usize) -> String {
    let syllables = ["bar", "den", "fil", "gor", "hul", "kas", "lem", "mit", "nov", "pur"];
    [1, 10, 100, 1000].map(|place| syllables[number / place % 10]).concat()
}

/// Customers live in pairs, who share a family name, an address and a phone.
fn customer(number: usize) -> Record {
    let home = number / 2;
    Record {
        name: format!("{} {}", GIVEN[number % 8].0, word(home / 4)),
        email: format!("customer{number}@example.com"),
        phone: format!("{}", 2_010_000_000 + home),
        address: format!("{} {} Street", home + 1, word(home * 7)),
        birth_date: format!("{}-{}-{}", 1930 + number % 71, 1 + number % 11, 1 + number % 27),
        ..Record::with_defaults(format!("{number}/crm"), "crm".into())
    }
}

/// The same customer under a nickname, an old address or a typing error.
fn duplicate(number: usize) -> Record {
    let original = customer(number);
    let (given, family) = original.name.split_once(' ').unwrap();
    let mut record = Record::with_defaults(format!("{number}/shop"), "shop".into());
    match number % 3 {
        0 => {
            record.name = format!("{family}, {}", GIVEN[number % 8].1);
            record.address = original.address.replace("Street", "St.");
        }
        1 => {
            record.name = original.name.to_uppercase();
            record.email = original.email;
            record.address = format!("{} Old Rd", number + 1);
        }
        _ => {
            record.name = format!("{given} {}{}", &family[..4], &family[5..]);
            record.phone = format!("+1 {}", original.phone);
        }
    }
    record
}

fn timed_merge(records: &[Record]) -> Outcome {
    timed_merge_with(records, Vec::new())
}

fn timed_merge_with(records: &[Record], confirmed: Vec<Pair>) -> Outcome {
    let sources = [Source::with_defaults("crm".into(), 1), Source::with_defaults("shop".into(), 2)];
    let options = Options { calling_code: Some(1), confirmed, ..Options::default() };
    let start = Instant::now();
    let outcome = merge(records, &sources, &[], &options).unwrap();
    let (count, pairs) = (records.len(), options.confirmed.len());
    println!("merged {count} records with {pairs} confirmed pairs in {:.1?}", start.elapsed());
    outcome
}

#[test]
fn every_customer_of_two_lists_becomes_one_group() {
    let count = customer_count();
    let records: Vec<Record> = (0..count).map(customer).chain((0..count).map(duplicate)).collect();
    let outcome = timed_merge(&records);

    assert_eq!(outcome.groups.len(), count);
    for (number, group) in outcome.groups.iter().enumerate() {
        assert_eq!(group.members, [format!("{number}/crm"), format!("{number}/shop")]);
    }
}

#[test]
fn a_list_that_abbreviates_its_addresses_matches_one_that_writes_them_out() {
    let places = [
        ["5th Pkwy NW, Dayton, OH 45402", "Fifth Parkway Northwest, Dayton, Ohio 45402"],
        ["Elm Ct, Hartford, CT 06103", "Elm Court, Hartford, Connecticut 06103"],
        ["Oak Trl, Ona, WV 25545-1234", "Oak Trail, Ona, West Virginia 25545-1234"],
    ];
    let in_list = |list: usize| {
        move |number: usize| Record {
            name: customer(number).name,
            address: format!("{} {}", number / 2 + 1, places[number / 2 % 3][list]),
            phone: format!("{}", 2_010_000_000 + 2 * number + list), // So that they aren't copies.
            ..Record::with_defaults(format!("{number}/{list}"), "crm".into())
        }
    };
    let count = customer_count();
    let records: Vec<Record> = (0..2).flat_map(|list| (0..count).map(in_list(list))).collect();
    let outcome = timed_merge(&records);

    assert_eq!(outcome.groups.len(), count);
    for (number, group) in outcome.groups.iter().enumerate() {
        assert_eq!(group.members, [format!("{number}/0"), format!("{number}/1")]);
    }
}

/// Some housemates are confirmed as one customer, by a chain through their four records.
#[test]
fn confirmed_pairs_in_small_groups_join_just_their_own_records() {
    let count = customer_count();
    let records: Vec<Record> = (0..count).map(customer).chain((0..count).map(duplicate)).collect();
    let homes = count.div_ceil(15);
    let confirmed = (0..homes).map(|home| home * 14).flat_map(|one| {
        let chain = [one + count, one, one + 1, one + 1 + count].map(|at| &records[at]);
        [0, 1, 2].map(|at| pair(chain[at], chain[at + 1]))
    });
    let outcome = timed_merge_with(&records, confirmed.collect());

    assert_eq!(outcome.groups.len(), count - homes);
    let matches = outcome.groups.iter().flat_map(|group| &group.matches);
    assert_eq!(matches.filter(|found| found.is_confirmed).count(), 3 * homes);
    let overruled = outcome.warnings.iter().filter(|warning| warning.issue == Issue::Overruled);
    assert_eq!(overruled.count(), 4 * homes);
}

fn pair(left: &Record, right: &Record) -> Pair {
    Pair { left: left.id.clone(), right: right.id.clone() }
}

/// Confirms each record with the next, and returns how many warnings that gives.
fn warnings_in_a_chain_of(records: &[Record]) -> usize {
    let chain = records.windows(2).map(|two| pair(&two[0], &two[1])).collect();
    let outcome = timed_merge_with(records, chain);
    assert_eq!(outcome.groups.len(), 1);
    outcome.warnings.len()
}

#[test]
fn any_number_of_copies_can_be_confirmed_in_one_chain() {
    let copy = |number| Record { id: format!("{number}"), ..customer(0) };
    assert_eq!(warnings_in_a_chain_of(&(0..customer_count()).map(copy).collect::<Vec<_>>()), 0);
}

/// A file with one column out of step would do this.
#[test]
fn a_chain_of_strangers_gets_each_of_them_two_warnings() {
    let records: Vec<Record> = (0..customer_count() / 5).map(customer).collect();
    assert_eq!(warnings_in_a_chain_of(&records), 2 * records.len());
}

#[test]
fn a_stand_in_that_every_record_shares_merges_nobody() {
    let stand_in = |number| Record {
        name: "Walk In".into(),
        email: "till@example.com".into(),
        address: "1 Market Square".into(),
        phone: format!("{}", 2_010_000_000 + number),
        ..Record::with_defaults(format!("{number}"), "shop".into())
    };
    let records: Vec<Record> = (0..customer_count()).map(stand_in).collect();
    assert_eq!(timed_merge(&records).groups.len(), records.len());
}

#[test]
fn any_number_of_copies_become_one_group() {
    let copy = |number| Record { id: format!("{number}"), ..customer(0) };
    let records: Vec<Record> = (0..customer_count()).map(copy).collect();
    assert_eq!(timed_merge(&records).groups.len(), 1);
}

fn merges_with_its_copy_in_time(record: Record) -> bool {
    become_one_group_in_time([Record { id: "copy".into(), ..record.clone() }, record])
}

/// The limit is far above linear time, and far below quadratic.
fn become_one_group_in_time(records: [Record; 2]) -> bool {
    let (sender, receiver) = mpsc::channel();
    thread::spawn(move || sender.send(timed_merge(&records).groups.len()));
    receiver.recv_timeout(Duration::from_secs(30)) == Ok(1)
}

fn long_text() -> String {
    (0..40_000).map(|number| format!("{}{} ", word(number), word(number / 10_000))).collect()
}

#[test]
fn a_long_text_in_a_name_does_not_stall_the_job() {
    assert!(merges_with_its_copy_in_time(Record { name: long_text(), ..customer(0) }));
}

#[test]
fn no_word_that_is_read_specially_stalls_the_job_when_it_is_repeated() {
    let in_names = ["Mr ", "Mr & ", "Al Mr ", "Al Mr & ", "Al & ", "Al/", "Jr ", "M.D. ", "Al, "];
    for piece in in_names.into_iter().chain(["n/a ", "P O Box #", "LS1 4AB "]) {
        let text = format!("{} Ann Lee", piece.repeat(300_000));
        let record = Record {
            name: text.clone(),
            phone: text.clone(),
            address: text.clone(),
            birth_date: text,
            ..customer(0)
        };
        assert!(merges_with_its_copy_in_time(record), "{piece:?} takes too long");
    }
}

#[test]
fn a_long_address_is_compared_in_both_spellings_in_time() {
    let record = |id: &str, piece: &str, town: &str| Record {
        id: id.into(),
        address: format!("12 {} {town}", piece.repeat(100_000)),
        ..customer(0)
    };
    let records = [
        record("a", "Fifth Trl, West Virginia 25301 ", "Charleston"),
        record("b", "5th Trail, WV 25301 ", "Huntington"),
    ];
    assert!(become_one_group_in_time(records));
}
