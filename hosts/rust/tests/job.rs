//! Runs the import job itself.

use std::{fs, path::Path, process::Command, process::Output};

fn job(args: &[&str]) -> Output {
    Command::new(env!("CARGO_BIN_EXE_import-job")).args(args).output().unwrap()
}

/// Runs the job on the sample with some files replaced or added.
fn job_with_all(case: &str, files: &[(&str, &str)]) -> Output {
    let folder = Path::new(env!("CARGO_TARGET_TMPDIR")).join(case);
    fs::create_dir_all(&folder).unwrap();
    for name in ["records.tsv", "sources.tsv", "different.tsv"] {
        fs::copy(Path::new("sample").join(name), folder.join(name)).unwrap();
    }
    for (file, contents) in files {
        fs::write(folder.join(file), contents).unwrap();
    }
    job(&[folder.to_str().unwrap()])
}

fn job_with(case: &str, file: &str, contents: &str) -> Output {
    job_with_all(case, &[(file, contents)])
}

/// The same, for a file that it has to refuse. Returns its complaint.
fn refusal(case: &str, file: &str, contents: &str) -> String {
    let output = job_with(case, file, contents);
    assert_eq!((output.status.code(), output.stdout.len()), (Some(1), 0));
    String::from_utf8(output.stderr).unwrap()
}

#[test]
fn prints_the_sample_report() {
    let output = job(&["sample", "1"]);
    assert!(output.status.success());
    assert_eq!(String::from_utf8(output.stdout).unwrap(), include_str!("sample_report.txt"));
}

#[test]
fn passes_on_what_the_library_refuses() {
    assert_eq!(
        refusal("unknown_id", "different.tsv", "left\tright\nc1\tc9\n"),
        "import-job: a known-different pair names \"c9\", but no record has that id\n"
    );
}

#[test]
fn names_the_line_that_it_cannot_read() {
    let complaint = refusal("bad_rank", "sources.tsv", "name\trank\taddress_rank\ncrm\ttop\t1\n");
    assert!(complaint.ends_with("sources.tsv:2: \"top\" isn't a number\n"), "{complaint}");
}

#[test]
fn prints_its_usage_if_it_has_no_arguments() {
    let output = job(&[]);
    assert_eq!((output.status.code(), output.stdout.len()), (Some(2), 0));
    assert_eq!(output.stderr, b"usage: import-job FOLDER [CALLING_CODE]\n");
}

#[test]
fn refuses_columns_in_another_order() {
    let complaint = refusal("bad_header", "different.tsv", "right\tleft\nc3\tc4\n");
    let ending = "different.tsv:1: the columns have to be left, right\n";
    assert!(complaint.ends_with(ending), "{complaint}");
}

#[test]
fn refuses_an_extra_cell_and_counts_empty_lines() {
    let complaint = refusal("extra_cell", "different.tsv", "left\tright\n\nc3\tc4\ts4\n");
    assert!(complaint.ends_with("different.tsv:3: there are more than 2 cells\n"), "{complaint}");
}

#[test]
fn reads_crlf_line_ends() {
    let [records, sources, different] = ["records", "sources", "different"].map(|name| {
        fs::read_to_string(format!("sample/{name}.tsv")).unwrap().replace('\n', "\r\n")
    });
    let files =
        [("records.tsv", &*records), ("sources.tsv", &*sources), ("different.tsv", &*different)];
    let output = job_with_all("crlf", &files);
    assert!(output.status.success());
    assert_eq!(output, job(&["sample"]));
}

/// README.md gives this as a limit.
#[cfg(unix)]
#[test]
fn takes_a_broken_link_for_an_absent_optional_file() {
    let folder = Path::new(env!("CARGO_TARGET_TMPDIR")).join("broken_link");
    fs::create_dir_all(&folder).unwrap();
    for link in ["placeholders.tsv", "confirmed.tsv"].map(|name| folder.join(name)) {
        if !link.is_symlink() {
            std::os::unix::fs::symlink("nowhere", link).unwrap();
        }
    }
    assert_eq!(job_with_all("broken_link", &[]), job(&["sample"]));
}

/// README.md gives this as a limit.
#[test]
fn takes_the_first_number_of_an_updated_for_its_year() {
    let records = "id\tsource\tupdated\tname\temail\tphone\taddress\tbirth_date\n\
        c3\tcrm\t28-03-19\t\tr@x.com\t\t9 Oak Rd\t\n\
        c4\tcrm\t15-03-26\t\tr@x.com\t\t12 Elm St\t\n";
    let files = [("records.tsv", records), ("different.tsv", "left\tright\n")];
    let report = String::from_utf8(job_with_all("short_year", &files).stdout).unwrap();
    assert!(report.contains("9 Oak Rd") && !report.contains("warning"), "{report}");
}

#[test]
fn reads_placeholders_for_each_field_from_a_fourth_file() {
    for (entry, warning) in [
        ("name\tAnna Smith", "c2: name"),
        ("email\tanna@example.com", "c2: email"),
        ("phone\t2175550134", "c1: phone"),
        ("address\t9 Oak Road, Springfield", "c1: address"),
        ("birth_date\t03/14/1980", "c1: birthdate"),
    ] {
        let output = job_with("listed", "placeholders.tsv", &format!("field\ttext\n{entry}\n"));
        assert!(output.status.success());
        let report = String::from_utf8(output.stdout).unwrap();
        assert!(report.contains(&format!("warning {warning} placeholder\n")), "{report}");
    }
}

#[test]
fn a_blank_or_unreadable_placeholder_has_no_effect() {
    let output = job_with("no_effect", "placeholders.tsv", "field\ttext\nname\nemail\tanna\n");
    assert_eq!(output, job(&["sample"]));
}

#[test]
fn refuses_a_placeholder_for_an_unknown_field() {
    let complaint = refusal("bad_field", "placeholders.tsv", "field\ttext\nmail\tno@email.com\n");
    assert!(complaint.contains("placeholders.tsv:2: \"mail\" isn't name, email"), "{complaint}");
}

fn report_with_confirmed(case: &str, rows: &str) -> String {
    let output = job_with(case, "confirmed.tsv", &format!("left\tright\n{rows}"));
    assert!(output.status.success());
    String::from_utf8(output.stdout).unwrap()
}

#[test]
fn marks_a_confirmed_match_and_does_not_ask_about_it_again() {
    let report = report_with_confirmed("confirmed", "s3\tc2\n");
    let line = "  match   c2 s3 is confirmed, and scores 60: name partial +25, address same +35\n";
    assert!(report.contains("group c2 s3\n") && report.contains(line), "{report}");
    assert_eq!(report.matches("confirmed").count(), 1, "{report}");
    assert!(!report.contains("review c2 s3"), "{report}");
}

/// This is README.md's round of review.
#[test]
fn no_doubt_is_left_once_both_kinds_of_answer_are_passed_back() {
    let answers = [
        ("different.tsv", "left\tright\nc3\tc4\nc3\ts4\n"),
        ("confirmed.tsv", "left\tright\nc2\ts3\n"),
    ];
    let report = String::from_utf8(job_with_all("round", &answers).stdout).unwrap();
    let group = "group c2 s3
  name    Anna Smith                   from c2 (crm)
  email   anna@example.com             from c2 (crm)
  address 12 Elm St., Springfield      from s3 (shop)
  match   c2 s3 is confirmed, and scores 60: name partial +25, address same +35
";
    assert!(report.contains(group) && !report.contains("review"), "{report}");
}

#[test]
fn says_so_if_a_confirmed_match_has_no_evidence() {
    let header = "id\tsource\tupdated\tname\temail\tphone\taddress\tbirth_date";
    let records = format!("{header}\nc3\tcrm\nc4\tcrm\nc5\tcrm\n");
    let output = job_with_all(
        "no_evidence",
        &[("records.tsv", &records), ("confirmed.tsv", "left\tright\nc4\tc5\n")],
    );
    assert_eq!(
        String::from_utf8(output.stdout).unwrap(),
        "group c3\ngroup c4 c5\n  match   c4 c5 is confirmed, and scores 0: no evidence\n"
    );
}

#[test]
fn shows_the_records_that_were_overruled() {
    let report = report_with_confirmed("overruled", "c2\ts3\ns3\tc3\n");
    let warnings = "warning c2: name overruled\nwarning c3: name overruled\n";
    assert!(report.ends_with(warnings), "{report}");
}

#[test]
fn refuses_confirmed_pairs_that_cannot_be_right() {
    for (rows, complaint) in [
        ("c1\tc9", r#"a confirmed pair names "c9", but no record has that id"#),
        ("c1\tc1", r#"a confirmed pair names the record "c1" twice"#),
        (
            "c4\ts4\nc3\ts4",
            concat!(
                r#""c3" and "c4" are known to be different, "#,
                r#"but confirmed pairs connect them: "c3", "s4", "c4""#
            ),
        ),
    ] {
        assert_eq!(
            refusal("bad_confirmed", "confirmed.tsv", &format!("left\tright\n{rows}\n")),
            format!("import-job: {complaint}\n")
        );
    }
}

#[cfg(unix)]
#[test]
fn an_argument_need_not_be_utf8() {
    use std::{ffi::OsStr, os::unix::ffi::OsStrExt};

    let latin1 = OsStr::from_bytes(b"M\xfcller");
    for (args, complaint) in [
        ([latin1, OsStr::new("1")], "records.tsv: No such file"),
        ([OsStr::new("sample"), latin1], "isn't a calling code"),
    ] {
        let output = Command::new(env!("CARGO_BIN_EXE_import-job")).args(args).output().unwrap();
        assert_eq!(output.status.code(), Some(1));
        assert!(String::from_utf8(output.stderr).unwrap().contains(complaint));
    }
}
