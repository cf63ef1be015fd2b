//! Runs the import job itself.

use std::{fs, path::Path, process::Command, process::Output};

fn job(args: &[&str]) -> Output {
    Command::new(env!("CARGO_BIN_EXE_import-job")).args(args).output().unwrap()
}

/// Runs the job on the sample with one file replaced or added.
fn job_with(case: &str, file: &str, contents: &str) -> Output {
    let folder = Path::new(env!("CARGO_TARGET_TMPDIR")).join(case);
    fs::create_dir_all(&folder).unwrap();
    for name in ["records.tsv", "sources.tsv", "different.tsv"] {
        fs::copy(Path::new("sample").join(name), folder.join(name)).unwrap();
    }
    fs::write(folder.join(file), contents).unwrap();
    job(&[folder.to_str().unwrap()])
}

/// The same, for a file that it has to refuse. Returns its complaint.
fn refusal(case: &str, file: &str, contents: &str) -> String {
    let output = job_with(case, file, contents);
    assert_eq!((output.status.code(), output.stdout.len()), (Some(1), 0));
    String::from_utf8(output.stderr).unwrap()
}

#[test]
fn prints_the_sample_report() {
    let output = job(&["sample", "1"]);
    assert!(output.status.success());
    assert_eq!(String::from_utf8(output.stdout).unwrap(), include_str!("sample_report.txt"));
}

#[test]
fn passes_on_what_the_library_refuses() {
    assert_eq!(
        refusal("unknown_id", "different.tsv", "left\tright\nc1\tc9\n"),
        "import-job: a known-different pair names \"c9\", but no record has that id\n"
    );
}

#[test]
fn names_the_line_that_it_cannot_read() {
    let complaint = refusal("bad_rank", "sources.tsv", "name\trank\taddress_rank\ncrm\ttop\t1\n");
    assert!(complaint.ends_with("sources.tsv:2: \"top\" isn't a number\n"), "{complaint}");
}

#[test]
fn reads_placeholders_for_each_field_from_a_fourth_file() {
    for (entry, warning) in [
        ("name\tAnna Smith", "c2: name"),
        ("email\tanna@example.com", "c2: email"),
        ("phone\t2175550134", "c1: phone"),
        ("address\t9 Oak Road, Springfield", "c1: address"),
        ("birth_date\t03/14/1980", "c1: birthdate"),
    ] {
        let output = job_with("listed", "placeholders.tsv", &format!("field\ttext\n{entry}\n"));
        assert!(output.status.success());
        let report = String::from_utf8(output.stdout).unwrap();
        assert!(report.contains(&format!("warning {warning} placeholder\n")), "{report}");
    }
}

#[test]
fn a_blank_or_unreadable_placeholder_has_no_effect() {
    let output = job_with("no_effect", "placeholders.tsv", "field\ttext\nname\nemail\tanna\n");
    assert_eq!(output, job(&["sample"]));
}

#[test]
fn refuses_a_placeholder_for_an_unknown_field() {
    let complaint = refusal("bad_field", "placeholders.tsv", "field\ttext\nmail\tno@email.com\n");
    assert!(complaint.contains("placeholders.tsv:2: \"mail\" isn't name, email"), "{complaint}");
}

#[cfg(unix)]
#[test]
fn an_argument_need_not_be_utf8() {
    use std::{ffi::OsStr, os::unix::ffi::OsStrExt};

    let latin1 = OsStr::from_bytes(b"M\xfcller");
    for (args, complaint) in [
        ([latin1, OsStr::new("1")], "records.tsv: No such file"),
        ([OsStr::new("sample"), latin1], "isn't a calling code"),
    ] {
        let output = Command::new(env!("CARGO_BIN_EXE_import-job")).args(args).output().unwrap();
        assert_eq!(output.status.code(), Some(1));
        assert!(String::from_utf8(output.stderr).unwrap().contains(complaint));
    }
}
