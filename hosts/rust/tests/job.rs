//! Runs the import job itself.

use std::{fs, path::Path, process::Command, process::Output};

fn job(args: &[&str]) -> Output {
    Command::new(env!("CARGO_BIN_EXE_import-job")).args(args).output().unwrap()
}

/// Runs the job on the sample with one file replaced, and returns its complaint.
fn refusal(case: &str, file: &str, contents: &str) -> String {
    let folder = Path::new(env!("CARGO_TARGET_TMPDIR")).join(case);
    fs::create_dir_all(&folder).unwrap();
    for name in ["records.tsv", "sources.tsv", "different.tsv"] {
        fs::copy(Path::new("sample").join(name), folder.join(name)).unwrap();
    }
    fs::write(folder.join(file), contents).unwrap();

    let output = job(&[folder.to_str().unwrap()]);
    assert_eq!((output.status.code(), output.stdout.len()), (Some(1), 0));
    String::from_utf8(output.stderr).unwrap()
}

#[test]
fn prints_the_sample_report() {
    let output = job(&["sample", "1"]);
    assert!(output.status.success());
    assert_eq!(String::from_utf8(output.stdout).unwrap(), include_str!("sample_report.txt"));
}

#[test]
fn passes_on_what_the_library_refuses() {
    assert_eq!(
        refusal("unknown_id", "different.tsv", "left\tright\nc1\tc9\n"),
        "import-job: a known-different pair names \"c9\", but no record has that id\n"
    );
}

#[test]
fn names_the_line_that_it_cannot_read() {
    let complaint = refusal("bad_rank", "sources.tsv", "name\trank\taddress_rank\ncrm\ttop\t1\n");
    assert!(complaint.ends_with("sources.tsv:2: \"top\" isn't a number\n"), "{complaint}");
}

#[cfg(unix)]
#[test]
fn an_argument_need_not_be_utf8() {
    use std::{ffi::OsStr, os::unix::ffi::OsStrExt};

    let latin1 = OsStr::from_bytes(b"M\xfcller");
    for (args, complaint) in [
        ([latin1, OsStr::new("1")], "records.tsv: No such file"),
        ([OsStr::new("sample"), latin1], "isn't a calling code"),
    ] {
        let output = Command::new(env!("CARGO_BIN_EXE_import-job")).args(args).output().unwrap();
        assert_eq!(output.status.code(), Some(1));
        assert!(String::from_utf8(output.stderr).unwrap().contains(complaint));
    }
}
