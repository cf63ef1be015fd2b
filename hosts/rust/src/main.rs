//! A small import job. It reads a folder of tab-separated files, and prints what it would merge.
//! A real job would go on to change its database, which the library never touches.

mod read;
mod report;

use std::{error::Error, ffi::OsString, io, path::Path, process::ExitCode};
use stet_contacts::{merge, Options};

fn run(folder: &Path, calling_code: Option<&OsString>) -> Result<(), Box<dyn Error>> {
    let calling_code = calling_code
        .map(|code| code.to_string_lossy())
        .map(|code| code.parse().map_err(|_| format!("{code:?} isn't a calling code")))
        .transpose()?;

    let records = read::records(&folder.join("records.tsv"))?;
    let sources = read::sources(&folder.join("sources.tsv"))?;
    let known_different = read::pairs(&folder.join("different.tsv"))?;
    let placeholders = read::optional(&folder.join("placeholders.tsv"), read::placeholders)?;
    let confirmed = read::optional(&folder.join("confirmed.tsv"), read::pairs)?;
    let options = Options { calling_code, placeholders, confirmed, ..Options::default() };
    let outcome = merge(&records, &sources, &known_different, &options)?;
    Ok(report::write(io::BufWriter::new(io::stdout().lock()), &outcome)?)
}

fn main() -> ExitCode {
    let args: Vec<OsString> = std::env::args_os().skip(1).collect();
    if !(1..=2).contains(&args.len()) {
        eprintln!("usage: import-job FOLDER [CALLING_CODE]");
        return ExitCode::from(2);
    }

    match run(Path::new(&args[0]), args.get(1)) {
        Ok(()) => ExitCode::SUCCESS,
        Err(error) => {
            eprintln!("import-job: {error}");
            ExitCode::FAILURE
        }
    }
}
