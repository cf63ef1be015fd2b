//! Reads the job's tab-separated files into the library's types.

use std::{collections::BTreeMap, fs, path::Path};
use stet_contacts::{Field, Pair, Placeholder, Record, Source, TimeDate};

pub fn records(path: &Path) -> Result<Vec<Record>, String> {
    let header = ["id", "source", "updated", "name", "email", "phone", "address", "birth_date"];
    rows(path, header, |[id, source, updated, name, email, phone, address, birth_date]| {
        let updated = if updated.is_empty() { None } else { Some(date(&updated)?) };
        Ok(Record { id, source, updated, name, email, phone, address, birth_date })
    })
}

pub fn sources(path: &Path) -> Result<Vec<Source>, String> {
    rows(path, ["name", "rank", "address_rank"], |[name, rank, address_rank]| {
        let field_ranks = BTreeMap::from([(Field::Address, number(&address_rank)?)]);
        Ok(Source { name, rank: number(&rank)?, field_ranks })
    })
}

pub fn pairs(path: &Path) -> Result<Vec<Pair>, String> {
    rows(path, ["left", "right"], |[left, right]| Ok(Pair { left, right }))
}

pub fn placeholders(path: &Path) -> Result<Vec<Placeholder>, String> {
    rows(path, ["field", "text"], |[name, text]| Ok(Placeholder { field: field(&name)?, text }))
}

/// Reads a file that needn't be there.
pub fn optional<T>(
    path: &Path,
    read: impl Fn(&Path) -> Result<Vec<T>, String>,
) -> Result<Vec<T>, String> {
    if let Ok(false) = path.try_exists() {
        return Ok(Vec::new());
    }

    read(path)
}

/// Checks a file's header, and converts each row below it. Empty cells at a row's end may be left out.
fn rows<T, const N: usize>(
    path: &Path,
    header: [&str; N],
    convert: impl Fn([String; N]) -> Result<T, String>,
) -> Result<Vec<T>, String> {
    let file = path.display();
    let text = fs::read_to_string(path).map_err(|error| format!("{file}: {error}"))?;
    let mut lines = text.lines();
    if lines.next() != Some(&header.join("\t")) {
        return Err(format!("{file}:1: the columns have to be {}", header.join(", ")));
    }

    let row = |line: &str| {
        let mut cells = line.split('\t');
        let row = std::array::from_fn(|_| cells.next().unwrap_or("").to_string());
        match cells.next() {
            None => convert(row),
            Some(_) => Err(format!("there are more than {N} cells")),
        }
    };
    (2..)
        .zip(lines)
        .filter(|(_, line)| !line.is_empty())
        .map(|(number, line)| row(line).map_err(|why| format!("{file}:{number}: {why}")))
        .collect()
}

fn field(name: &str) -> Result<Field, String> {
    match name {
        "name" => Ok(Field::Name),
        "email" => Ok(Field::Email),
        "phone" => Ok(Field::Phone),
        "address" => Ok(Field::Address),
        "birth_date" => Ok(Field::BirthDate),
        _ => Err(format!("{name:?} isn't name, email, phone, address or birth_date")),
    }
}

fn number(text: &str) -> Result<i64, String> {
    text.parse().map_err(|_| format!("{text:?} isn't a number"))
}

/// The library checks that the day exists.
fn date(text: &str) -> Result<TimeDate, String> {
    match text.split('-').collect::<Vec<_>>()[..] {
        [year, month, day] => {
            Ok(TimeDate { year: number(year)?, month: number(month)?, day: number(day)? })
        }
        _ => Err(format!("{text:?} isn't a date like 2026-03-14")),
    }
}
