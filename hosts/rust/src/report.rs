//! Prints an outcome for a person to read.

use std::io::{self, Write};
use stet_contacts::{Group, Match, Outcome, Reason};

pub fn write(mut out: impl Write, outcome: &Outcome) -> io::Result<()> {
    for group in &outcome.groups {
        write_group(&mut out, group)?;
    }

    for doubt in &outcome.doubts {
        let reason = match &doubt.reason {
            Reason::TooWeak => "the evidence is too weak".to_string(),
            Reason::Contradicted(pair) => format!("{} and {} disagree", pair.left, pair.right),
            Reason::KnownDifferent(pair) => {
                format!("{} and {} are known to be different", pair.left, pair.right)
            }
        };
        writeln!(out, "review {}\n  not merged, because {reason}", describe(&doubt.pair))?;
    }

    for warning in &outcome.warnings {
        let issue = format!("{:?} {:?}", warning.field, warning.issue).to_lowercase();
        writeln!(out, "warning {}: {issue}", warning.record)?;
    }

    out.flush()
}

fn write_group(out: &mut impl Write, group: &Group) -> io::Result<()> {
    writeln!(out, "group {}", group.members.join(" "))?;
    let contact = &group.contact;
    for (label, value) in [
        ("name", &contact.name),
        ("email", &contact.email),
        ("phone", &contact.phone),
        ("address", &contact.address),
        ("born", &contact.birth_date),
    ] {
        if let Some(value) = value {
            writeln!(out, "  {label:8}{:28} from {} ({})", value.text, value.record, value.source)?;
        }
    }

    for found in &group.matches {
        writeln!(out, "  match   {}", describe(found))?;
    }

    Ok(())
}

fn describe(found: &Match) -> String {
    let evidence: Vec<String> = found
        .evidence
        .iter()
        .map(|item| {
            format!("{:?} {:?} {:+}", item.field, item.agreement, item.points).to_lowercase()
        })
        .collect();
    let evidence = if evidence.is_empty() { "no evidence".into() } else { evidence.join(", ") };
    let mark = if found.is_confirmed { " is confirmed, and" } else { "" };
    format!("{} {}{mark} scores {}: {evidence}", found.left, found.right, found.score)
}
