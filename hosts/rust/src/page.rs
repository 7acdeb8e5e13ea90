//! Lays a report out as text.

use std::io::{Result, Write};
use std::iter;
use stet_evidence::{
    Finding, IndirectChange, Purpose, Report, Signature, Status, TestFinding, TestState, Verdict,
};

pub fn write(out: &mut impl Write, release: &str, report: &Report) -> Result<()> {
    let verdict = match report.verdict {
        Verdict::Ready => "READY",
        Verdict::Held => "HELD",
    };
    let counts = &report.counts;
    writeln!(out, "Release {}: {verdict}", escaped(release))?;
    writeln!(
        out,
        "{} met, {} excused, {} failed, {} lacking evidence",
        counts.met, counts.excused, counts.failed, counts.lacking_evidence
    )?;

    let obstacles = report.obstacles.iter().map(|it| format!("{}: {}", it.requirement, it.gap));
    let reruns =
        report.reruns.iter().map(|it| format!("{}, for {}", it.test, it.requirements.join(", ")));
    section(
        out,
        "Failed tests that no requirement names",
        report.unnamed_failures.iter().cloned(),
    )?;
    section(
        out,
        "Changes that no requirement covers",
        report.uncovered_changes.iter().map(|it| format!("{}: {}", it.component, it.change)),
    )?;
    section(out, "Requirements", report.findings.iter().flat_map(finding_lines))?;
    section(out, "Stale tests", report.tests.iter().filter_map(stale_line))?;
    section(
        out,
        "Changes that came through dependencies",
        report.indirect_changes.iter().map(indirect_change_line),
    )?;
    section(out, "Obstacles", obstacles)?;
    section(out, "Reruns", reruns)?;
    section(out, "Signatures", report.signatures.iter().map(signature_line))
}

/// Writes nothing if there are no lines.
fn section(out: &mut impl Write, title: &str, lines: impl Iterator<Item = String>) -> Result<()> {
    let mut lines = lines.peekable();
    if lines.peek().is_some() {
        writeln!(out, "\n{title}")?;
    }
    lines.try_for_each(|line| writeln!(out, "  {}", escaped(&line)))
}

/// Replaces each control character and line or paragraph separator with its code, as in `\u{a}`,
/// so that no name can add a line to the page.
fn escaped(text: &str) -> String {
    let mut shown = String::with_capacity(text.len());
    for character in text.chars() {
        if character.is_control() || matches!(character, '\u{2028}' | '\u{2029}') {
            shown.extend(character.escape_unicode());
        } else {
            shown.push(character);
        }
    }
    shown
}

/// An excused requirement's gaps aren't among the obstacles, so they go under its own line.
fn finding_lines(finding: &Finding) -> impl Iterator<Item = String> + '_ {
    let excused = match finding.status {
        Status::Excused(_) => &finding.gaps[..],
        _ => &[],
    };
    iter::once(status_line(finding)).chain(excused.iter().map(|gap| format!("  {gap}")))
}

fn status_line(finding: &Finding) -> String {
    let status = match &finding.status {
        Status::Met if finding.relies_on_exception => "met, with an exception below it",
        Status::Met => "met",
        Status::Excused(exception) => &format!("excused by {exception}"),
        Status::Failed => "failed",
        Status::LackingEvidence => "lacking evidence",
    };
    format!("{}: {status}", finding.requirement)
}

fn stale_line(finding: &TestFinding) -> Option<String> {
    let TestState::Stale { changes, .. } = &finding.state else { return None };
    Some(format!("{}, since {}", finding.test, changes.join(", ")))
}

fn indirect_change_line(entry: &IndirectChange) -> String {
    let IndirectChange { component, change, changed, next_step } = entry;
    if next_step == changed {
        format!("{component}: {change} to {changed}")
    } else {
        format!("{component}: {change} to {changed}, through {next_step}")
    }
}

fn signature_line(Signature { signer, requirement, purpose }: &Signature) -> String {
    match purpose {
        Purpose::Review => format!("{signer}: review of {requirement}"),
        Purpose::Exception(id) => format!("{signer}: exception {id} for {requirement}"),
    }
}
