//! A month of evidence for a lander's flight software.

use std::time::{Duration, SystemTime, UNIX_EPOCH};
use stet_evidence::{
    Change, Criterion, Decision, Dossier, Exception, Outcome, Requirement, Review, Run, Test,
};

pub fn lander() -> Dossier {
    Dossier {
        release: "4.2".into(),
        as_of: december(31),
        components: names(&["guidance", "throttle", "radio", "heater", "camera"]),
        dependencies: vec![],
        requirements: vec![
            Requirement {
                reviewers: names(&["Okafor"]),
                ..Requirement::with_defaults("LAND".into())
            },
            child("LAND-1", "LAND", "hazard avoidance", &["terrain-sim", "full-descent"]),
            child("LAND-2", "LAND", "a soft touchdown", &["engine-bench", "full-descent"]),
            Requirement::with_defaults("SURF".into()),
            child("SURF-1", "SURF", "contact with the orbiter", &["relay-link"]),
            child("SURF-2", "SURF", "survival at night", &["cold-soak"]),
            child("SURF-3", "SURF", "a panorama", &["imaging"]),
        ],
        tests: vec![
            test("terrain-sim", &["guidance"]),
            test("engine-bench", &["throttle"]),
            test("full-descent", &["guidance", "throttle"]),
            test("relay-link", &["radio"]),
            test("cold-soak", &["heater"]),
            test("imaging", &["camera"]),
        ],
        changes: vec![
            change("CR-88", "radio", 2),
            change("CR-91", "guidance", 14),
            change("CR-95", "throttle", 18),
        ],
        runs: vec![
            run("terrain-sim", 5, Outcome::Passed),
            run("engine-bench", 6, Outcome::Passed),
            run("relay-link", 7, Outcome::Passed),
            run("cold-soak", 20, Outcome::Failed),
        ],
        reviews: vec![Review {
            requirement: "LAND".into(),
            reviewer: "Okafor".into(),
            signed_at: december(10),
            decision: Decision::Approved,
        }],
        exceptions: vec![
            exception("EX-3", "SURF-2", "4.1", &["Chair", "Safety"]),
            exception("EX-7", "SURF-2", "4.2", &["Chair"]),
            exception("EX-8", "SURF-3", "4.2", &["Chair", "Safety"]),
        ],
        exception_signers: names(&["Chair", "Safety"]),
        reserved_tests: vec![],
    }
}

/// The start of a day in December 2026, in UTC.
fn december(day: u64) -> SystemTime {
    UNIX_EPOCH + Duration::from_secs(1_796_083_200 + (day - 1) * 86_400)
}

fn names(names: &[&str]) -> Vec<String> {
    names.iter().map(|name| name.to_string()).collect()
}

fn child(id: &str, parent: &str, criterion: &str, tests: &[&str]) -> Requirement {
    Requirement {
        parent: Some(parent.into()),
        criteria: vec![Criterion { name: criterion.into(), tests: names(tests) }],
        ..Requirement::with_defaults(id.into())
    }
}

fn test(id: &str, components: &[&str]) -> Test {
    Test { id: id.into(), components: names(components) }
}

fn change(id: &str, component: &str, day: u64) -> Change {
    Change { id: id.into(), component: component.into(), made_at: december(day) }
}

fn run(test: &str, day: u64, outcome: Outcome) -> Run {
    Run { test: test.into(), started_at: december(day), outcome }
}

fn exception(id: &str, requirement: &str, release: &str, signed_by: &[&str]) -> Exception {
    Exception {
        id: id.into(),
        requirement: requirement.into(),
        release: release.into(),
        signed_by: names(signed_by),
    }
}
