//! Short ways to write a dossier's records in tests.

// Each test file is a crate of its own, and none of them uses all of these.
#![allow(dead_code)]

use std::time::{Duration, SystemTime, UNIX_EPOCH};
use stet_evidence::*;

pub const RELEASE: &str = "2.0";

/// This many seconds after the start of 1970.
pub fn at(second: usize) -> SystemTime {
    UNIX_EPOCH + Duration::from_secs(second as u64)
}

pub fn names(names: &[&str]) -> Vec<String> {
    names.iter().map(|name| name.to_string()).collect()
}

/// A requirement with one criterion, which any of these tests can show.
pub fn requirement(id: &str, tests: &[&str]) -> Requirement {
    Requirement { criteria: vec![any_of(tests)], ..Requirement::with_defaults(id.into()) }
}

/// A criterion that's called "thrust".
pub fn any_of(tests: &[&str]) -> Criterion {
    Criterion { name: "thrust".into(), tests: names(tests) }
}

pub fn test(id: &str, component: &str) -> Test {
    Test { id: id.into(), components: names(&[component]) }
}

pub fn dependency(user: &str, used: &str) -> Dependency {
    Dependency { user: user.into(), used: used.into() }
}

pub fn change(id: &str, component: &str, made_at: SystemTime) -> Change {
    Change { id: id.into(), component: component.into(), made_at }
}

pub fn run(test: &str, started_at: SystemTime, outcome: Outcome) -> Run {
    Run { test: test.into(), started_at, outcome }
}

pub fn review(id: &str, reviewer: &str, signed_at: SystemTime, decision: Decision) -> Review {
    Review { requirement: id.into(), reviewer: reviewer.into(), signed_at, decision }
}

/// An exception for `RELEASE`.
pub fn exception(id: &str, requirement: &str, signed_by: &[&str]) -> Exception {
    let (id, requirement) = (id.into(), requirement.into());
    Exception { id, requirement, release: RELEASE.into(), signed_by: names(signed_by) }
}
