//! Checks what only shows when the library is called from Rust.

mod common;

use common::*;
use std::time::{Duration, UNIX_EPOCH};
use stet_evidence::*;

/// A test that passed, and a change to what it covers, at these nanoseconds after 1970.
fn dossier(run_at: u64, change_at: u64) -> Dossier {
    let nanos = |count| UNIX_EPOCH + Duration::from_nanos(count);
    Dossier {
        components: names(&["nav"]),
        requirements: vec![requirement("R", &["burn"])],
        tests: vec![test("burn", "nav")],
        changes: vec![change("CR-1", "nav", nanos(change_at))],
        runs: vec![run("burn", nanos(run_at), Outcome::Passed)],
        ..Dossier::with_defaults(RELEASE.into(), nanos(9000))
    }
}

#[test]
fn a_pass_a_microsecond_after_a_change_is_valid() {
    assert_eq!(assess(&dossier(2000, 1000)).unwrap().tests[0].state, TestState::Passed);
}

#[test]
fn dropping_nanoseconds_never_hides_a_later_change() {
    let stale = TestState::Stale { outcome: Outcome::Passed, changes: vec!["CR-1".into()] };
    assert_eq!(assess(&dossier(1000, 1001)).unwrap().tests[0].state, stale);
}

#[test]
fn a_bad_dossier_arrives_as_a_problem_with_a_message() {
    let Err(stet::Error::Failed(problem)) = assess(&dossier(1000, 10_000)) else {
        panic!("a change from the future should be refused");
    };
    assert_eq!(problem, Problem::InTheFuture(Entry::Change("CR-1".into())));
    assert_eq!(problem.to_string(), "change CR-1 is dated after the dossier");
}

#[test]
fn a_date_too_far_from_1970_is_an_invalid_argument_and_not_a_problem() {
    const YEAR: Duration = Duration::from_secs(31_556_952);
    let dated =
        |years: u32| Dossier { as_of: UNIX_EPOCH + YEAR * years, runs: vec![], ..dossier(0, 0) };
    assert_eq!(assess(&dated(10_000)).unwrap().verdict, Verdict::Held);

    let Err(stet::Error::Call(error)) = assess(&dated(20_000)) else {
        panic!("the call itself should be refused");
    };
    assert_eq!(error.kind, stet::ErrorKind::InvalidArgument);
}
