//! Checks that the time for an assessment grows about as fast as the dossier does.

use std::time::{Duration, Instant, SystemTime, UNIX_EPOCH};
use stet_evidence::*;

const SIZE: usize = 32_000;
const PARTS: usize = 64;

/// Adds the `i`th of `n` entries to a dossier.
type Step = fn(dossier: &mut Dossier, i: usize, n: usize);

/// Times one large dossier against many small ones of the same total size, so the machine's speed
/// doesn't matter. Linear work takes about as long for both, and quadratic work `PARTS` times as
/// long for the large one. A busy machine can spoil a measurement, so there are three tries.
#[track_caller]
fn assert_linear(step: Step) {
    let (whole, part) = (grown(SIZE, step), grown(SIZE / PARTS, step));
    let is_linear = (0..3).any(|_| time(&whole, 1) < 8 * time(&part, PARTS));
    assert!(is_linear, "one large dossier takes far longer than {PARTS} small ones");
}

fn time(dossier: &Dossier, calls: usize) -> Duration {
    let start = Instant::now();
    for _ in 0..calls {
        assess(dossier).unwrap();
    }
    start.elapsed()
}

/// Starts from a requirement R, whose test T covers a component C and has never run.
fn grown(n: usize, step: Step) -> Dossier {
    let mut dossier = Dossier {
        components: vec!["C".into()],
        requirements: vec![requirement("R", &["T"])],
        tests: vec![test("T")],
        exceptions: vec![exception("X", "R")],
        exception_signers: vec!["Chair".into()],
        ..Dossier::with_defaults("1.0".into(), at(n))
    };
    for i in 0..n {
        step(&mut dossier, i, n);
    }
    dossier
}

fn at(second: usize) -> SystemTime {
    UNIX_EPOCH + Duration::from_secs(second as u64)
}

fn requirement(id: &str, tests: &[&str]) -> Requirement {
    Requirement { criteria: vec![any_of(tests)], ..Requirement::with_defaults(id.into()) }
}

fn any_of(tests: &[&str]) -> Criterion {
    Criterion { name: "it works".into(), tests: tests.iter().map(|id| id.to_string()).collect() }
}

fn test(id: &str) -> Test {
    Test { id: id.into(), components: vec!["C".into()] }
}

fn exception(id: &str, requirement: &str) -> Exception {
    let (id, requirement) = (id.into(), requirement.into());
    Exception { id, requirement, release: "1.0".into(), signed_by: vec![] }
}

/// Adds a component that changed at second `i`, and returns its name.
fn add_changed_component(dossier: &mut Dossier, i: usize) -> String {
    let name = format!("C{i}");
    dossier.components.push(name.clone());
    dossier.changes.push(Change { id: format!("CR{i}"), component: name.clone(), made_at: at(i) });
    name
}

#[test]
fn a_criterion_with_many_tests_of_which_others_need_the_last_half() {
    assert_linear(|dossier, i, n| {
        let id = format!("T{i}");
        dossier.tests.push(test(&id));
        if i >= n / 2 {
            dossier.requirements.push(requirement(&format!("R{i}"), &[&id]));
        }
        dossier.requirements[0].criteria[0].tests.push(id);
    });
}

#[test]
fn an_exception_with_many_signers() {
    assert_linear(|dossier, i, _| {
        dossier.exception_signers.push(format!("S{i}"));
        dossier.exceptions[0].signed_by.push(format!("S{i}"));
    });
}

#[test]
fn a_requirement_with_many_criteria() {
    assert_linear(|dossier, i, _| {
        dossier.tests.push(test(&format!("T{i}")));
        dossier.requirements[0].criteria.push(any_of(&[&format!("T{i}")]));
    });
}

#[test]
fn a_requirement_with_many_reviewers_and_changed_components() {
    assert_linear(|dossier, i, _| {
        let component = add_changed_component(dossier, i);
        dossier.requirements[0].components.push(component);
        dossier.requirements[0].reviewers.push(format!("A{i}"));
        dossier.reviews.push(Review {
            requirement: "R".into(),
            reviewer: format!("A{i}"),
            signed_at: at(i),
            decision: Decision::Approved,
        });
    });
}

#[test]
fn a_requirement_with_many_exceptions() {
    assert_linear(|dossier, i, _| dossier.exceptions.push(exception(&format!("X{i}"), "R")));
}

#[test]
fn a_parent_with_many_children_that_each_have_an_exception() {
    assert_linear(|dossier, i, _| {
        let id = format!("R{i}");
        dossier.exceptions.push(exception(&format!("X{i}"), &id));
        let child = Requirement { parent: Some("R".into()), ..requirement(&id, &["T"]) };
        dossier.requirements.push(child);
    });
}

#[test]
fn a_deep_chain_whose_lower_requirements_changed_later() {
    assert_linear(|dossier, i, _| {
        dossier.requirements[0].reviewers = vec!["Ada".into()];
        let child = Requirement {
            parent: Some(dossier.requirements[i].id.clone()),
            components: vec![add_changed_component(dossier, i)],
            ..requirement(&format!("R{i}"), &["T"])
        };
        dossier.requirements.push(child);
    });
}

#[test]
fn a_test_with_many_runs_changed_components_and_requirements() {
    assert_linear(|dossier, i, _| {
        let component = add_changed_component(dossier, i);
        dossier.tests[0].components.push(component);
        let run = Run { test: "T".into(), started_at: at(i / 2), outcome: Outcome::Failed };
        dossier.runs.push(run);
        dossier.requirements.push(requirement(&format!("R{i}"), &["T"]));
    });
}

#[test]
fn many_tests_that_failed_and_passed_between_two_of_a_component_s_many_changes() {
    assert_linear(|dossier, i, n| {
        let id = format!("T{i}");
        dossier.tests.push(test(&id));
        for (second, outcome) in [(n / 2, Outcome::Failed), (n / 2 + 1, Outcome::Passed)] {
            dossier.runs.push(Run { test: id.clone(), started_at: at(second), outcome });
        }
        if i != n / 2 {
            let made_at = at(n - i);
            dossier.changes.push(Change { id: format!("CR{i}"), component: "C".into(), made_at });
        }
    });
}

/// Adds a component that changed at second `i` and uses these others, and a test that passed then.
fn add_user(dossier: &mut Dossier, i: usize, others: &[usize]) {
    let user = add_changed_component(dossier, i);
    for other in others {
        dossier.dependencies.push(Dependency { user: user.clone(), used: format!("C{other}") });
    }
    dossier.tests.push(Test { id: format!("T{i}"), components: vec![user] });
    dossier.runs.push(Run { test: format!("T{i}"), started_at: at(i), outcome: Outcome::Passed });
}

#[test]
fn a_chain_of_components_that_each_use_one_that_changed_later() {
    assert_linear(|dossier, i, n| add_user(dossier, i, &[(i + 1).min(n - 1)]));
}

#[test]
fn a_ring_of_components_that_each_use_both_neighbors() {
    assert_linear(|dossier, i, n| add_user(dossier, i, &[(i + 1) % n, (i + n - 1) % n]));
}

#[test]
fn a_ring_of_changed_components_that_a_tested_one_uses_and_as_many_that_are_uncovered() {
    assert_linear(|dossier, i, n| {
        add_user(dossier, i, &[(i + 2) % n]);
        if i % 2 == 0 {
            dossier.dependencies.push(Dependency { user: "C".into(), used: format!("C{i}") });
        }
    });
}

#[test]
fn many_users_of_a_component_with_many_changes() {
    assert_linear(|dossier, i, _| {
        add_user(dossier, i, &[0]);
        let made_at = at(i + 1);
        dossier.changes.push(Change { id: format!("N{i}"), component: "C0".into(), made_at });
    });
}

#[test]
fn many_reserved_tests_of_which_half_have_to_run() {
    assert_linear(|dossier, i, _| {
        let (rig, unit) = (format!("rig {i}"), format!("unit {i}"));
        dossier.tests.extend([test(&rig), test(&unit)]);
        let tests: &[&str] = if i % 2 == 0 { &[&rig] } else { &[&rig, &unit] };
        dossier.requirements.push(requirement(&format!("R{i}"), tests));
        dossier.reserved_tests.push(rig);
    });
}

#[test]
fn a_criterion_with_many_reserved_tests_and_one_other() {
    assert_linear(|dossier, i, _| {
        let id = format!("T{i}");
        dossier.tests.push(test(&id));
        dossier.requirements[0].criteria[0].tests.push(id.clone());
        dossier.reserved_tests.push(id);
    });
}
