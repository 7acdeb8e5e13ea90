//! Checks that the time for an assessment grows about as fast as the dossier does.

mod common;

use common::*;
use std::time::{Duration, Instant};
use stet_evidence::*;

const SIZE: usize = 32_000;
const PARTS: usize = 64;

/// Adds the `i`th of `n` entries to a dossier.
type Step = fn(dossier: &mut Dossier, i: usize, n: usize);

/// Times one large dossier against many small ones of the same total size, so the machine's speed
/// doesn't matter. Linear work takes about as long for both, and quadratic work `PARTS` times as
/// long for the large one. A busy machine can spoil a measurement, so there are three tries.
#[track_caller]
fn assert_linear(step: Step) {
    let (whole, part) = (grown(SIZE, step), grown(SIZE / PARTS, step));
    let is_linear = (0..3).any(|_| time(&whole, 1) < 8 * time(&part, PARTS));
    assert!(is_linear, "one large dossier takes far longer than {PARTS} small ones");
}

fn time(dossier: &Dossier, calls: usize) -> Duration {
    let start = Instant::now();
    for _ in 0..calls {
        assess(dossier).unwrap();
    }
    start.elapsed()
}

/// Starts from a requirement R, whose test T covers a component C and has never run.
fn grown(n: usize, step: Step) -> Dossier {
    let mut dossier = Dossier {
        components: names(&["C"]),
        requirements: vec![requirement("R", &["T"])],
        tests: vec![test("T", "C")],
        exceptions: vec![exception("X", "R", &[])],
        exception_signers: names(&["Chair"]),
        ..Dossier::with_defaults(RELEASE.into(), at(n))
    };
    for i in 0..n {
        step(&mut dossier, i, n);
    }
    dossier
}

/// Adds a component that changed at second `i`, and returns its name.
fn add_changed_component(dossier: &mut Dossier, i: usize) -> String {
    let name = format!("C{i}");
    dossier.components.push(name.clone());
    dossier.changes.push(change(&format!("CR{i}"), &name, at(i)));
    name
}

#[test]
fn a_criterion_with_many_tests_of_which_others_need_the_last_half() {
    assert_linear(|dossier, i, n| {
        let id = format!("T{i}");
        dossier.tests.push(test(&id, "C"));
        if i >= n / 2 {
            dossier.requirements.push(requirement(&format!("R{i}"), &[&id]));
        }
        dossier.requirements[0].criteria[0].tests.push(id);
    });
}

#[test]
fn an_exception_with_many_signers() {
    assert_linear(|dossier, i, _| {
        dossier.exception_signers.push(format!("S{i}"));
        dossier.exceptions[0].signed_by.push(format!("S{i}"));
    });
}

#[test]
fn a_requirement_with_many_criteria() {
    assert_linear(|dossier, i, _| {
        dossier.tests.push(test(&format!("T{i}"), "C"));
        dossier.requirements[0].criteria.push(any_of(&[&format!("T{i}")]));
    });
}

#[test]
fn a_requirement_with_many_reviewers_and_changed_components() {
    assert_linear(|dossier, i, _| {
        let component = add_changed_component(dossier, i);
        dossier.requirements[0].components.push(component);
        dossier.requirements[0].reviewers.push(format!("A{i}"));
        dossier.reviews.push(review("R", &format!("A{i}"), at(i), Decision::Approved));
    });
}

#[test]
fn a_requirement_with_many_exceptions() {
    assert_linear(|dossier, i, _| dossier.exceptions.push(exception(&format!("X{i}"), "R", &[])));
}

#[test]
fn a_parent_with_many_children_that_each_have_an_exception() {
    assert_linear(|dossier, i, _| {
        let id = format!("R{i}");
        dossier.exceptions.push(exception(&format!("X{i}"), &id, &[]));
        let child = Requirement { parent: Some("R".into()), ..requirement(&id, &["T"]) };
        dossier.requirements.push(child);
    });
}

#[test]
fn a_deep_chain_whose_lower_requirements_changed_later() {
    assert_linear(|dossier, i, _| {
        dossier.requirements[0].reviewers = vec!["Ada".into()];
        let child = Requirement {
            parent: Some(dossier.requirements[i].id.clone()),
            components: vec![add_changed_component(dossier, i)],
            ..requirement(&format!("R{i}"), &["T"])
        };
        dossier.requirements.push(child);
    });
}

#[test]
fn a_test_with_many_runs_changed_components_and_requirements() {
    assert_linear(|dossier, i, _| {
        let component = add_changed_component(dossier, i);
        dossier.tests[0].components.push(component);
        dossier.runs.push(run("T", at(i / 2), Outcome::Failed));
        dossier.requirements.push(requirement(&format!("R{i}"), &["T"]));
    });
}

#[test]
fn many_tests_that_failed_and_passed_between_two_of_a_component_s_many_changes() {
    assert_linear(|dossier, i, n| {
        let id = format!("T{i}");
        dossier.tests.push(test(&id, "C"));
        for (second, outcome) in [(n / 2, Outcome::Failed), (n / 2 + 1, Outcome::Passed)] {
            dossier.runs.push(run(&id, at(second), outcome));
        }
        if i != n / 2 {
            dossier.changes.push(change(&format!("CR{i}"), "C", at(n - i)));
        }
    });
}

/// Adds a component that changed at second `i` and uses these others, and a test that passed then.
fn add_user(dossier: &mut Dossier, i: usize, others: &[usize]) {
    let user = add_changed_component(dossier, i);
    for other in others {
        dossier.dependencies.push(dependency(&user, &format!("C{other}")));
    }
    dossier.tests.push(test(&format!("T{i}"), &user));
    dossier.runs.push(run(&format!("T{i}"), at(i), Outcome::Passed));
}

#[test]
fn a_chain_of_components_that_each_use_one_that_changed_later() {
    assert_linear(|dossier, i, n| add_user(dossier, i, &[(i + 1).min(n - 1)]));
}

#[test]
fn a_ring_of_components_that_each_use_both_neighbors() {
    assert_linear(|dossier, i, n| add_user(dossier, i, &[(i + 1) % n, (i + n - 1) % n]));
}

#[test]
fn a_ring_of_changed_components_that_a_tested_one_uses_and_as_many_that_are_uncovered() {
    assert_linear(|dossier, i, n| {
        add_user(dossier, i, &[(i + 2) % n]);
        if i % 2 == 0 {
            dossier.dependencies.push(dependency("C", &format!("C{i}")));
        }
    });
}

#[test]
fn many_users_of_a_component_with_many_changes() {
    assert_linear(|dossier, i, _| {
        add_user(dossier, i, &[0]);
        dossier.changes.push(change(&format!("N{i}"), "C0", at(i + 1)));
    });
}

#[test]
fn many_reserved_tests_of_which_half_have_to_run() {
    assert_linear(|dossier, i, _| {
        let (rig, unit) = (format!("rig {i}"), format!("unit {i}"));
        dossier.tests.extend([test(&rig, "C"), test(&unit, "C")]);
        let tests: &[&str] = if i % 2 == 0 { &[&rig] } else { &[&rig, &unit] };
        dossier.requirements.push(requirement(&format!("R{i}"), tests));
        dossier.reserved_tests.push(rig);
    });
}

#[test]
fn a_criterion_with_many_reserved_tests_and_one_other() {
    assert_linear(|dossier, i, _| {
        let id = format!("T{i}");
        dossier.tests.push(test(&id, "C"));
        dossier.requirements[0].criteria[0].tests.push(id.clone());
        dossier.reserved_tests.push(id);
    });
}
