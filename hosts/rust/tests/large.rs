//! Dossiers far larger than a real one, in shapes that would expose quadratic work or recursion.

mod common;

use common::*;
use stet_evidence::*;

const SIZE: usize = 100_000;

/// Assesses the dossier on a thread whose stack is too small for any deep recursion.
fn assess_on_a_small_stack(dossier: Dossier) -> Report {
    let thread = std::thread::Builder::new().stack_size(256 << 10);
    thread.spawn(move || assess(&dossier).unwrap()).unwrap().join().unwrap()
}

/// Each requirement has its own component and test, which passed after the component's one change.
fn all_passing() -> Dossier {
    let mut dossier = Dossier::with_defaults(RELEASE.into(), at(2 * SIZE));
    for i in 0..SIZE {
        let (component, test_id) = (format!("C{i}"), format!("T{i}"));
        dossier.requirements.push(requirement(&format!("R{i}"), &[&test_id]));
        dossier.tests.push(test(&test_id, &component));
        dossier.changes.push(change(&format!("CR{i}"), &component, at(i)));
        dossier.runs.push(run(&test_id, at(SIZE), Outcome::Passed));
        dossier.components.push(component);
    }
    dossier
}

#[test]
fn a_failure_rises_through_a_very_deep_chain_on_a_small_stack() {
    let mut dossier = all_passing();
    for i in 1..SIZE {
        dossier.requirements[i].parent = Some(format!("R{}", i - 1));
    }
    dossier.runs[SIZE - 1].outcome = Outcome::Failed;

    let report = assess_on_a_small_stack(dossier);
    assert_eq!(report.counts.failed, SIZE);
    assert_eq!(report.obstacles.len(), SIZE);
}

#[test]
fn one_parent_can_wait_for_a_great_many_reruns() {
    let mut dossier = all_passing();
    dossier.runs.clear();
    for requirement in &mut dossier.requirements[1..] {
        requirement.parent = Some("R0".into());
    }

    let report = assess(&dossier).unwrap();
    assert_eq!(report.findings[0].gaps.len(), SIZE);
    assert_eq!(report.reruns.len(), SIZE);
}

#[test]
fn one_system_test_stands_in_for_all_the_others() {
    let mut dossier = all_passing();
    dossier.runs.clear();
    dossier.tests.push(Test { id: "system".into(), components: dossier.components.clone() });
    for requirement in &mut dossier.requirements {
        requirement.criteria[0].tests.push("system".into());
    }

    let reruns = assess(&dossier).unwrap().reruns;
    assert_eq!(reruns.len(), 1);
    assert_eq!(reruns[0].requirements.len(), SIZE);
}

#[test]
fn a_change_at_the_bottom_of_a_very_deep_chain_makes_every_approval_stale() {
    let mut dossier = all_passing();
    for (i, requirement) in dossier.requirements.iter_mut().enumerate() {
        requirement.parent = i.checked_sub(1).map(|parent| format!("R{parent}"));
        requirement.reviewers.push("Ada".into());
        dossier.reviews.push(review(&requirement.id, "Ada", at(SIZE - 1), Decision::Approved));
    }

    let report = assess(&dossier).unwrap();
    let stale = Gap::ReviewStale { reviewer: "Ada".into(), change: format!("CR{}", SIZE - 1) };
    assert_eq!(report.signatures.len(), SIZE);
    assert!(report.findings.iter().all(|finding| finding.gaps[0] == stale));
}

#[test]
fn a_very_long_cycle_is_refused() {
    let mut dossier = all_passing();
    for (i, requirement) in dossier.requirements.iter_mut().enumerate() {
        requirement.parent = Some(format!("R{}", (i + 1) % SIZE));
    }

    let Err(stet::Error::Failed(Problem::Cycle(members))) = assess(&dossier) else {
        panic!("a cycle should be refused");
    };
    assert_eq!(members.len(), SIZE);
}

#[test]
fn a_test_can_have_a_great_many_runs_and_its_component_as_many_changes() {
    let mut dossier = all_passing();
    for i in 0..SIZE {
        let outcome = if i % 2 == 0 { Outcome::Failed } else { Outcome::Passed };
        dossier.runs[i] = run("T0", at(2 * i), outcome);
        dossier.changes[i] = change(&format!("CR{i}"), "C0", at(2 * i + 1));
    }

    let stale = |outcome| TestState::Stale { outcome, changes: vec![format!("CR{}", SIZE - 1)] };
    assert_eq!(assess(&dossier).unwrap().tests[0].state, stale(Outcome::Passed));

    // This is the one change between the last failure and the last pass.
    dossier.changes.remove(SIZE - 2);
    assert_eq!(assess(&dossier).unwrap().tests[0].state, stale(Outcome::Failed));
}

/// Adds dependencies to `all_passing`, and dates the last component's change after all the passes.
fn with_dependencies(pairs: impl Iterator<Item = (usize, usize)>) -> Dossier {
    let mut dossier = all_passing();
    dossier.dependencies =
        pairs.map(|(user, used)| dependency(&format!("C{user}"), &format!("C{used}"))).collect();
    dossier.changes[SIZE - 1].made_at = at(SIZE + 1);
    dossier
}

/// Checks, on a small stack, that the last component's change reaches all the others by these steps.
#[track_caller]
fn assert_all_reached(dossier: Dossier, next_step: fn(usize) -> usize) {
    let report = assess_on_a_small_stack(dossier);

    let (change, changed) = (format!("CR{}", SIZE - 1), format!("C{}", SIZE - 1));
    let stale = TestState::Stale { outcome: Outcome::Passed, changes: vec![change.clone()] };
    assert!(report.tests.iter().all(|finding| finding.state == stale));
    assert!(report.indirect_changes.into_iter().eq((0..SIZE - 1).map(|i| IndirectChange {
        component: format!("C{i}"),
        change: change.clone(),
        changed: changed.clone(),
        next_step: format!("C{}", next_step(i)),
    })));
}

#[test]
fn a_change_reaches_the_far_end_of_a_very_long_chain_of_dependencies() {
    assert_all_reached(with_dependencies((1..SIZE).map(|i| (i - 1, i))), |i| i + 1);
}

#[test]
fn a_change_goes_once_round_a_very_long_ring_of_dependencies() {
    assert_all_reached(with_dependencies((0..SIZE).map(|i| (i, (i + 1) % SIZE))), |i| i + 1);
}

#[test]
fn a_change_reaches_a_great_many_users() {
    assert_all_reached(with_dependencies((0..SIZE).map(|i| (i, SIZE - 1))), |_| SIZE - 1);
}

#[test]
fn a_great_many_reserved_tests_are_left_out_unless_nothing_else_will_do() {
    let mut dossier = all_passing();
    dossier.runs.clear();
    for (i, requirement) in dossier.requirements.iter_mut().enumerate() {
        let rig = format!("rig {i}");
        requirement.criteria[0].tests.insert(0, rig.clone());
        dossier.tests.push(test(&rig, &format!("C{i}")));
        dossier.reserved_tests.push(rig);
    }

    let reruns = |dossier: &Dossier| assess(dossier).unwrap().reruns.into_iter().map(|it| it.test);
    assert!(reruns(&dossier).eq((0..SIZE).map(|i| format!("T{i}"))));

    for requirement in &mut dossier.requirements {
        requirement.criteria[0].tests.pop();
    }
    assert!(reruns(&dossier).eq((0..SIZE).map(|i| format!("rig {i}"))));
}

#[test]
fn one_requirement_covers_all_that_it_uses_in_a_very_long_chain_and_none_of_the_rest() {
    let mut dossier = with_dependencies((1..SIZE).map(|i| (i - 1, i)));
    dossier.requirements = vec![dossier.requirements.swap_remove(SIZE / 2)];

    let report = assess_on_a_small_stack(dossier);
    let entry = |i| UncoveredChange { component: format!("C{i}"), change: format!("CR{i}") };
    assert!(report.uncovered_changes.into_iter().eq((0..SIZE / 2).map(entry)));
}
