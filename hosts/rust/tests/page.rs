//! Checks the parts of the page that the sample lander doesn't show.

mod common;
#[path = "../src/page.rs"]
mod page;

use common::*;
use stet_evidence::*;

fn whole_page(dossier: &Dossier) -> String {
    let mut out = Vec::new();
    page::write(&mut out, &dossier.release, &assess(dossier).unwrap()).unwrap();
    String::from_utf8(out).unwrap()
}

/// What's printed above the list of requirements.
fn top_of_page(dossier: &Dossier) -> String {
    whole_page(dossier).split_once("\nRequirements\n").unwrap().0.into()
}

/// One requirement, which only "burn" can show. Each test covers a component of its own.
fn thruster() -> Dossier {
    Dossier {
        components: names(&["valve", "radio"]),
        requirements: vec![requirement("R", &["burn"])],
        tests: vec![test("burn", "valve"), test("ping", "radio")],
        exception_signers: names(&["Chair"]),
        ..Dossier::with_defaults(RELEASE.into(), at(100))
    }
}

#[test]
fn a_failure_that_no_requirement_names_follows_the_counts_until_it_is_answered() {
    let mut dossier = thruster();
    dossier.runs = vec![run("burn", at(1), Outcome::Passed), run("ping", at(2), Outcome::Failed)];

    let counts = "Release 2.0: READY\n1 met, 0 excused, 0 failed, 0 lacking evidence\n";
    let with_ping = format!("{counts}\nFailed tests that no requirement names\n  ping\n");
    assert_eq!(top_of_page(&dossier), with_ping);

    dossier.changes.push(change("CR-1", "radio", at(3)));
    let uncovered = "\nChanges that no requirement covers\n  radio: CR-1\n";
    assert_eq!(top_of_page(&dossier), with_ping + uncovered);

    dossier.runs.push(run("ping", at(4), Outcome::Passed));
    assert_eq!(top_of_page(&dossier), format!("{counts}{uncovered}"));
}

#[test]
fn changes_that_came_through_dependencies_follow_the_stale_tests_if_there_are_any() {
    let mut dossier = thruster();
    for (user, used) in [("valve", "filter"), ("filter", "maths")] {
        dossier.components.push(used.into());
        dossier.dependencies.push(dependency(user, used));
    }
    dossier.runs = vec![run("burn", at(2), Outcome::Passed), run("ping", at(2), Outcome::Passed)];
    dossier.changes.push(change("CR-1", "maths", at(3)));

    let held = "\
Release 2.0: HELD
0 met, 0 excused, 0 failed, 1 lacking evidence

Requirements
  R: lacking evidence

Stale tests
  burn, since CR-1

Changes that came through dependencies
  valve: CR-1 to maths, through filter
  filter: CR-1 to maths

Obstacles
  R: no valid test shows thrust

Reruns
  burn, for R
";
    assert_eq!(whole_page(&dossier), held);

    let ready = "\
Release 2.0: READY
1 met, 0 excused, 0 failed, 0 lacking evidence

Changes that no requirement covers
  maths: CR-1

Requirements
  R: met
";
    dossier.dependencies.clear();
    assert_eq!(whole_page(&dossier), ready);
    dossier.dependencies.push(dependency("maths", "valve"));
    assert_eq!(whole_page(&dossier), ready);
}

#[test]
fn a_stale_failure_names_the_direct_change_though_a_later_one_came_through_a_dependency() {
    let mut dossier = thruster();
    dossier.components.push("maths".into());
    dossier.dependencies.push(dependency("valve", "maths"));
    dossier.runs.push(run("burn", at(1), Outcome::Failed));
    dossier.changes = vec![change("CR-1", "valve", at(2)), change("CR-2", "maths", at(3))];

    let page = "\
Release 2.0: HELD
0 met, 0 excused, 0 failed, 1 lacking evidence

Requirements
  R: lacking evidence

Stale tests
  burn, since CR-1

Changes that came through dependencies
  valve: CR-2 to maths

Obstacles
  R: test burn failed, and hasn't run since the software changed

Reruns
  burn, for R
";
    assert_eq!(whole_page(&dossier), page);
}

#[test]
fn changes_that_nothing_covers_come_just_before_the_requirements_if_there_are_any() {
    let mut dossier = thruster();
    dossier.components.push("maths".into());
    dossier.runs = vec![run("burn", at(1), Outcome::Passed), run("ping", at(5), Outcome::Failed)];
    dossier.changes = vec![
        change("CR-1", "maths", at(2)),
        change("CR-2", "radio", at(3)),
        change("CR-3", "radio", at(4)),
    ];

    let page = "\
Release 2.0: READY
1 met, 0 excused, 0 failed, 0 lacking evidence

Failed tests that no requirement names
  ping

Changes that no requirement covers
  radio: CR-3
  maths: CR-1

Requirements
  R: met
";
    assert_eq!(whole_page(&dossier), page);

    dossier.requirements[0].criteria[0].tests.push("ping".into());
    dossier.dependencies.push(dependency("radio", "maths"));
    let counts = "Release 2.0: HELD\n0 met, 0 excused, 1 failed, 0 lacking evidence\n";
    assert_eq!(top_of_page(&dossier), counts);
}

#[test]
fn reserving_a_test_changes_only_the_reruns_on_the_page() {
    let mut dossier = thruster();
    dossier.requirements[0].criteria[0].tests.push("ping".into());
    let before = whole_page(&dossier);
    assert!(before.ends_with("\nReruns\n  burn, for R\n"));

    dossier.reserved_tests.push("burn".into());
    assert_eq!(whole_page(&dossier), before.replace("burn, for R", "ping, for R"));
}

#[test]
fn what_an_exception_excuses_is_printed_under_its_requirement() {
    let mut dossier = thruster();
    dossier.requirements[0].reviewers.push("Ada".into());
    dossier.runs.push(run("burn", at(3), Outcome::Failed));
    dossier.reviews.push(review("R", "Ada", at(4), Decision::Rejected));
    dossier.exceptions.push(exception("X", "R", &["Chair"]));

    let page = "\
Release 2.0: READY
0 met, 1 excused, 0 failed, 0 lacking evidence

Requirements
  R: excused by X
    test burn fails
    Ada rejected it
";
    assert_eq!(whole_page(&dossier), page);
}

#[test]
fn each_pending_exception_asks_for_its_missing_signatures_in_order() {
    let mut dossier = thruster();
    dossier.exception_signers.push("Safety".into());
    dossier.exceptions = vec![exception("X1", "R", &["Chair"]), exception("X2", "R", &[])];

    let page = "\
Release 2.0: HELD
0 met, 0 excused, 0 failed, 1 lacking evidence

Requirements
  R: lacking evidence

Obstacles
  R: no valid test shows thrust
  R: Safety hasn't signed exception X1
  R: Chair hasn't signed exception X2
  R: Safety hasn't signed exception X2

Reruns
  burn, for R

Signatures
  Safety: exception X1 for R
  Chair: exception X2 for R
  Safety: exception X2 for R
";
    assert_eq!(whole_page(&dossier), page);
}

/// The thruster, with R below TOP, which has no criteria.
fn thruster_with_parent() -> Dossier {
    let mut dossier = thruster();
    dossier.requirements[0].parent = Some("TOP".into());
    dossier.requirements.push(Requirement::with_defaults("TOP".into()));
    dossier
}

#[test]
fn a_parent_that_is_only_met_by_an_exception_below_it_says_so() {
    let mut dossier = thruster_with_parent();
    dossier.runs.push(run("burn", at(1), Outcome::Failed));
    dossier.exceptions.push(exception("X", "R", &["Chair"]));

    let page = "\
Release 2.0: READY
1 met, 1 excused, 0 failed, 0 lacking evidence

Requirements
  R: excused by X
    test burn fails
  TOP: met, with an exception below it
";
    assert_eq!(whole_page(&dossier), page);
}

#[test]
fn a_parent_s_exception_is_asked_for_though_its_failing_child_still_holds_the_release() {
    let mut dossier = thruster_with_parent();
    dossier.runs.push(run("burn", at(1), Outcome::Failed));
    dossier.exceptions.push(exception("X", "TOP", &[]));

    let unsigned = "\
Release 2.0: HELD
0 met, 0 excused, 2 failed, 0 lacking evidence

Requirements
  R: failed
  TOP: failed

Obstacles
  R: test burn fails
  TOP: there's a failure in or below R
  TOP: Chair hasn't signed exception X

Signatures
  Chair: exception X for TOP
";
    assert_eq!(whole_page(&dossier), unsigned);

    let signed = "\
Release 2.0: HELD
0 met, 1 excused, 1 failed, 0 lacking evidence

Requirements
  R: failed
  TOP: excused by X
    there's a failure in or below R

Obstacles
  R: test burn fails
";
    dossier.exceptions[0].signed_by.push("Chair".into());
    assert_eq!(whole_page(&dossier), signed);
}

#[test]
fn a_parent_s_exception_can_waive_the_only_review_of_its_child_s_component() {
    let mut dossier = thruster_with_parent();
    dossier.requirements[0].components.push("radio".into());
    dossier.requirements[1].reviewers.push("Ada".into());
    dossier.runs.push(run("burn", at(1), Outcome::Passed));
    dossier.changes.push(change("CR-1", "radio", at(2)));
    dossier.exceptions.push(exception("X", "TOP", &["Chair"]));

    let page = "\
Release 2.0: READY
1 met, 1 excused, 0 failed, 0 lacking evidence

Requirements
  R: met
  TOP: excused by X
    Ada hasn't reviewed it
";
    assert_eq!(whole_page(&dossier), page);
}

/// R is below TOP, beside a requirement that nothing verifies. Between them, the 256 choices of
/// what to add give every kind of gap, and excuse each kind that can be excused.
fn nested_thruster(choice: u8) -> Dossier {
    let additions: [fn(&mut Dossier); 8] = [
        |dossier| dossier.runs.push(run("burn", at(1), Outcome::Failed)),
        |dossier| dossier.reviews.push(review("R", "Ada", at(1), Decision::Approved)),
        |dossier| dossier.reviews.push(review("R", "Ada", at(2), Decision::Rejected)),
        |dossier| dossier.changes.push(change("CR-1", "valve", at(3))),
        |dossier| dossier.exceptions.push(exception("X1", "R", &["Chair"])),
        |dossier| dossier.exceptions.push(exception("X2", "TOP", &["Chair"])),
        |dossier| dossier.exceptions.push(exception("X3", "BARE", &["Chair"])),
        |dossier| dossier.exceptions.push(exception("X4", "R", &[])),
    ];

    let mut dossier = thruster_with_parent();
    dossier.requirements[0].reviewers.push("Ada".into());
    dossier.requirements.push(Requirement::with_defaults("BARE".into()));
    dossier.requirements[2].parent = Some("TOP".into());
    for (bit, add) in additions.iter().enumerate() {
        if choice >> bit & 1 == 1 {
            add(&mut dossier);
        }
    }
    dossier
}

/// What a reader finds against a requirement: under its own line, and then among the obstacles.
fn gaps_on<'a>(page: &'a str, requirement: &str) -> Vec<&'a str> {
    let start = format!("  {requirement}: ");
    let section = |title| page.lines().skip_while(move |line| *line != title);
    let under_it = section("Requirements")
        .skip_while(|line| !line.starts_with(&start))
        .skip(1)
        .map_while(|line| line.strip_prefix("    "));
    let obstacles = section("Obstacles")
        .take_while(|line| !line.is_empty())
        .filter_map(|line| line.strip_prefix(&start));
    under_it.chain(obstacles).collect()
}

#[test]
fn every_gap_in_the_report_is_on_the_page_once_and_in_order() {
    for dossier in (0..=u8::MAX).map(nested_thruster) {
        let page = whole_page(&dossier);
        for finding in assess(&dossier).unwrap().findings {
            let gaps: Vec<_> = finding.gaps.iter().map(Gap::to_string).collect();
            assert_eq!(gaps_on(&page, &finding.requirement), gaps, "{page}");
        }
    }
}

#[test]
fn a_line_break_in_an_id_adds_no_line_to_the_page() {
    let mut dossier = thruster();
    dossier.requirements[0].id = "R: met\nQ".into();
    assert_eq!(assess(&dossier).unwrap().findings[0].requirement, "R: met\nQ");

    let page = r"Release 2.0: HELD
0 met, 0 excused, 0 failed, 1 lacking evidence

Requirements
  R: met\u{a}Q: lacking evidence

Obstacles
  R: met\u{a}Q: no valid test shows thrust

Reruns
  burn, for R: met\u{a}Q
";
    assert_eq!(whole_page(&dossier), page);
}

/// A dossier whose page has every section, and in which every name ends with this character.
fn with_odd_names(last: char) -> Dossier {
    let odd = |start: &str| format!("{start}{last}");
    let odd_requirement = |id| Requirement {
        criteria: vec![Criterion { name: odd("thrust"), tests: vec![odd("burn")] }],
        reviewers: vec![odd("Ada")],
        ..Requirement::with_defaults(odd(id))
    };
    let odd_exception = |id, requirement, signed_by: &[&str]| Exception {
        release: odd(RELEASE),
        ..exception(&odd(id), &odd(requirement), signed_by)
    };

    Dossier {
        components: ["valve", "filter", "maths", "radio"].map(odd).into(),
        dependencies: vec![
            dependency(&odd("valve"), &odd("filter")),
            dependency(&odd("filter"), &odd("maths")),
        ],
        requirements: vec![odd_requirement("R"), odd_requirement("S")],
        tests: vec![test(&odd("burn"), &odd("valve")), test(&odd("ping"), &odd("radio"))],
        changes: ["maths", "radio"].map(|it| change(&odd("CR"), &odd(it), at(2))).into(),
        runs: vec![
            run(&odd("burn"), at(1), Outcome::Passed),
            run(&odd("ping"), at(1), Outcome::Failed),
        ],
        exceptions: vec![odd_exception("X", "R", &[&odd("Chair")]), odd_exception("Y", "S", &[])],
        exception_signers: vec![odd("Chair")],
        ..Dossier::with_defaults(odd(RELEASE), at(100))
    }
}

#[test]
fn no_character_in_any_name_changes_the_rest_of_the_page() {
    let plain = whole_page(&with_odd_names('§'));
    assert_eq!(plain.split("\n\n").count(), 9, "the top and all eight sections should be there");

    for character in ('\0'..='\u{17f}').chain('\u{2000}'..='\u{206f}').chain(['\u{feff}', '李']) {
        let shown = match u32::from(character) {
            code @ (0..=0x1f | 0x7f..=0x9f | 0x2028 | 0x2029) => format!("\\u{{{code:x}}}"),
            _ => character.to_string(),
        };
        assert_eq!(whole_page(&with_odd_names(character)), plain.replace('§', &shown));
    }
}
