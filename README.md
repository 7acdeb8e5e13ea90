# Release Evidence Review
A library that tells a release board which spacecraft software requirements still have valid
evidence, and which reruns and signatures are holding up a release. It's written in Stet and called
from Rust. It has one function, `assess`, which stores nothing and reads no clock.

## Run it
    stet release evidence.stet --lib rust -o dist/rust
    cargo run --manifest-path hosts/rust/Cargo.toml

That builds the crate, and prints [a report](hosts/rust/tests/lander.txt) on
[a sample lander](hosts/rust/src/sample.rs). In your own program, depend on
`stet_evidence = { path = "dist/rust" }`:

```rust
use std::time::{Duration, SystemTime};
use stet_evidence::*;

fn main() -> Result<(), Box<dyn std::error::Error>> {
    let today = SystemTime::now();
    let last_month = today - Duration::from_secs(30 * 86_400);
    let report = assess(&Dossier {
        components: vec!["valve".into()],
        requirements: vec![Requirement {
            criteria: vec![Criterion { name: "thrust".into(), tests: vec!["burn".into()] }],
            ..Requirement::with_defaults("PROP-1".into())
        }],
        tests: vec![Test { id: "burn".into(), components: vec!["valve".into()] }],
        runs: vec![Run { test: "burn".into(), started_at: last_month, outcome: Outcome::Passed }],
        changes: vec![Change { id: "CR-9".into(), component: "valve".into(), made_at: today }],
        ..Dossier::with_defaults("4.2".into(), today)
    })?;

    // The valve has changed since last month's pass.
    assert_eq!(report.verdict, Verdict::Held);
    assert_eq!(report.reruns[0].test, "burn");
    Ok(())
}
```

[dossier.stet](src/dossier.stet) describes all that goes in, and [report.stet](src/report.stet) all
that comes out.

## How it judges
- **Dependencies.** A `Dependency { user, used }` says that one component uses another, and is taken
  to have always held. Repeats, rings and a component that uses itself are allowed. A change
  *reaches* its own component and all that use it, directly or through others, and never travels the
  other way. A component's *last change* is the latest that reaches it, and of several that tie, the
  one that's fewest steps away.
- **Tests.** A test's latest pass counts, until a change reaches a component that it covers. A run is
  taken to have tested the software as it stood at `started_at`, so if it used an older build, pass
  that build's time. Runs are put in order by that time too. Date a change by when it entered the
  software under test, and not by when it was written.
- **Failures.** A failure *stands* until it's answered: a component that the test lists changes
  strictly after the failure, and the test passes strictly after that change. Until then the test
  supports nothing, whatever its latest run was. It's *failed* if nothing that it lists has changed
  strictly after its latest failure. Otherwise it's a stale failure, and that very test has to be
  rerun.
- **Fixes in shared code.** Dependencies make no difference to a failure, or a nightly change to
  logging would let any test be rerun until it passes. Where the fix really was in shared code, add
  that component to the test's list.
- **Voided runs.** Leave out a run that the board has voided, as for a rig fault, since every run in
  the dossier counts.
- **Criteria.** A requirement needs all of its criteria. A valid pass of any of a criterion's tests
  shows it, unless another of them has a standing failure.
- **Unnamed failures.** A test with a standing failure that no criterion names isn't an obstacle or a
  rerun, and doesn't hold the release. It's in `Report.unnamed_failures`, which the sample tool
  prints straight after the counts.
- **Uncovered changes.** A change is *uncovered* if it reaches no component that a requirement lists,
  and none that's covered by a test which a criterion names. Runs, reviews, exceptions and
  reservations make no difference. It doesn't hold the release. `Report.uncovered_changes` has each
  component to which one was made, with the id of its latest own change. The sample tool prints them
  just before the requirements, as in `radio: CR-1`.
- **Reserved tests.** To save a scarce rig, list the ids of the tests that need it in the dossier, as
  in `reserved_tests: vec!["burn".into()]`. Order and repeats don't matter. The reruns are then
  chosen from the other tests, even if that takes more of them. Nothing else in the report changes,
  so a reserved test's passes and failures count as usual. An undeclared id is refused.
- **When the rig is still needed.** A reserved test is a rerun after all if no unreserved test can
  close some gap, because all of a criterion's tests are reserved, or its own failure has to be
  retested. No other test is then rerun just for the gaps that it closes.
- **Reviews.** Each of a requirement's reviewers has to approve it after every change that reaches
  its components, those that its tests cover, or those of any requirement below it. Only reviews go
  by a requirement's list of components, so one that lists any needs a reviewer, there or above it.
- **Saying why.** `Report.indirect_changes` has each component whose last change was made to another,
  whether or not any evidence went stale. An entry gives that change, the changed component, and the
  next step on a shortest chain to it. The sample tool prints them straight after the stale tests, as
  in `valve: CR-1 to maths, through filter`.
- **Nesting.** Failures and missing evidence rise to every ancestor, unless they're excused where
  they arise. An exception on a parent does nothing for its children.
- **Status.** A requirement with no gaps is *met*. Otherwise it's *excused* if it has a fully signed
  exception for this release, *failed* if a test fails or a reviewer rejects it, there or below, and
  else *lacking evidence*. An excused requirement's gaps aren't obstacles, but they stay in its
  finding, and the sample tool prints them under its line.
- **Refusals.** A dossier with an undeclared name, a duplicate id, a cycle, a date after its own, a
  blank signer, reviewer or release name or [a similar mistake](src/validation.stet) gets a `Problem`
  in place of a report. If it has several, just one is named.
- **Blank names.** A name is *blank* if it has nothing but Unicode's white space, control characters
  (U+0000 to U+001F and U+007F to U+009F), U+200B to U+200F, U+2060 and U+FEFF. No other invisible
  character is caught. Nothing is trimmed, so U+FEFF and then "Chair" isn't the same name as "Chair".
- **Names on the page.** The report keeps names as they were given, so a tool that prints it has to
  escape them. The sample tool prints each control character, U+2028 and U+2029 as its code, as in
  `\u{a}`.

## What's proved
These hold for every dossier. The claims are in [evidence.stet](evidence.stet), and those that
compare two reports or follow a chain of dependencies are in [proved.stet](proved.stet). Their terms,
in [src/terms/](src/terms), state the rules above without calling any of the library's logic.

- **Answers.** `assess` never panics and always ends, given enough memory. It returns a report
  exactly when the dossier is [well formed](src/terms/dossiers.stet).
- **Refusals.** A refused dossier [really has](src/terms/refusals.stet) the `Problem` that it gets,
  in the very entries that are named.
- **Tests.** A requirement is supported by just those of its tests that are *valid*: they have no
  standing failure, and passed after every change that reaches a component that they cover. Each test
  is reported once, in the right state. A stale pass names the last change of each covered component
  that's been reached since it ran. A stale failure does the same, but ignores dependencies, and a
  change at its own moment.
- **No buried failure.** A test supports nothing unless, strictly after each of its failures, a
  component that it lists changed, and it passed strictly after that change.
- **Any chain.** However long the chain from a change to a component, a test that covers that
  component supports nothing until it has passed since. If a requirement's review takes in that
  component, it's met only if each of its reviewers has approved since.
- **Saying why.** `Report.indirect_changes` has one entry for each component whose last change was
  made to another, and no others. Each names that change, and a next step on a shortest chain. The
  next steps follow declared dependencies, pass only entries for the same change, and end where it
  was made.
- **Standing failures.** Every test that has one shows in a requirement's gaps or in
  `Report.unnamed_failures`, and never in both. The second has just those that no criterion names,
  once each, in the order of the dossier's tests.
- **Uncovered changes.** `Report.uncovered_changes` has one entry for each component to which an
  uncovered change was made, and no others. Each names the latest change that was made to it.
- **Met.** A requirement is met exactly when its own evidence is complete, and so is that of every
  requirement below it that has no exception in force. Complete means that each criterion has a valid
  test, none of its tests has a standing failure, each reviewer's last word is an approval that isn't
  stale, and there's at least one criterion, reviewer or child.
- **Own components.** If every requirement is met, then after each change that reaches a component
  that one of them lists, somebody has approved that requirement or one above it. A ready release
  isn't enough: if the reviewer is on an excused parent, the child can be met with the change unseen.
- **Excused.** A requirement that isn't met is excused exactly when an exception names it and this
  release, and every signer has signed that exception. There's then at least one signer, and none is
  blank. A met requirement is marked as relying on an exception exactly when evidence below it is
  incomplete.
- **Failed.** One that's neither met nor excused is failed exactly when a test fails or a rejection
  stands, in it or in a requirement below it that has no exception in force. So every ancestor of a
  failed requirement is failed or excused, and none above one that lacks evidence is met.
- **Counts.** Every requirement has exactly one finding. Each of the four counts is the number of
  findings with that status, and they add up to the number of requirements.
- **Obstacles.** A finding lists all of its requirement's [gaps](src/terms/gaps.stet) and no others.
  The obstacles are just the gaps of the findings that are failed or lack evidence, in order. So an
  excused requirement's failing test is no obstacle.
- **Verdict.** It's ready exactly when every requirement is met or excused, and exactly when no
  obstacle is listed.
- **Reruns.** They include a test for each obstacle that's an untested criterion or a stale failure.
  None is listed twice or can be left out, and each names just the requirements in which it would
  close an obstacle. If they all pass after the dossier's date, and nothing else changes, the next
  report has nothing to rerun. Failed tests and reviews may still hold the release.
- **Reserved tests.** A reserved test is a rerun only if some obstacle needs it: no unreserved test
  can close that obstacle, and no other rerun does. Reserving declared tests never gets a dossier
  refused, or changes its verdict or unnamed failures. Findings and test states follow the same
  rules whatever is reserved.
- **Signatures.** There's one for each obstacle that's a missing, stale or rejecting review or an
  unsigned exception, in the obstacles' order and with the right signer, requirement and purpose.
  There are no others.
- **Changes.** Adding changes to a dossier never turns a held release into a ready one, and never
  gets a requirement met, unless one of them answers a standing failure with a pass that's already
  there.
- **Dependencies.** Adding dependencies never turns a held release into a ready one or gets a
  requirement met. A failed test stays failed, and a stale failure stays a stale failure.

The proofs take the dossier at its word. They can't tell that a change, a run or a dependency was
left out, that a test covers more than it says, or that a signature is forged.

They also count a change as coming after a pass that has the same time. So date a build later than
the changes that are in it, or every pass on that build is stale.

## What's only tested
Examples, generated dossiers and calls from Rust check the rest:

- The wording of every message.
- The order of the reruns, of the uncovered changes and those that came through dependencies, and of
  the lists inside a finding, a rerun or a test's state, and which change is named when the rules
  leave a tie.
- That no gap, supporting test, signature or change is needlessly repeated.
- That giving the listed signatures clears their obstacles from the next report.
- That the reruns are few. They aren't always the fewest possible, but for n obstacles they're at
  most 1 + ln n times as many, and usually far closer. If tests are reserved, that goes first for the
  reserved ones that have to run, and then for the others, on the obstacles that are left. Otherwise
  all tests count as equally costly.
- That reserving tests leaves all but the reruns identical, down to order and ties, and that with
  none reserved the reruns are chosen as they were before tests could be reserved.
- Passing values to and from Rust, and the page that the Rust tool prints, including that it shows
  every gap and escapes every name.
- Size: 100,000 requirements, side by side or nested that deep, 100,000 runs of one test with as many
  changes to its component, 100,000 components in a chain, in a ring or all using one, 100,000
  reserved tests, and that time grows about in step with each of the dossier's lists.

The statuses, standing failures, stale passes, chains, uncovered changes and reruns are also compared
with [a plain model](tests/model.tests), as a check on the terms.
