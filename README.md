# Release Evidence Review
A release board needs to know whether last month's tests still say anything about today's spacecraft
software. This library tells it which requirements still have valid evidence, and which reruns and
signatures are holding up the release.

It's written in Stet and called from Rust, and it has one function, `assess`. You pass in a
[dossier](src/dossier.stet) of requirements, tests, changes, runs, reviews and exceptions, and get
back a [report](src/report.stet). The library stores nothing and reads no clock, and the decision
stays with the board.

## Run it
These commands build the crate, and run a sample tool that prints
[a one-page report](hosts/rust/tests/lander.txt) on [a lander](hosts/rust/src/sample.rs).

    stet release evidence.stet --lib rust -o dist/rust
    cargo run --manifest-path hosts/rust/Cargo.toml

To call it yourself, add `stet_evidence = { path = "dist/rust" }` to your dependencies, with the
path from your own Cargo.toml. In this program, a test passed last month, but the valve that it
covers has changed since.

```rust
use std::time::{Duration, SystemTime};
use stet_evidence::*;

fn main() -> Result<(), Box<dyn std::error::Error>> {
    let today = SystemTime::now();
    let last_month = today - Duration::from_secs(30 * 86_400);
    let report = assess(&Dossier {
        components: vec!["valve".into()],
        requirements: vec![Requirement {
            criteria: vec![Criterion { name: "thrust".into(), tests: vec!["burn".into()] }],
            ..Requirement::with_defaults("PROP-1".into())
        }],
        tests: vec![Test { id: "burn".into(), components: vec!["valve".into()] }],
        runs: vec![Run { test: "burn".into(), started_at: last_month, outcome: Outcome::Passed }],
        changes: vec![Change { id: "CR-9".into(), component: "valve".into(), made_at: today }],
        ..Dossier::with_defaults("4.2".into(), today)
    })?;

    println!("Verdict: {:?}", report.verdict);
    for obstacle in &report.obstacles {
        println!("{}: {}", obstacle.requirement, obstacle.gap);
    }
    for rerun in &report.reruns {
        println!("Rerun {}", rerun.test);
    }
    Ok(())
}
```

It prints this:

```text
Verdict: Held
PROP-1: no valid test shows thrust
Rerun burn
```

## The four statuses
A requirement is verified by tests, by reviewers, by the requirements below it, or by a mix of
those. Anything that's missing or wrong there is a *gap*. Each requirement gets exactly one status.

- It's **met** if it has no gaps.
- It's **excused** if it has gaps, but also a fully signed exception for this release.
- It's **failed** if it isn't excused, and a test fails or a reviewer rejects it, there or below it.
- It's **lacking evidence** if it has any other gaps, such as a test that's out of date.

Failures and missing evidence rise to every requirement above, unless they're excused where they
arise. An exception on a parent does nothing for its children.

The release is *ready* if every requirement is met or excused, and otherwise it's *held*. The gaps
of the requirements that hold it are its *obstacles*, and the report lists the reruns and signatures
that they're waiting for. An excused requirement's gaps aren't obstacles, but stay in its finding.

## The finer points
### When evidence goes stale
A change *reaches* the component that it was made to, and all that use that one, directly or through
others. You say that one component uses another with a `Dependency`. A test's latest pass is *valid*
until a change reaches a component that the test covers, and then it's *stale*.

A requirement needs all of its criteria. A valid pass of any of a criterion's tests shows it, unless
another of them has a standing failure. Each of the requirement's reviewers also has to approve it,
after every change that reaches the components that it lists, those that its tests cover, or those
of any requirement below it.

### When a failure is answered
A test can't just be rerun until it passes. Its failure *stands* until a component that the test
lists changes strictly after the failure, and the test passes strictly after that change. Until then
it supports nothing. If nothing that it lists has changed since its latest failure, it *fails*, and
needs a fix or an exception. Otherwise the failure is stale, and that very test has to be rerun.

Dependencies make no difference to a failure, or a nightly change to logging would answer them all.
Where the fix really was in shared code, add that component to the test's list.

### Which tests are rerun
The reruns are a compact set of tests that would close every gap that a rerun can close. To save a
scarce rig, put the ids of the tests that need it in `reserved_tests`. The reruns are then chosen
from the other tests, even if that takes more of them. A reserved test is still rerun if all of a
criterion's tests are reserved, or if its own failure has to be retested.

### What else the report lists
Three lists are there for the board to read, and don't hold the release.

- `unnamed_failures` has the tests that have a standing failure, but that no criterion names.
- `uncovered_changes` has the components whose changes reach nothing that a requirement lists, and
  nothing that a criterion's tests cover.
- `indirect_changes` has the components whose last change came through dependencies, with the next
  step on a shortest chain to that change.

### What the caller has to do
Date a change by when it entered the software under test, and a run by the build that it tested. A
change at the very moment of a pass makes it stale, so date a build later than the changes that are
in it. Leave out a run that the board has voided, since every run in the dossier counts.

A dossier with an undeclared name, a cycle of requirements, a date after its own or
[a similar mistake](src/validation.stet) gets a `Problem` in place of a report. Reports and problems
keep names as they were given, so a tool that prints them has to escape them, as the sample one
does.

[NOTES.md](NOTES.md) has the rules for ties, repeats and other rare cases.

## Limits
The library takes the dossier at its word. It can't tell that a change, a run or a dependency was
left out, that a test covers more than it says, or that a signature is forged. A board should also
know of these limits.

- A criterion's tests are alternatives even if they cover different components, so a changed
  component can go untested.
- Once a shared component is on a test's list, any change to it can answer that test's failure.
- A repeated change id isn't refused. So a change that's entered again with a later date is another
  change, and can answer a failure.
- An approval covers a child that was added after it, since requirements have no dates.
- A former reviewer's review has to be left out of the dossier, and that drops her rejection.
- If the only reviewer of a requirement's components is on an excused parent, the release can be
  ready although nobody has seen a change to them.

## What's proved
These statements hold for every dossier. The claims in [evidence.stet](evidence.stet) say what a
report is, and those in [proved.stet](proved.stet) follow from them. Their [terms](src/terms) state
the rules above without calling any of the library's logic.

**The three rules of [the brief](SPEC.md) hold.** A test never supports a release if a change has
reached a component that it covers since it last passed, however long the chain of dependencies. An
exception covers only its named requirement and release, and only once every signer has signed it.
Every requirement is counted exactly once, under one of the four statuses.

**The findings and the verdict are exact.** Each requirement has the status that the rules above
call for, and its finding lists all of its gaps and valid tests, and no others. Each test is
reported in its true state, with the changes that made it stale. The obstacles are just the gaps of
the requirements that are failed or lack evidence, and the release is ready exactly when there are
none.

**Nothing bad is hidden.** A test with a standing failure supports nothing, and shows either in a
requirement's gaps or in `unnamed_failures`. A failure that isn't excused shows in every requirement
above it, and nothing is met above a requirement that lacks evidence. No requirement is met with a
missing or stale review, and if all are met, then after each change that reaches a component that
one lists, somebody has approved that requirement or one above it. The lists of unnamed failures,
uncovered changes and indirect changes have just the entries that they should, and each chain of
dependencies in them is real and ends where its change was made.

**The reruns and signatures are the ones that are needed.** No rerun can be left out, and if they
all pass after the dossier's date and nothing else changes, the next report has nothing to rerun. A
reserved test is only listed for an obstacle that no unreserved test and no other rerun can close.
There's one signature for each obstacle that's a missing, stale or rejecting review or an unsigned
exception, and there are no others.

**Changes, dependencies and reservations don't help a release.** Adding changes or dependencies
never gets a requirement met or turns a held release into a ready one, unless a change answers a
failure with a pass that's already in the dossier. A dependency never clears a failure. Reserving
declared tests never gets a dossier refused or changes its verdict, and findings and test states
follow the same rules whatever is reserved.

**Every dossier gets an answer.** `assess` never panics and always ends, given enough memory. It
returns a report exactly when the dossier is [well formed](src/terms/dossiers.stet), and a refused
dossier really has the problem that it's refused for.

## What's only tested
Examples, generated dossiers and calls from Rust check the rest. They also compare reports with
[a slow, plain model](tests/model.tests), as a check on the terms.

- It's only tested that the reruns are few. They aren't always the fewest possible, but for n
  obstacles and no reserved tests they're at most 1 + ln n times as many, and usually far closer.
- It's only tested that giving the listed signatures clears their obstacles, and that reserving
  tests leaves all but the reruns identical, down to order and ties.
- The wording of messages is only tested. So are the order of the reruns, of the two lists of
  changes and of the lists inside an entry, which change is named in a tie, and that nothing is
  needlessly repeated.
- The sample tool's page, the passing of values to and from Rust, and the example above are only
  tested.
- Size is only tested. Dossiers with 100,000 requirements, runs, components or reserved tests get a
  report, however deeply they're nested or chained, and time grows about in step with each list.

To check all of it, run `stet prove --thorough` and then `stet test --thorough --scripts`.
