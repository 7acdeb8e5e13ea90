# Release Evidence Review
A library that tells a release board which spacecraft software requirements still have valid
evidence, and which reruns and signatures are holding up a release. It's written in Stet and called
from Rust. It has one function, `assess`, which stores nothing and reads no clock.

## Run it
    stet release evidence.stet --lib rust -o dist/rust
    cargo run --manifest-path hosts/rust/Cargo.toml

That builds the crate, and prints [a report](hosts/rust/tests/lander.txt) on
[a sample lander](hosts/rust/src/sample.rs). In your own program, depend on
`stet_evidence = { path = "dist/rust" }`:

```rust
use std::time::{Duration, SystemTime};
use stet_evidence::*;

fn main() -> Result<(), Box<dyn std::error::Error>> {
    let today = SystemTime::now();
    let last_month = today - Duration::from_secs(30 * 86_400);
    let report = assess(&Dossier {
        components: vec!["valve".into()],
        requirements: vec![Requirement {
            criteria: vec![Criterion { name: "thrust".into(), tests: vec!["burn".into()] }],
            ..Requirement::with_defaults("PROP-1".into())
        }],
        tests: vec![Test { id: "burn".into(), components: vec!["valve".into()] }],
        runs: vec![Run { test: "burn".into(), started_at: last_month, outcome: Outcome::Passed }],
        changes: vec![Change { id: "CR-9".into(), component: "valve".into(), made_at: today }],
        ..Dossier::with_defaults("4.2".into(), today)
    })?;

    // The valve has changed since last month's pass.
    assert_eq!(report.verdict, Verdict::Held);
    assert_eq!(report.reruns[0].test, "burn");
    Ok(())
}
```

[dossier.stet](src/dossier.stet) describes all that goes in, and [report.stet](src/report.stet) all
that comes out.

## How it judges
- **Tests.** A test's latest run counts, until a component that it covers changes. A run is taken to
  have tested the software as it stood at `started_at`, so if it used an older build, pass that
  build's time.
- **Criteria.** A requirement needs all of its criteria. A valid pass of any of a criterion's tests
  shows it, unless the latest run of another of them failed.
- **Reviews.** Each of a requirement's reviewers has to approve it after the last change to its
  components, those that its tests cover, and those of every requirement below it.
- **Nesting.** Failures and missing evidence rise to every ancestor, unless they're excused where
  they arise. An exception on a parent does nothing for its children.
- **Status.** A requirement with no gaps is *met*. Otherwise it's *excused* if it has a fully signed
  exception for this release, *failed* if a test fails or a reviewer rejects it, there or below, and
  else *lacking evidence*.
- **Refusals.** A dossier with an undeclared name, a duplicate id, a cycle, a date after its own or
  [a similar mistake](src/validation.stet) gets a `Problem` in place of a report.

## What's proved
These hold for every report that `assess` returns. The claims are in [evidence.stet](evidence.stet),
and their terms are in [terms.stet](src/terms.stet).

- A test is only cited as support if it passed after every change to the components that it covers,
  and hasn't failed since. A requirement is only met if each of its criteria has such a test, the
  latest run of none of its tests failed, and each reviewer's last word is an approval.
- A requirement is only excused by an exception that names it and this release, and that every
  signer has signed. It always has at least one signature.
- Every requirement has exactly one finding. Each of the four counts is the number of findings with
  that status, and they add up to the number of requirements.
- A requirement with a failing test or a standing rejection is failed or excused, and so is every
  ancestor of a failed one.
- The verdict is ready exactly when every requirement is met or excused, and exactly when no
  obstacle is listed.
- The reruns include a test for each listed obstacle that calls for one, and dropping any of those
  tests would leave an obstacle without one.

## What's only tested
Examples, a plain model on generated dossiers, and calls from Rust check the rest:

- That good evidence is accepted, that just the bad dossiers are refused, and that no call panics.
- Which approvals are stale, that missing evidence rises, and that a requirement which nothing
  verifies isn't met.
- That the obstacles and signatures are complete and name the right things, and that acting on the
  lists leaves only what needs a fix.
- That a change never turns a held release into a ready one.
- That the reruns are few. They aren't always the fewest possible, and all tests count as equally
  costly.
- Size: 100,000 requirements, side by side or nested that deep.
