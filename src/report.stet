// What the caller gets back.

import ./dossier { Criterion, Outcome }

// What a dossier's evidence says about its release.
pub data Report {
  verdict: Verdict,
  counts: Counts,
  // Everything that holds up the release, in the order of the requirements.
  obstacles: List<Obstacle>,
  // A compact set of tests that would close every `untested` and `failure_not_retested` obstacle by
  // passing. None of them can be left out, and a reserved one is only here for an obstacle that no
  // unreserved test can close.
  reruns: List<Rerun>,
  // One for each obstacle that's a missing, stale or rejecting review, or an unsigned exception, in
  // order.
  signatures: List<Signature>,
  // One for each requirement, in the dossier's order.
  findings: List<Finding>,
  // One for each test, in the dossier's order.
  tests: List<TestFinding>,
  // The tests that have a standing failure, stale or not, and that no criterion names, in the
  // dossier's order. They don't hold up the release.
  unnamed_failures: List<Text>,
  // One for each component whose last change was made to another, in the order in which the dossier
  // first lists them, whether or not any evidence went stale.
  indirect_changes: List<IndirectChange>,
  // One for each component to which an uncovered change was made, in the order in which the dossier
  // first lists them. They don't hold up the release.
  uncovered_changes: List<UncoveredChange>,
}

// A release is ready if it has no obstacles.
pub type Verdict = ready | held

// How many requirements have each status.
pub data Counts { met: Size, excused: Size, failed: Size, lacking_evidence: Size }

// A gap that holds up the release.
pub data Obstacle { requirement: Text, gap: Gap }

// A test to run, and the requirements in which its passing would close a gap.
pub data Rerun { test: Text, requirements: List<Text> }

// A signature that a requirement is waiting for.
pub data Signature { signer: Text, requirement: Text, purpose: Purpose }

// What has to be signed: a review, or the exception with this id.
pub type Purpose = review | exception(Text)

// Where one requirement stands.
pub data Finding {
  requirement: Text,
  status: Status,
  // Those of its own tests that are valid evidence.
  supported_by: List<Text>,
  // Why it isn't met. If it's excused, the exception covers these for this requirement alone, so
  // whatever is wrong below it still holds up the release.
  gaps: List<Gap>,
  // Whether it's only met because a requirement somewhere below it is excused.
  relies_on_exception: Bool,
}

pub type Status =
  // It has no gaps.
  | met
  // It has gaps, and the exception with this id is in force for it.
  | excused(Text)
  // At least one of its gaps is a failure.
  | failed
  // It has gaps, but none is a failure.
  | lacking_evidence

pub fn Status.holds_up_release(self) -> Bool { self is :failed | :lacking_evidence }

// A reason why a requirement isn't met.
pub type Gap =
  // This test has failed on today's software, whether or not it has also passed.
  | test_failed(Text)
  // This test failed, and hasn't run since a component that it covers then changed.
  | failure_not_retested(Text)
  // Each of the criterion's tests has never run, or has only a stale pass.
  | untested(Criterion)
  // This reviewer's latest decision is a rejection.
  | rejected_by(Text)
  // This reviewer hasn't signed.
  | review_missing(Text)
  // The reviewer approved, but not after this change.
  | review_stale(reviewer: Text, change: Text)
  // The requirement has no criteria, no reviewers and no children.
  | nothing_verifies_it
  // This child has failed, or a requirement below it has.
  | failure_below(Text)
  // This child lacks evidence, or a requirement below it does, and none of them has failed.
  | evidence_lacking_below(Text)
  // This exception would excuse the requirement's other gaps, but lacks this signature.
  | exception_unsigned(exception: Text, signer: Text)

Gap is Shown {
  fn text(self) -> Text {
    match self {
      :test_failed(test) => "test {test} fails"
      :failure_not_retested(test) => "test {test} failed, and hasn't run since the software changed"
      :untested(criterion) => "no valid test shows {criterion.name}"
      :rejected_by(reviewer) => "{reviewer} rejected it"
      :review_missing(reviewer) => "{reviewer} hasn't reviewed it"
      :review_stale(reviewer, change) => "{reviewer} hasn't approved it since change {change}"
      :nothing_verifies_it => "it has no criteria, reviewers or children"
      :failure_below(child) => "there's a failure in or below {child}"
      :evidence_lacking_below(child) => "evidence is lacking in or below {child}"
      :exception_unsigned(exception, signer) => "{signer} hasn't signed exception {exception}"
    }
  }
}

// Whether the gap is evidence against the requirement, and not just a lack of evidence for it.
pub fn Gap.is_failure(self) -> Bool {
  self is :test_failed(_) | :rejected_by(_) | :failure_below(_)
}

pub data TestFinding { test: Text, state: TestState }

// What a test's runs say about today's software. A failure stands until a component that the test
// lists is itself changed strictly later, and the test passes after that. The run that counts is
// the latest failure if one stands, and otherwise the latest pass.
pub type TestState =
  | never_run
  | passed
  | failed
  // `changes` has the id of each covered component's last change, if that's at or after the run.
  // For a pass, that may have come through dependencies. For a failure, they're ignored, and the
  // change has to be strictly later.
  | stale(outcome: Outcome, changes: List<Text>)

// Whether the test has a standing failure, stale or not.
pub fn TestState.is_standing_failure(self) -> Bool { self is :failed | :stale(:failed, _) }

// A component's last change, which came through its dependencies.
pub data IndirectChange {
  component: Text,
  // The change's id.
  change: Text,
  // The component that the change was made to.
  changed: Text,
  // The one that `component` uses directly, on a shortest chain to `changed`. Unless it's `changed`
  // itself, it has an entry for the same change.
  next_step: Text,
}

// A change that reaches no component that a requirement lists, and none that's covered by a test
// which a criterion names.
pub data UncoveredChange {
  component: Text,
  // The id of the latest change that was made to it.
  change: Text,
}
