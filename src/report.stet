// What the caller gets back.

import ./dossier { Outcome }

pub data Report {
  // One for each test, in the dossier's order.
  tests: List<TestFinding>,
}

pub data TestFinding { test: Text, state: TestState }

// What a test's latest run says about today's software.
pub type TestState =
  | never_run
  | passed
  | failed
  // `changes` has the id of the latest change to each covered component that changed since the run.
  | stale(outcome: Outcome, changes: List<Text>)
