// What the caller passes in.

// Everything that's known about one release. Its lists may be in any order.
pub data Dossier {
  // The name of the release that's under review. It may not be blank.
  release: Text,
  // When the dossier was put together. Nothing in it may be dated later.
  as_of: Moment,
  // The name of every component that the rest of the dossier mentions.
  components: List<Text> = [],
  dependencies: List<Dependency> = [],
  requirements: List<Requirement> = [],
  tests: List<Test> = [],
  changes: List<Change> = [],
  runs: List<Run> = [],
  reviews: List<Review> = [],
  // Those for other releases are ignored.
  exceptions: List<Exception> = [],
  // All of these people have to sign an exception before it's in force.
  exception_signers: List<Text> = [],
  // The ids of the tests that need something scarce, such as a rig. One is only a rerun if no
  // unreserved test can close some gap. A repeat counts once.
  reserved_tests: List<Text> = [],
}

// One component uses another, and is taken to have always done so. Repeats and rings are allowed,
// and a component may use itself.
pub data Dependency { user: Text, used: Text }

// Something that the software has to do.
pub data Requirement {
  id: Text,
  // The id of the requirement that this one is a part of.
  parent: Text? = none,
  // All of these have to be shown by tests.
  criteria: List<Criterion> = [],
  // All of these people have to approve it.
  reviewers: List<Text> = [],
  // What the reviewers look at, beyond the components that its tests cover and those of the
  // requirements below it. A change that reaches any of them makes an approval stale. If there are
  // any, it or a requirement above it has to have a reviewer.
  components: List<Text> = [],
}

// Returns the tests that its criteria name, each once.
pub fn Requirement.tests(self) -> List<Text> {
  claim every test in result {
    any criterion in @criteria { criterion.tests.has(test) }
  }

  claim every criterion in @criteria {
    every test in criterion.tests { result.has(test) }
  }

  var tests = Set<Text>()
  @add_tests_to(edit tests)
  tests.into_list()
}

// Adds the tests that its criteria name.
pub fn Requirement.add_tests_to(self, edit tests: Set<Text>) {
  claim every test: Text {
    tests.has(test)
      == ((old tests).has(test) or any criterion in @criteria { criterion.tests.has(test) })
  }

  for criterion in @criteria { tests.extend(criterion.tests) }
}

// One thing to show. A valid pass of any of its tests shows it, unless another's failure stands.
pub data Criterion { name: Text, tests: List<Text> }

// A test, and the components that it covers.
pub data Test { id: Text, components: List<Text> }

// A change to one component. A change to several is listed once for each, under the same id.
// `made_at` is when it entered the software under test, since any later run is taken to include it.
pub data Change { id: Text, component: Text, made_at: Moment }

// One run of a test, on the software as it stood at `started_at`.
pub data Run { test: Text, started_at: Moment, outcome: Outcome }

pub type Outcome = passed | failed

// A reviewer's signed decision on a requirement.
pub data Review { requirement: Text, reviewer: Text, signed_at: Moment, decision: Decision }

pub type Decision = approved | rejected

// Lets one release go ahead although one requirement isn't met.
pub data Exception { id: Text, requirement: Text, release: Text, signed_by: List<Text> }
