// What the caller passes in.

// Everything that's known about one release. Its lists may be in any order.
pub data Dossier {
  // When the dossier was put together. Nothing in it may be dated later.
  as_of: Moment,
  // The name of every component that the rest of the dossier mentions.
  components: List<Text> = [],
  tests: List<Test> = [],
  changes: List<Change> = [],
  runs: List<Run> = [],
}

// A test, and the components that it covers.
pub data Test { id: Text, components: List<Text> }

// A change to one component. A change to several is listed once for each, under the same id.
pub data Change { id: Text, component: Text, made_at: Moment }

// One run of a test, on the software as it stood at `started_at`.
pub data Run { test: Text, started_at: Moment, outcome: Outcome }

pub type Outcome = passed | failed
