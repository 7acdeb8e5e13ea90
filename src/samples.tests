// Short ways to write a dossier's records in tests. Times are in seconds.

import ./dossier {
  Change, Criterion, Dependency, Dossier, Exception, Requirement, Review, Run, Test,
}

// One requirement, and three tests that have never run.
pub fn spacecraft() -> Dossier {
  Dossier {
    release: "2.0",
    as_of: at(100),
    exception_signers: ["Chair", "Safety"],
    components: ["nav", "valve", "radio"],
    requirements: [requirement("R", ["burn", "dock"])],
    tests: [
      Test { id: "burn", components: ["nav", "valve"] },
      Test { id: "dock", components: ["nav"] },
      Test { id: "ping", components: ["radio"] },
    ],
  }
}

// One requirement, which only "burn" can show. Each test covers a component of its own.
pub fn thruster() -> Dossier {
  Dossier {
    ..spacecraft(),
    components: ["valve", "radio"],
    requirements: [
      Requirement { id: "R", criteria: [Criterion { name: "thrust", tests: ["burn"] }] },
    ],
    tests: [Test { id: "burn", components: ["valve"] }, Test { id: "ping", components: ["radio"] }],
  }
}

// The same, but the valve uses a filter, which uses maths.
pub fn layered_thruster() -> Dossier {
  Dossier {
    ..thruster(),
    components: ["valve", "radio", "filter", "maths"],
    dependencies: [dependency("valve", "filter"), dependency("filter", "maths")],
  }
}

pub fn dependency(user: Str, used: Str) -> Dependency { Dependency { user, used } }

// A requirement with one criterion, which any of these tests can show.
pub fn requirement(id: Str, tests: [Text]) -> Requirement {
  Requirement { id, criteria: [any_of(tests)] }
}

// A requirement that needs each of these tests.
pub fn child(id: Str, parent: Str, tests: [Text] = []) -> Requirement {
  Requirement { id, parent, criteria: tests.map(test => any_of([test])) }
}

pub fn any_of(tests: [Text]) -> Criterion { Criterion { name: tests.join(" or "), tests } }

pub fn at(second: u8) -> Moment { Moment.from_seconds(second) }

pub fn change(id: Str, component: Str, second: u8) -> Change {
  Change { id, component, made_at: at(second) }
}

pub fn pass(test: Str, second: u8) -> Run { Run { test, started_at: at(second), outcome: :passed } }

pub fn failure(test: Str, second: u8) -> Run {
  Run { test, started_at: at(second), outcome: :failed }
}

pub fn approval(id: Str, reviewer: Str, second: u8) -> Review {
  Review { requirement: id, reviewer, signed_at: at(second), decision: :approved }
}

pub fn rejection(id: Str, reviewer: Str, second: u8) -> Review {
  Review { ..approval(id, reviewer, second), decision: :rejected }
}

// A fully signed exception for the spacecraft's release.
pub fn exception(id: Str, excused: Str) -> Exception {
  Exception { id, requirement: excused, release: "2.0", signed_by: ["Safety", "Chair"] }
}
