// Short ways to write a dossier's records in tests. Times are in seconds.

import ./dossier { Change, Dossier, Run, Test }

// Three tests that have never run.
pub fn spacecraft() -> Dossier {
  Dossier {
    as_of: at(100),
    components: ["nav", "valve", "radio"],
    tests: [
      Test { id: "burn", components: ["nav", "valve"] },
      Test { id: "dock", components: ["nav"] },
      Test { id: "ping", components: ["radio"] },
    ],
  }
}

pub fn at(second: u8) -> Moment { Moment.from_seconds(second) }

pub fn change(component: Str, second: u8) -> Change {
  Change { id: "{component}@{second}", component, made_at: at(second) }
}

pub fn pass(test: Str, second: u8) -> Run { Run { test, started_at: at(second), outcome: :passed } }

pub fn failure(test: Str, second: u8) -> Run {
  Run { test, started_at: at(second), outcome: :failed }
}
