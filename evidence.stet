// Reviews the evidence for a release of spacecraft software. The caller stores the evidence, and
// the board makes the decision.

import ./src/dossier { Dossier }
import ./src/freshness
import ./src/report { Report, TestFinding }

// Says what the dossier's evidence is still worth.
export fn assess(dossier: Dossier) -> Report {
  states = freshness.test_states(dossier)
  Report { tests: states.map((test, state) => TestFinding { test, state }) }
}
