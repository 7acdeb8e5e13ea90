// Reviews the evidence for a release of spacecraft software. The caller stores the evidence, and
// the board makes the decision.

import ./src/dossier { Dossier }
import ./src/freshness
import ./src/report { Report, TestFinding }
import ./src/validation { Problem, validate }

// Says what the dossier's evidence is still worth.
export fn assess(dossier: Dossier) -> Report fails Problem {
  validate(dossier)
  states = freshness.test_states(dossier)
  Report { tests: states.map((test, state) => TestFinding { test, state }) }
}
