// The terms that the claims use. Each is stated on what the caller passes in or gets back, and
// calls none of the code that it judges.

part terms/dossiers
part terms/refusals
part terms/nesting
part terms/dependencies
part terms/runs
part terms/reviews
part terms/exceptions
part terms/uncovered
part terms/statuses
part terms/gaps
part terms/obstacles
part terms/signatures
part terms/comparisons
part proofs/nesting
part proofs/dependencies
part proofs/statuses
part proofs/reruns
part proofs/reserved

import ./dossier { Change, Dependency, Dossier, Exception, Outcome, Requirement, Review, Run, Test }
import ./report {
  Counts, Finding, Gap, IndirectChange, Obstacle, Rerun, Signature, Status, TestFinding, TestState,
  UncoveredChange,
}
import ./validation { Entry, Problem }
