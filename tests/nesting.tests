import /evidence { assess }
import /src/dossier { Dossier, Requirement, Run }
import /src/report { Report }
import /src/samples { child, failure, pass, spacecraft }

// The mission has flight and comms below it, and flight has thrust. A child may be listed first.
fn mission(runs: [Run]) -> Report {
  requirements = [
    child("thrust", "flight", ["burn"]),
    child("flight", "mission", ["dock"]),
    Requirement { id: "mission" },
    child("comms", "mission", ["ping"]),
  ]

  assess(Dossier { ..spacecraft(), requirements, runs })
}

test "a parent with no tests is met when its children are" {
  report = mission([pass("burn", 1), pass("dock", 1), pass("ping", 1)])
  expect report.verdict == :ready and report.counts.met == 4
}

test "a failure reaches every ancestor, even one whose own test passes, and no sibling" {
  findings = mission([failure("burn", 1), pass("dock", 1), pass("ping", 1)]).findings
  expect findings.map(finding => finding.status) == [:failed, :failed, :failed, :met]
  expect findings[1].gaps == [:failure_below("thrust")]
  expect findings[2].gaps == [:failure_below("flight")]
}

test "a parent's failure doesn't reach its child" {
  findings = mission([pass("burn", 1), failure("dock", 1), pass("ping", 1)]).findings
  expect findings.map(finding => finding.status) == [:met, :failed, :failed, :met]
}

test "missing evidence rises too, and a failure outranks it" {
  expect mission([pass("burn", 1), pass("dock", 1)]).findings[2].status == :lacking_evidence
  top = mission([failure("burn", 1)]).findings[2]
  expect top.status == :failed
  expect top.gaps == [:failure_below("flight"), :evidence_lacking_below("comms")]
}
