import /evidence { assess }
import /src/dossier { Dossier, Exception, Requirement, Test }
import /src/report { Rerun, Signature }
import /src/samples {
  approval, change, exception, failure, pass, rejection, requirement, spacecraft, thruster,
}

// "dock" can show both requirements.
fn overlapping() -> Dossier {
  requirements = [requirement("R", ["burn", "dock"]), requirement("S", ["ping", "dock"])]
  Dossier { ..spacecraft(), requirements }
}

test "one rerun serves two requirements" {
  expect assess(overlapping()).reruns == [Rerun { test: "dock", requirements: ["R", "S"] }]
}

test "two tests of the whole craft are rerun in place of ten subsystems' own" {
  var dossier = Dossier { ..spacecraft(), requirements: [] }
  dossier.tests = ["boot", "mission"].map(id => Test { id, components: ["nav"] })
  for subsystem in 0..10 {
    bench = "bench {subsystem}"
    dossier.tests.push(Test { id: bench, components: ["nav"] })
    dossier.requirements.push(requirement("{subsystem} starts", [bench, "boot"]))
    for job in 0..10 {
      dossier.requirements.push(requirement("{subsystem} does {job}", [bench, "mission"]))
    }
  }

  expect assess(dossier).reruns.map(rerun => rerun.test) == ["boot", "mission"]
}

test "nothing is rerun for a requirement that's met or excused" {
  dossier = Dossier { ..overlapping(), runs: [pass("burn", 1)], exceptions: [exception("X", "S")] }
  expect assess(dossier).reruns == []
}

test "a failed test is rerun once the software has changed, whatever else has passed" {
  var dossier = Dossier { ..overlapping(), runs: [failure("burn", 1), pass("dock", 1)] }
  expect assess(dossier).reruns == []
  dossier.changes.push(change("CR-1", "valve", 2))
  expect assess(dossier).reruns == [Rerun { test: "burn", requirements: ["R"] }]
}

test "missing, stale and rejecting signatures are listed, until an exception is in force" {
  var dossier = Dossier {
    ..spacecraft(),
    requirements: [
      Requirement { id: "R", reviewers: ["Ada", "Bo", "Cy", "Di"], components: ["nav"] },
    ],
    changes: [change("CR-1", "nav", 5)],
    reviews: [approval("R", "Bo", 4), approval("R", "Cy", 6), rejection("R", "Di", 6)],
    exceptions: [Exception { ..exception("X", "R"), signed_by: ["Safety"] }],
  }

  expect assess(dossier).signatures == [
    Signature { signer: "Ada", requirement: "R", purpose: :review },
    Signature { signer: "Bo", requirement: "R", purpose: :review },
    Signature { signer: "Di", requirement: "R", purpose: :review },
    Signature { signer: "Chair", requirement: "R", purpose: :exception("X") },
  ]

  dossier.exceptions[0].signed_by.push("Chair")
  expect assess(dossier).signatures == []
}

test "a reviewer who rejected is asked to sign, and the rejection stands until she approves" {
  var dossier = Dossier {
    ..thruster(),
    runs: [pass("burn", 4)],
    reviews: [rejection("R", "Ada", 2)],
  }

  dossier.requirements[0].reviewers = ["Ada", "Bo"]
  if each(true, false) { dossier.changes.push(change("CR-1", "valve", 3)) }
  report = assess(dossier)
  expect report.verdict == :held and report.findings[0].status == :failed and report.reruns == []
  expect report.signatures == [
    Signature { signer: "Ada", requirement: "R", purpose: :review },
    Signature { signer: "Bo", requirement: "R", purpose: :review },
  ]

  dossier.reviews += [approval("R", "Ada", 5), approval("R", "Bo", 5)]
  expect assess(dossier).verdict == :ready
}
