import /evidence { assess }
import /src/dossier { Dossier, Exception, Requirement, Run }
import /src/report { Counts, Report, Status }
import /src/samples { child, exception, failure, pass, spacecraft, thruster }

// Thrust is below flight, which is below the mission. Only thrust has a test.
fn mission(exceptions: [Exception], runs: [Run] = [failure("burn", 1)]) -> Report {
  requirements = [
    Requirement { id: "mission" },
    child("flight", "mission"),
    child("thrust", "flight", ["burn"]),
  ]
  assess(Dossier { ..spacecraft(), requirements, runs, exceptions })
}

fn statuses(report: Report) -> List<Status> { report.findings.map(finding => finding.status) }

test "an excused failure stays in its finding, but holds nothing up" {
  report = mission([exception("X", "thrust")])
  expect report.verdict == :ready and report.obstacles == []
  expect statuses(report) == [:met, :met, :excused("X")]
  expect report.counts == Counts { met: 2, excused: 1, failed: 0, lacking_evidence: 0 }
  expect report.findings[2].gaps == [:test_failed("burn")]
  expect report.findings.map(finding => finding.relies_on_exception) == [true, true, false]
}

test "missing evidence can be excused too" {
  expect statuses(mission([exception("X", "thrust")], [])) == [:met, :met, :excused("X")]
}

test "an exception covers neither the requirement below its own nor the one above" {
  report = mission([exception("X", "flight")])
  expect report.verdict == :held and statuses(report) == [:failed, :excused("X"), :failed]
}

test "an exception for another release does nothing" {
  expect mission([Exception { ..exception("X", "thrust"), release: "1.0" }]) == mission([])
}

test "an exception that lacks a signature does nothing but ask for it" {
  pending = Exception { ..exception("X", "thrust"), signed_by: ["Chair", "Chair", "Intern"] }
  thrust = mission([pending]).findings[2]
  expect thrust.status == :failed
  expect thrust.gaps == [:test_failed("burn"), :exception_unsigned("X", "Safety")]
}

test "two exceptions can't pool their signatures, and don't spoil a complete one" {
  halves =
    ["Chair", "Safety"].map(name => Exception { ..exception(name, "thrust"), signed_by: [name] })
  expect mission(halves).findings[2].status == :failed
  expect mission(halves + [exception("X", "thrust")]).findings[2].status == :excused("X")
}

test "a requirement that's met needs no exception, signed or not" {
  passed = [pass("burn", 1)]
  expect mission([exception("X", "thrust")], passed) == mission([], passed)
  expect mission([Exception { ..exception("X", "thrust"), signed_by: [] }], passed)
    == mission([], passed)
}

test "a blank signature is ignored, and no name is trimmed" {
  var dossier = Dossier {
    ..thruster(),
    runs: [failure("burn", 1)],
    exception_signers: ["Chair"],
    exceptions: [Exception { ..exception("X", "R"), signed_by: ["", "Chair"] }],
  }

  expect statuses(assess(dossier)) == [:excused("X")]
  expect statuses(assess(Dossier { ..dossier, exception_signers: ["Chair "] })) == [:failed]
  dossier.exceptions[0].signed_by = ["", " Chair"]
  expect statuses(assess(dossier)) == [:failed]
}

test "a signer whose name starts with a byte order mark is someone else" {
  var dossier = Dossier {
    ..thruster(),
    exception_signers: ["\u{feff}Chair"],
    exceptions: [exception("X", "R")],
  }

  expect statuses(assess(dossier)) == [:lacking_evidence]
  dossier.exceptions[0].signed_by.push("\u{feff}Chair")
  expect statuses(assess(dossier)) == [:excused("X")]
}
