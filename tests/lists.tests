// The claims say what's in a finding's lists, but not in what order, or how many times.

import random
import /evidence { assess }
import /src/dossier { Dossier, Exception, Requirement }
import /src/samples {
  any_of, approval, change, child, exception, failure, pass, rejection, spacecraft,
}
import ./generated { random_dossier }

test "gaps come in the order of tests, reviews, children and exceptions" {
  top = Requirement {
    id: "R",
    criteria: [any_of(["ping"]), any_of(["burn"])],
    reviewers: ["Bo", "Ada"],
  }

  report = assess(Dossier {
    ..spacecraft(),
    requirements: [child("T", "R", ["dock"]), top, child("S", "R", ["dock"])],
    runs: [failure("burn", 1)],
    reviews: [rejection("R", "Ada", 1)],
    exceptions: [Exception { ..exception("X", "R"), signed_by: [] }],
  })

  expect report.findings[1].gaps == [
    :test_failed("burn"),
    :untested(any_of(["ping"])),
    :review_missing("Bo"),
    :rejected_by("Ada"),
    :evidence_lacking_below("T"),
    :evidence_lacking_below("S"),
    :exception_unsigned("X", "Chair"),
    :exception_unsigned("X", "Safety"),
  ]

  expect report.reruns.map(rerun => rerun.test) == ["dock", "ping"]
  expect report.reruns[0].requirements == ["T", "S"]
}

test "nothing is listed twice" (seed: u64) {
  var rng = random.new(seed)
  for _ in 0..20 {
    dossier = random_dossier(edit rng)
    report = assess(dossier)
    expect Set.of(report.signatures).size == report.signatures.size
    for finding in report.findings {
      expect Set.of(finding.supported_by).size == finding.supported_by.size
      expect Set.of(finding.gaps).size == finding.gaps.size
    }
  }
}

// Doubles each list in which a repeat isn't refused, apart from a criterion's tests.
fn repeat_entries(edit dossier: Dossier) {
  double(edit dossier.components)
  double(edit dossier.dependencies)
  double(edit dossier.changes)
  double(edit dossier.runs)
  double(edit dossier.reviews)
  double(edit dossier.reserved_tests)
  for edit test in dossier.tests { double(edit test.components) }
  for edit one in dossier.exceptions { double(edit one.signed_by) }
  for edit requirement in dossier.requirements {
    double(edit requirement.components)
    double(edit requirement.criteria)
  }
}

fn double<T: Copy + Owned>(edit items: List<T>) { items.append(copy items) }

test "saying the same thing twice doesn't change a report" (seed: u64) {
  var rng = random.new(seed), dossier = random_dossier(edit rng)
  before = assess(dossier)
  repeat_entries(edit dossier)
  expect assess(dossier) == before

  // A gap quotes its criterion as it was given, so the reports can't be compared whole after this.
  for edit requirement in dossier.requirements {
    for edit criterion in requirement.criteria { double(edit criterion.tests) }
  }

  after = assess(dossier)
  expect after.obstacles.size == before.obstacles.size and after.reruns == before.reruns
  for i, finding in after.findings {
    expect finding.supported_by == before.findings[i].supported_by
  }
}

test "two changes at the same moment make one stale review" {
  report = assess(Dossier {
    ..spacecraft(),
    requirements: [
      Requirement { id: "R", reviewers: ["Ada"], components: ["radio"] },
      child("S", "R", ["dock"]),
    ],
    runs: [pass("dock", 7)],
    reviews: [approval("R", "Ada", 5)],
    changes: [change("CR-1", "nav", 6), change("CR-2", "radio", 6)],
  })

  expect report.findings[0].gaps == [:review_stale("Ada", "CR-2")]
}
