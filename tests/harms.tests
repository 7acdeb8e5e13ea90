// Things that would mislead a board, tried on generated dossiers. Each compares two assessments.

import random
import /evidence { assess }
import /src/dossier { Dossier }
import /src/report { Report }
import /src/samples { approval, change, exception, pass }
import ./generated {
  components, random_change, random_dependency, random_dossier, random_layered_dossier,
}
import ./model { would_answer_a_failure }

test "only a change that answers a failure can get a requirement met, or a release ready" (
  seed: u64,
) {
  var rng = random.new(seed)
  for _ in 0..20 {
    var dossier = random_dossier(edit rng)
    before = assess(dossier)
    added = random_change(components[rng.below(components.size)], edit rng)
    if would_answer_a_failure(dossier, added) { continue }
    dossier.changes.push(added)
    after = assess(dossier)
    expect before.verdict == :ready or after.verdict == :held
    for i, finding in after.findings {
      expect before.findings[i].status is :met or finding.status is not :met
    }
  }
}

test "a new dependency gets nothing met or ready, and leaves each failure as it was" (seed: u64) {
  var rng = random.new(seed)
  for _ in 0..10 {
    var dossier = random_layered_dossier(edit rng)
    before = assess(dossier)
    dossier.dependencies.push(random_dependency(dossier.components, edit rng))
    after = assess(dossier)
    expect before.verdict == :ready or after.verdict == :held
    for i, finding in after.findings {
      expect before.findings[i].status is :met or finding.status is not :met
    }

    for i, found in before.tests {
      if found.state is :failed | :stale(:failed, _) { expect after.tests[i] == found }
    }
  }
}

test "trying a failed test again changes nothing, if the software is the same" (seed: u64) {
  var rng = random.new(seed), dossier = random_dossier(edit rng)
  before = assess(dossier)
  for found in before.tests {
    if found.state is :failed { dossier.runs.push(pass(found.test, 50)) }
  }

  expect assess(dossier) == before
}

test "no test supports anything once every component has changed" (seed: u64) {
  var rng = random.new(seed), dossier = random_dossier(edit rng)
  for component in components { dossier.changes.push(change("new", component, 5)) }
  expect assess(dossier).findings.all(finding => finding.supported_by.is_empty())
}

test "a new change is either listed as uncovered, or sets some requirement's evidence back" (
  seed: u64,
) {
  var rng = random.new(seed), dossier = random_layered_dossier(edit rng)
  dossier.runs = dossier.tests.map(test => pass(test.id, 10))
  dossier.reviews = dossier.requirements.flat_map(requirement => {
    requirement.reviewers.map(name => approval(requirement.id, name, 10))
  })

  before = assess(dossier)
  for component in dossier.components {
    after = assess(Dossier { ..dossier, changes: dossier.changes + [change("new", component, 20)] })
    is_listed = after.uncovered_changes.any(entry => entry.component == component)
    expect is_listed == (after.findings == before.findings)
  }
}

test "an exception never clears a gap in another requirement's own evidence" (seed: u64) {
  var rng = random.new(seed), dossier = random_dossier(edit rng)
  before = assess(dossier)
  dossier.exceptions.push(exception("new", "R0"))
  after = assess(dossier)
  for obstacle in before.obstacles {
    // R0 has no parent, so no other requirement gets a gap from it.
    expect after.obstacles.has(obstacle) == (obstacle.requirement != "R0")
  }
}

test "reserving tests changes nothing but the reruns" (seed: u64) {
  var rng = random.new(seed)
  for _ in 0..10 {
    dossier = random_layered_dossier(edit rng)
    before = assess(Dossier { ..dossier, reserved_tests: [] })
    expect Report { ..assess(dossier), reruns: before.reruns } == before
  }
}

test "a reserved rerun is still needed after every unreserved test has passed" (seed: u64) {
  var rng = random.new(seed)
  for _ in 0..10 {
    dossier = random_dossier(edit rng)
    booked = assess(dossier).reruns
      .map(rerun => rerun.test)
      .filter(test => dossier.reserved_tests.has(test))
    for skipped in booked {
      others = dossier.tests
        .map(test => test.id)
        .filter(id => id != skipped and (booked.has(id) or not dossier.reserved_tests.has(id)))
      runs = dossier.runs + others.map(id => pass(id, 50))
      after = assess(Dossier { ..dossier, runs })
      expect after.reruns.size == 1

      // Another reserved test may take its place, but only one that closes all the same gaps.
      listed = after.reruns[0].test
      expect dossier.reserved_tests.has(listed)
      for obstacle in after.obstacles {
        if obstacle.gap is :failure_not_retested(test) { expect test == skipped and test == listed }
        if obstacle.gap is :untested(criterion) {
          expect criterion.tests.has(skipped) and criterion.tests.has(listed)
        }
      }
    }
  }
}

// Passes each rerun and gives each signature that the report asks for.
fn follow(report: Report, edit dossier: Dossier) {
  for rerun in report.reruns { dossier.runs.push(pass(rerun.test, 50)) }
  for signature in report.signatures {
    match signature.purpose {
      :review => dossier.reviews.push(approval(signature.requirement, signature.signer, 50))
      :exception(id) => {
        edit pending =
          dossier.exceptions.first_where(one => one.id == id) else panic("no such exception")
        pending.signed_by.push(signature.signer)
      }
    }
  }
}

test "after the listed reruns and signatures, only what needs a fix is left" (seed: u64) {
  var rng = random.new(seed)
  for _ in 0..20 {
    var dossier = random_dossier(edit rng)
    before = assess(dossier)
    follow(before, edit dossier)
    after = assess(dossier)
    expect after.reruns == [] and after.signatures == []
    for obstacle in after.obstacles {
      if obstacle.gap is :failure_below(_) | :evidence_lacking_below(_) { continue }
      expect obstacle.gap is :test_failed(_) | :nothing_verifies_it
      expect before.obstacles.has(obstacle)
    }
  }
}

test "the order of the evidence doesn't affect a status or an action" (seed: u64) {
  var rng = random.new(seed), dossier = random_dossier(edit rng)
  before = assess(dossier)
  rng.shuffle(edit dossier.tests)
  rng.shuffle(edit dossier.dependencies)
  rng.shuffle(edit dossier.changes)
  rng.shuffle(edit dossier.runs)
  rng.shuffle(edit dossier.reviews)
  rng.shuffle(edit dossier.reserved_tests)
  after = assess(dossier)
  expect after.findings.map(finding => finding.status)
    == before.findings.map(finding => finding.status)
  expect after.reruns == before.reruns and after.signatures == before.signatures
}
