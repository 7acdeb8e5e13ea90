// A slow, plain version of the rules, which calls none of the library's logic.

import random
import /evidence { assess }
import /src/dossier { Change, Dossier, Requirement }
import /src/report { Counts, Report }
import ./generated { random_dossier, random_layered_dossier }

fn covered(dossier: Dossier, id: Str) -> List<Text> {
  dossier.tests.filter(test => test.id == id).flat_map(test => test.components)
}

// The changes that were made to what the test lists, strictly after this time.
fn changes_after(dossier: Dossier, test: Str, time: Moment) -> List<Change> {
  listed = covered(dossier, test)
  dossier.changes.filter(change => listed.has(change.component) and change.made_at > time)
}

// These components and all that they use, with the fewest steps to each.
fn distances(dossier: Dossier, components: [Text]) -> Map<Text, Int> {
  var found = Map.of(components, name => (name, 0))
  for steps in 0..dossier.components.size {
    for dependency in dossier.dependencies {
      if found.get(dependency.user) == steps and not found.has(dependency.used) {
        found[dependency.used] = steps + 1
      }
    }
  }

  found
}

fn is_unreached_at_or_after(dossier: Dossier, components: [Text], time: Moment) -> Bool {
  used = distances(dossier, components)
  dossier.changes.all(change => change.made_at < time or not used.has(change.component))
}

// The changes that tie to be the component's last.
fn last_changes(dossier: Dossier, component: Str) -> List<Change> {
  steps = distances(dossier, [component])
  reaching = dossier.changes.filter(change => steps.has(change.component))
  latest = reaching.filter(change => reaching.all(other => other.made_at <= change.made_at))
  latest.filter(change => latest.all(other => steps[change.component] <= steps[other.component]))
}

// Whether the change, with a later pass, answers a failure of the test at this time.
fn answers(dossier: Dossier, change: Change, test: Str, failed_at: Moment) -> Bool {
  passes = dossier.runs.filter(run => run.test == test and run.outcome == :passed)
  covered(dossier, test).has(change.component)
    and change.made_at > failed_at
    and passes.any(run => run.started_at > change.made_at)
}

// The times of the test's failures that nothing has answered.
fn standing_failures(dossier: Dossier, test: Str) -> List<Moment> {
  failures = dossier.runs.filter(run => run.test == test and run.outcome == :failed)
  times = failures.map(run => run.started_at)
  times.filter(time => not dossier.changes.any(change => answers(dossier, change, test, time)))
}

fn fails_today(dossier: Dossier, test: Str) -> Bool {
  standing_failures(dossier, test).any(time => changes_after(dossier, test, time).is_empty())
}

pub fn would_answer_a_failure(dossier: Dossier, change: Change) -> Bool {
  dossier.tests.any(test => {
    standing_failures(dossier, test.id).any(time => answers(dossier, change, test.id, time))
  })
}

fn supports(dossier: Dossier, test: Str) -> Bool {
  passes = dossier.runs.filter(run => run.test == test and run.outcome == :passed)
  standing_failures(dossier, test).is_empty()
    and passes.any(run => is_unreached_at_or_after(dossier, covered(dossier, test), run.started_at))
}

fn descendants(dossier: Dossier, top: Requirement) -> List<Requirement> {
  children = dossier.requirements.filter(requirement => requirement.parent == top.id)
  children + children.flat_map(child => descendants(dossier, child))
}

fn tests_of(requirement: Requirement) -> List<Text> {
  requirement.criteria.flat_map(criterion => criterion.tests)
}

fn fails_itself(dossier: Dossier, requirement: Requirement) -> Bool {
  if tests_of(requirement).any(test => fails_today(dossier, test)) { return true }
  reviews = dossier.reviews.filter(review => review.requirement == requirement.id)
  approvals = reviews.filter(review => review.decision == :approved)
  reviews.filter(review => review.decision == :rejected).any(no => {
    not approvals.any(yes => yes.reviewer == no.reviewer and yes.signed_at > no.signed_at)
  })
}

fn has_fresh_approvals(dossier: Dossier, requirement: Requirement) -> Bool {
  family = descendants(dossier, requirement) + [requirement]
  tests = family.flat_map(member => tests_of(member))
  scope =
    family.flat_map(member => member.components) + tests.flat_map(test => covered(dossier, test))
  approvals = dossier.reviews.filter(review => {
    review.requirement == requirement.id
      and review.decision == :approved
      and is_unreached_at_or_after(dossier, scope, review.signed_at)
  })

  requirement.reviewers.all(name => approvals.any(review => review.reviewer == name))
}

fn is_shown_itself(dossier: Dossier, requirement: Requirement) -> Bool {
  requirement.criteria.size + requirement.reviewers.size + descendants(dossier, requirement).size
      > 0
    and not fails_itself(dossier, requirement)
    and requirement.criteria.all(criterion => criterion.tests.any(test => supports(dossier, test)))
    and tests_of(requirement).all(test => standing_failures(dossier, test).is_empty())
    and has_fresh_approvals(dossier, requirement)
}

fn has_exception(dossier: Dossier, requirement: Requirement) -> Bool {
  dossier.exceptions.any(exception => {
    (exception.requirement, exception.release) == (requirement.id, dossier.release)
      and dossier.exception_signers.all(name => exception.signed_by.has(name))
  })
}

type Status = met | excused | failed | lacking_evidence

fn status(dossier: Dossier, requirement: Requirement) -> Status {
  unexcused = descendants(dossier, requirement).filter(below => not has_exception(dossier, below))
  needed = unexcused + [requirement]
  if needed.all(member => is_shown_itself(dossier, member)) { return :met }
  if has_exception(dossier, requirement) { return :excused }
  if needed.any(member => fails_itself(dossier, member)) { :failed } else { :lacking_evidence }
}

// For each gap that a rerun can close, the tests that would close it.
fn rerun_choices(dossier: Dossier) -> List<List<Text>> {
  unexcused = dossier.requirements.filter(requirement => not has_exception(dossier, requirement))
  var choices = List<List<Text>>()
  for criterion in unexcused.flat_map(requirement => requirement.criteria) {
    failed = criterion.tests.filter(test => standing_failures(dossier, test).size > 0)
    if failed.is_empty() and not criterion.tests.any(test => supports(dossier, test)) {
      choices.push(criterion.tests)
    }

    for test in failed {
      if not fails_today(dossier, test) { choices.push([test]) }
    }
  }

  choices
}

test "the library agrees with the model" (seed: u64) {
  var rng = random.new(seed)
  for _ in 0..20 { expect_agreement(random_dossier(edit rng)) }
}

test "the library agrees with the model on shared code" (seed: u64) {
  var rng = random.new(seed)
  for _ in 0..10 { expect_agreement(random_layered_dossier(edit rng)) }
}

test "a dossier that has lost a declaration is refused or judged rightly" (seed: u64) {
  var rng = random.new(seed), dossier = random_dossier(edit rng)
  match rng.below(3) {
    0 => _ = dossier.components.pop()
    1 => _ = dossier.tests.pop()
    else => _ = dossier.requirements.pop()
  }

  expect_agreement(dossier) catch problem { expect problem is :undeclared(_, _) | :no_requirements }
}

fn expect_agreement(dossier: Dossier) {
  report = assess(dossier)
  expect_findings(dossier, report)
  expect_verdict_and_counts(dossier, report)
  expect_enough_reruns(dossier, report)
  expect_no_spare_rerun(dossier, report)
  expect_reserved_tests_only_where_needed(dossier, report)
  expect_test_states(dossier, report)
  expect_unnamed_failures(dossier, report)
  expect_stale_passes_name_last_changes(dossier, report)
  expect_shortest_chains(dossier, report)
  expect_uncovered_changes(dossier, report)
}

fn expect_findings(dossier: Dossier, report: Report) {
  for i, requirement in dossier.requirements {
    finding = report.findings[i]
    expected = status(dossier, requirement)
    match expected {
      :met => expect finding.status is :met
      :excused => expect finding.status is :excused(_)
      :failed => expect finding.status is :failed
      :lacking_evidence => expect finding.status is :lacking_evidence
    }

    valid = tests_of(requirement).filter(test => supports(dossier, test))
    expect finding.supported_by == Set.of(valid).keys()
    is_shown_below = descendants(dossier, requirement).all(below => is_shown_itself(dossier, below))
    expect finding.relies_on_exception == (expected == :met and not is_shown_below)
  }
}

fn expect_verdict_and_counts(dossier: Dossier, report: Report) {
  statuses = dossier.requirements.map(requirement => status(dossier, requirement))
  expect (report.verdict == :ready) == statuses.all(one => one is :met | :excused)
  expect report.counts == Counts {
    met: statuses.count(one => one == :met),
    excused: statuses.count(one => one == :excused),
    failed: statuses.count(one => one == :failed),
    lacking_evidence: statuses.count(one => one == :lacking_evidence),
  }
}

// Those of these tests that the report lists as reruns.
fn reruns_among(tests: [Text], report: Report) -> List<Text> {
  report.reruns.map(rerun => rerun.test).filter(test => tests.has(test))
}

fn expect_enough_reruns(dossier: Dossier, report: Report) {
  for tests in rerun_choices(dossier) { expect reruns_among(tests, report) != [] }
}

fn expect_no_spare_rerun(dossier: Dossier, report: Report) {
  choices = rerun_choices(dossier)
  for rerun in report.reruns {
    expect choices.any(tests => reruns_among(tests, report) == [rerun.test])
  }
}

fn expect_reserved_tests_only_where_needed(dossier: Dossier, report: Report) {
  reserved = dossier.reserved_tests
  only_reserved = rerun_choices(dossier).filter(tests => tests.all(test => reserved.has(test)))
  for test in reruns_among(reserved, report) {
    expect only_reserved.any(tests => reruns_among(tests, report) == [test])
  }
}

fn expect_test_states(dossier: Dossier, report: Report) {
  for found in report.tests {
    failures = standing_failures(dossier, found.test)
    expect (found.state is :passed) == supports(dossier, found.test)
    expect (found.state is :failed | :stale(:failed, _)) == (failures.size > 0)
    expect (found.state is :failed) == fails_today(dossier, found.test)
    if found.state is :stale(:failed, ids) {
      for time in failures {
        later = changes_after(dossier, found.test, time)
        expect ids.all(id => later.any(change => change.id == id))
      }
    }
  }
}

fn expect_unnamed_failures(dossier: Dossier, report: Report) {
  named = dossier.requirements.flat_map(requirement => tests_of(requirement))
  unnamed = dossier.tests.map(test => test.id).filter(id => not named.has(id))
  expect report.unnamed_failures == unnamed.filter(id => standing_failures(dossier, id).size > 0)
}

fn expect_stale_passes_name_last_changes(dossier: Dossier, report: Report) {
  for found in report.tests {
    :stale(:passed, ids) = found.state else continue
    passes = dossier.runs.filter(run => run.test == found.test and run.outcome == :passed)
    choices = covered(dossier, found.test).map(component => {
      last_changes(dossier, component)
        .filter(change => passes.all(run => run.started_at <= change.made_at))
        .map(change => change.id)
    })

    expect Set.of(ids).size == ids.size and ids.all(id => choices.any(tied => tied.has(id)))
    expect choices.all(tied => tied.is_empty() or tied.any(id => ids.has(id)))
  }
}

fn expect_shortest_chains(dossier: Dossier, report: Report) {
  entries = report.indirect_changes
  expect entries.map(entry => entry.component) == dossier.components.filter(component => {
    last_changes(dossier, component).any(change => change.component != component)
  })

  for entry in entries {
    named = (entry.change, entry.changed)
    expect last_changes(dossier, entry.component).any(last => (last.id, last.component) == named)
    steps = distances(dossier, [entry.component])
    expect steps[entry.next_step] == 1
    expect distances(dossier, [entry.next_step])[entry.changed] == steps[entry.changed] - 1
    if entries.first_where(other => other.component == entry.next_step) is some(next) {
      expect (next.change, next.changed) == named
    } else {
      expect entry.next_step == entry.changed
    }
  }
}

fn expect_uncovered_changes(dossier: Dossier, report: Report) {
  checked = dossier.requirements.flat_map(requirement => {
    requirement.components + tests_of(requirement).flat_map(test => covered(dossier, test))
  })

  used = distances(dossier, checked)
  uncovered = dossier.changes.filter(change => not used.has(change.component))
  expect report.uncovered_changes.map(entry => entry.component)
    == dossier.components.filter(name => uncovered.any(change => change.component == name))
  for entry in report.uncovered_changes {
    direct = dossier.changes.filter(change => change.component == entry.component)
    latest = direct.filter(last => direct.all(change => change.made_at <= last.made_at))
    expect latest.any(change => change.id == entry.change)
  }
}
