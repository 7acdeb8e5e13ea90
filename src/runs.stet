// Picks the run that each test is judged by.

import ./dossier { Change, Dossier, Outcome, Run, Test }
import ./keyed { latest_by, values_by }
import ./terms { has_distinct_tests, has_standing_failure, is_last_with_its_outcome }

// Returns the run that counts for each test, in the dossier's order. That's its latest failure if
// one stands, and otherwise its latest pass.
pub fn deciding_runs(dossier: Dossier) -> List<Run?> {
  proved require has_distinct_tests(dossier)
  claim result.size == dossier.tests.size
  claim every i, run in result { is_deciding(dossier, dossier.tests[i], run) }

  failures = latest_runs(dossier.runs, :failed)
  passes = latest_runs(dossier.runs, :passed)
  times = change_times(dossier.changes)
  var all = List<Run?>()
  for test in dossier.tests {
    // Whatever answers the latest failure answers the earlier ones too.
    failure = failures.get(test.id)
    pass = passes.get(test.id)
    stands = failure is some(failed) and not is_answered(test, failed, pass, times)

    prove if failure is some(from) and pass is some(until) {
      stands == every change in dossier.changes {
        if test.components.has(change.component) {
          not (from.started_at < change.made_at < until.started_at)
        }
      }
    }

    all.push(if stands { failure } else { pass })
  }

  all
}

pub spec fn is_deciding(dossier: Dossier, test: Test, deciding: Run?) -> Bool {
  last = deciding else return every run in dossier.runs { run.test != test.id }
  dossier.runs.has(last)
    and is_last_with_its_outcome(dossier, test, last)
    and (last.outcome == :failed) == has_standing_failure(dossier, test.id)
}

// Returns the latest run with this outcome, for each test that has one.
fn latest_runs(runs: [Run], outcome: Outcome) -> Map<Text, Run> {
  claim every test, run in result {
    run.test == test and run.outcome == outcome and runs.has(run)
  }

  claim every run in runs {
    if run.outcome == outcome {
      result.get(run.test) is some(last) and run.started_at <= last.started_at
    }
  }

  latest_by(
    runs,
    run => if run.outcome == outcome { run.test } else { none },
    (a, b) => a.started_at > b.started_at,
  )
}

// When each component changed, earliest first. Many tests may cover one component, so each of them
// can only afford a binary search.
type ChangeTimes = Map<Text, List<Moment>>

fn change_times(changes: [Change]) -> ChangeTimes {
  claim every _, times in result { times.is_sorted() }
  claim every change in changes {
    result.get(change.component) is some(times) and times.has(change.made_at)
  }

  claim every component, times in result {
    every time in times {
      any change in changes { change.component == component and change.made_at == time }
    }
  }

  var by_component = values_by(changes, change => change.component, change => change.made_at)
  for _, edit times in by_component { times.sort() }
  by_component
}

fn is_answered(test: Test, failure: Run, last_pass: Run?, changes: ChangeTimes) -> Bool {
  proved require every _, times in changes { times.is_sorted() }
  claim result
    == (last_pass is some(last) and any component in test.components {
      changes.get(component) is some(times)
        and any time in times { failure.started_at < time < last.started_at }
    })

  pass = last_pass else return false
  test.components.any(component => {
    changes.get(component) is some(times)
      and has_time_between(times, failure.started_at, pass.started_at)
  })
}

fn has_time_between(times: [Moment], from: Moment, until: Moment) -> Bool {
  proved require times.is_sorted()
  claim result == any time in times { from < time < until }

  times.get(times.partition_point(time => time <= from)) is some(first) and first < until
}
