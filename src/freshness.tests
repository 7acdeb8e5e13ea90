import ./samples { change, failure, pass, spacecraft }

// The state of "burn", which covers "nav" and "valve".
fn state(runs: [Run], changes: [Change]) -> TestState {
  dossier = Dossier { ..spacecraft(), runs, changes }
  test_states(dossier, LastChanges.of(dossier))["burn"]
}

test "another test's run says nothing about this one" {
  expect state([pass("dock", 5)], []) == :never_run
}

test "a result outlasts earlier changes, and changes to other components" {
  changes = [change("CR-1", "nav", 4), change("CR-2", "radio", 6)]
  expect state([pass("burn", 5)], changes) == :passed
  expect state([failure("burn", 5)], changes) == :failed
}

test "a later change to any covered component makes a result stale" {
  component = each("nav", "valve")
  expect state([pass("burn", 5)], [change("CR-1", component, 6)]) == :stale(:passed, ["CR-1"])
  expect state([failure("burn", 5)], [change("CR-1", component, 6)]) == :stale(:failed, ["CR-1"])
}

test "a change at the moment that a run starts makes a pass stale, but not a failure" {
  expect state([pass("burn", 5)], [change("CR-1", "nav", 5)]) == :stale(:passed, ["CR-1"])
  expect state([failure("burn", 5)], [change("CR-1", "nav", 5)]) == :failed
}

test "a stale result names each component's latest change, from an unsorted list" {
  changes = [
    change("CR-1", "valve", 7),
    change("CR-2", "nav", 9),
    change("CR-3", "nav", 6),
    change("CR-4", "nav", 1),
  ]
  expect state([pass("burn", 5)], changes) == :stale(:passed, ["CR-2", "CR-1"])
}

test "a change to two components is named once" {
  changes = ["nav", "valve"].map(component => change("CR-1", component, 6))
  expect state([pass("burn", 5)], changes) == :stale(:passed, ["CR-1"])
}

test "the latest run counts, wherever it's listed" {
  expect state([pass("burn", 7), failure("burn", 5)], [change("CR-1", "nav", 6)]) == :passed
  expect state([pass("burn", 5), failure("burn", 7), pass("burn", 6)], []) == :failed
}

test "the change that answers a failure is found among others, in an unsorted list" {
  runs = [pass("burn", 6), failure("burn", 4)]
  others: List<Change> = [
    change("CR-1", "nav", 9),
    change("CR-2", "nav", 1),
    change("CR-3", "nav", 6),
    change("CR-4", "nav", 3),
  ]
  expect state(runs, others) == :stale(:failed, ["CR-1"])
  component = each("nav", "valve")
  tied = others + [change("CR-5", component, 4)]
  expect state(runs, tied) == :stale(:failed, ["CR-1"])
  expect state(runs, each(others, tied) + [change("CR-6", component, 5)])
    == :stale(:passed, ["CR-1"])
}

test "answering one failure does nothing for a later one" {
  runs = [failure("burn", 1), pass("burn", 3), failure("burn", 4), pass("burn", 5)]
  expect state(runs, [change("CR-1", "nav", 2)]) == :failed
}

test "a failure wins a tie with a pass" {
  expect state([pass("burn", 5), failure("burn", 5)], []) == :failed
  expect state([failure("burn", 5), pass("burn", 5)], []) == :failed
}
