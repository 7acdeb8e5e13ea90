// Why searching from what's checked to what that uses finds just the components whose changes are
// covered.

part of terms

pub spec fn is_checked(dossier: Dossier, component: Str) -> Bool {
  any requirement in dossier.requirements {
    requirement.components.has(component) or any test in dossier.tests {
      names_test(requirement, test.id) and test.components.has(component)
    }
  }
}

pub proof fn covered_changes_reach_a_checked_component(
  dossier: Dossier,
  checked: [Text],
  change: Change,
) {
  require every name: Text { checked.has(name) == is_checked(dossier, name) }
  claim reaches_any(dossier.dependencies, change.component, checked)
    == not is_uncovered(dossier, change)

  prove every requirement in dossier.requirements {
    (every name in requirement.components { checked.has(name) }) and every test in dossier.tests {
      if names_test(requirement, test.id) {
        every name in test.components { checked.has(name) }
      }
    }
  }
}

pub proof fn each_reaches_itself(dependencies: [Dependency], components: [Text]) {
  claim every name in components { reaches_any(dependencies, name, components) }
}

// What a component uses reaches all that the component does.
pub proof fn reaches_through(dependencies: [Dependency], user: Str, components: [Text]) {
  require reaches_any(dependencies, user, components)
  claim every dependency in dependencies {
    if dependency.user == user { reaches_any(dependencies, dependency.used, components) }
  }

  prove every dependency in dependencies {
    every component in components {
      every steps: Steps {
        if reaches_in(dependencies, dependency.user, component, steps.count) {
          reaches(dependencies, dependency.used, component)
        }
      }
    }
  } by {
    chain_grows(dependencies, dependency, component, steps.count)
  }
}

proof fn chain_grows(dependencies: [Dependency], first: Dependency, component: Str, steps: Int) {
  require dependencies.has(first)
  decreases steps
  claim if reaches_in(dependencies, first.user, component, steps) {
    reaches_in(dependencies, first.used, component, steps + 1)
  }

  if steps > 0 {
    prove every last in dependencies {
      if reaches_in(dependencies, first.user, last.used, steps - 1) {
        reaches_in(dependencies, first.used, last.used, steps)
      }
    } by {
      chain_grows(dependencies, first, last.used, steps - 1)
    }
  }
}

// Whether the set has all that its members use directly.
spec fn is_closed(dependencies: [Dependency], found: Set<Text>) -> Bool {
  every dependency in dependencies {
    if found.has(dependency.user) { found.has(dependency.used) }
  }
}

pub proof fn closed_set_has_all_that_reach(
  dependencies: [Dependency],
  found: Set<Text>,
  components: [Text],
) {
  require is_closed(dependencies, found), every name in components { found.has(name) }
  claim every name: Text {
    if reaches_any(dependencies, name, components) { found.has(name) }
  }

  prove every component in components {
    every name: Text {
      every steps: Steps {
        if reaches_in(dependencies, name, component, steps.count) { found.has(name) }
      }
    }
  } by {
    chain_stays_in(dependencies, found, name, component, steps.count)
  }
}

proof fn chain_stays_in(
  dependencies: [Dependency],
  found: Set<Text>,
  changed: Str,
  component: Str,
  steps: Int,
) {
  require is_closed(dependencies, found)
  decreases steps
  claim if found.has(component) and reaches_in(dependencies, changed, component, steps) {
    found.has(changed)
  }

  if steps > 0 {
    prove every dependency in dependencies {
      if found.has(dependency.used)
          and reaches_in(dependencies, changed, dependency.used, steps - 1) {
        found.has(changed)
      }
    } by {
      chain_stays_in(dependencies, found, changed, dependency.used, steps - 1)
    }
  }
}
