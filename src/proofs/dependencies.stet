// Lemmas about `reaches`.

part of terms

pub proof fn chain_reaches(
  dependencies: [Dependency],
  chain: [Text],
  changed: Str,
  component: Str,
) {
  require is_chain(dependencies, chain, changed, component)
  claim reaches(dependencies, changed, component)

  reaches_along(dependencies, chain, Steps { count: chain.size - 1 })
}

proof fn reaches_along(dependencies: [Dependency], chain: [Text], steps: Steps) {
  require 0 <= steps.count < chain.size
  require every i in 1..chain.size { uses_directly(dependencies, chain[i], chain[i - 1]) }
  decreases steps.count
  claim reaches_in(dependencies, chain[0], chain[steps.count], steps.count)

  if steps.count > 0 {
    reaches_along(dependencies, chain, Steps { count: steps.count - 1 })
  }
}

pub proof fn dependencies_show_nothing(before: Dossier, after: Dossier) {
  require only_adds_dependencies(before, after)
  claim every at in 0..before.requirements.size {
    if is_shown(after, at) { is_shown(before, at) }
  }

  prove every change in before.changes {
    every component: Text {
      every steps: Steps {
        if reaches_in(before.dependencies, change.component, component, steps.count) {
          reaches_in(after.dependencies, change.component, component, steps.count)
        }
      }
    }
  } by {
    chains_remain(before.dependencies, after.dependencies, change.component, component, steps.count)
  }

  prove every change in before.changes {
    every component: Text {
      if reaches(before.dependencies, change.component, component) {
        reaches(after.dependencies, change.component, component)
      }
    }
  }
}

proof fn chains_remain(
  before: [Dependency],
  after: [Dependency],
  changed: Str,
  component: Str,
  steps: Int,
) {
  require every dependency in before { after.has(dependency) }
  decreases steps
  claim if reaches_in(before, changed, component, steps) {
    reaches_in(after, changed, component, steps)
  }

  if steps > 0 {
    prove every dependency in before {
      if reaches_in(before, changed, dependency.used, steps - 1) {
        reaches_in(after, changed, dependency.used, steps - 1)
      }
    } by {
      chains_remain(before, after, changed, dependency.used, steps - 1)
    }
  }
}

pub proof fn each_reaches_itself(dependencies: [Dependency], components: [Text]) {
  claim every name in components { reaches_any(dependencies, name, components) }
}

// What a component uses reaches all that the component does.
pub proof fn reaches_through(dependencies: [Dependency], user: Str, components: [Text]) {
  require reaches_any(dependencies, user, components)
  claim every dependency in dependencies {
    if dependency.user == user { reaches_any(dependencies, dependency.used, components) }
  }

  prove every dependency in dependencies {
    every component in components {
      every steps: Steps {
        if reaches_in(dependencies, dependency.user, component, steps.count) {
          reaches(dependencies, dependency.used, component)
        }
      }
    }
  } by {
    chain_grows(dependencies, dependency, component, steps.count)
  }
}

proof fn chain_grows(dependencies: [Dependency], first: Dependency, component: Str, steps: Int) {
  require dependencies.has(first)
  decreases steps
  claim if reaches_in(dependencies, first.user, component, steps) {
    reaches_in(dependencies, first.used, component, steps + 1)
  }

  if steps > 0 {
    prove every last in dependencies {
      if reaches_in(dependencies, first.user, last.used, steps - 1) {
        reaches_in(dependencies, first.used, last.used, steps)
      }
    } by {
      chain_grows(dependencies, first, last.used, steps - 1)
    }
  }
}

// Whether the set has all that its members use directly.
spec fn is_closed(dependencies: [Dependency], found: Set<Text>) -> Bool {
  every dependency in dependencies {
    if found.has(dependency.user) { found.has(dependency.used) }
  }
}

pub proof fn closed_set_has_all_that_reach(
  dependencies: [Dependency],
  found: Set<Text>,
  components: [Text],
) {
  require is_closed(dependencies, found), every name in components { found.has(name) }
  claim every name: Text {
    if reaches_any(dependencies, name, components) { found.has(name) }
  }

  prove every component in components {
    every name: Text {
      every steps: Steps {
        if reaches_in(dependencies, name, component, steps.count) { found.has(name) }
      }
    }
  } by {
    chain_stays_in(dependencies, found, name, component, steps.count)
  }
}

proof fn chain_stays_in(
  dependencies: [Dependency],
  found: Set<Text>,
  changed: Str,
  component: Str,
  steps: Int,
) {
  require is_closed(dependencies, found)
  decreases steps
  claim if found.has(component) and reaches_in(dependencies, changed, component, steps) {
    found.has(changed)
  }

  if steps > 0 {
    prove every dependency in dependencies {
      if found.has(dependency.used)
          and reaches_in(dependencies, changed, dependency.used, steps - 1) {
        found.has(changed)
      }
    } by {
      chain_stays_in(dependencies, found, changed, dependency.used, steps - 1)
    }
  }
}
