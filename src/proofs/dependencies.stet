// Lemmas about `reaches`.

part of terms

pub proof fn chain_reaches(
  dependencies: [Dependency],
  chain: [Text],
  changed: Str,
  component: Str,
) {
  require is_chain(dependencies, chain, changed, component)
  claim reaches(dependencies, changed, component)

  reaches_along(dependencies, chain, Steps { count: chain.size - 1 })
}

proof fn reaches_along(dependencies: [Dependency], chain: [Text], steps: Steps) {
  require 0 <= steps.count < chain.size
  require every i in 1..chain.size { uses_directly(dependencies, chain[i], chain[i - 1]) }
  decreases steps.count
  claim reaches_in(dependencies, chain[0], chain[steps.count], steps.count)

  if steps.count > 0 {
    reaches_along(dependencies, chain, Steps { count: steps.count - 1 })
  }
}

pub proof fn dependencies_show_nothing(before: Dossier, after: Dossier) {
  require only_adds_dependencies(before, after)
  claim every at in 0..before.requirements.size {
    if is_shown(after, at) { is_shown(before, at) }
  }

  prove every change in before.changes {
    every component: Text {
      every steps: Steps {
        if reaches_in(before.dependencies, change.component, component, steps.count) {
          reaches_in(after.dependencies, change.component, component, steps.count)
        }
      }
    }
  } by {
    chains_remain(before.dependencies, after.dependencies, change.component, component, steps.count)
  }

  prove every change in before.changes {
    every component: Text {
      if reaches(before.dependencies, change.component, component) {
        reaches(after.dependencies, change.component, component)
      }
    }
  }
}

proof fn chains_remain(
  before: [Dependency],
  after: [Dependency],
  changed: Str,
  component: Str,
  steps: Int,
) {
  require every dependency in before { after.has(dependency) }
  decreases steps
  claim if reaches_in(before, changed, component, steps) {
    reaches_in(after, changed, component, steps)
  }

  if steps > 0 {
    prove every dependency in before {
      if reaches_in(before, changed, dependency.used, steps - 1) {
        reaches_in(after, changed, dependency.used, steps - 1)
      }
    } by {
      chains_remain(before, after, changed, dependency.used, steps - 1)
    }
  }
}
