// Lemmas about what more dependencies can do.

part of terms

pub proof fn dependencies_show_nothing(before: Dossier, after: Dossier) {
  require only_adds_dependencies(before, after)
  claim every at in 0..before.requirements.size {
    if is_shown(after, at) { is_shown(before, at) }
  }

  prove every change in before.changes {
    every component: Text {
      every steps: Steps {
        if reaches_in(before.dependencies, change.component, component, steps.count) {
          reaches_in(after.dependencies, change.component, component, steps.count)
        }
      }
    }
  } by {
    chains_remain(before.dependencies, after.dependencies, change.component, component, steps.count)
  }

  prove every change in before.changes {
    every component: Text {
      if reaches(before.dependencies, change.component, component) {
        reaches(after.dependencies, change.component, component)
      }
    }
  }
}

proof fn chains_remain(
  before: [Dependency],
  after: [Dependency],
  changed: Str,
  component: Str,
  steps: Int,
) {
  require every dependency in before { after.has(dependency) }
  decreases steps
  claim if reaches_in(before, changed, component, steps) {
    reaches_in(after, changed, component, steps)
  }

  if steps > 0 {
    prove every dependency in before {
      if reaches_in(before, changed, dependency.used, steps - 1) {
        reaches_in(after, changed, dependency.used, steps - 1)
      }
    } by {
      chains_remain(before, after, changed, dependency.used, steps - 1)
    }
  }
}
