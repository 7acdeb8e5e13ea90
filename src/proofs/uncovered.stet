// Why searching from what's checked to what that uses finds just the components whose changes are
// covered.

part of uncovered

spec fn is_checked(dossier: Dossier, component: Str) -> Bool {
  any requirement in dossier.requirements {
    requirement.components.has(component) or any test in dossier.tests {
      terms.names_test(requirement, test.id) and test.components.has(component)
    }
  }
}

proof fn search_finds_the_covered_changes(dossier: Dossier, checked: [Text], covered: Set<Text>) {
  require every name: Text { checked.has(name) == is_checked(dossier, name) }
  require every name: Text {
    covered.has(name) == reaches_any(dossier.dependencies, name, checked)
  }

  claim every change in dossier.changes {
    covered.has(change.component) == not terms.is_uncovered(dossier, change)
  } by {
    covered_changes_reach_a_checked_component(dossier, checked, change)
  }
}

proof fn covered_changes_reach_a_checked_component(
  dossier: Dossier,
  checked: [Text],
  change: Change,
) {
  require every name: Text { checked.has(name) == is_checked(dossier, name) }
  claim reaches_any(dossier.dependencies, change.component, checked)
    == not terms.is_uncovered(dossier, change)

  prove every requirement in dossier.requirements {
    (every name in requirement.components { checked.has(name) }) and every test in dossier.tests {
      if terms.names_test(requirement, test.id) {
        every name in test.components { checked.has(name) }
      }
    }
  }
}

// Whether there's one entry for each component, with its latest direct change, and no other.
spec fn are_entries_for(
  entries: [UncoveredChange],
  components: Set<Text>,
  changes: LastChanges,
) -> Bool {
  entries.all_distinct(entry => entry.component)
    and (every component in components {
      any entry in entries { entry.component == component }
    })
    and every entry in entries {
      components.has(entry.component)
        and changes.made_to(entry.component) is some(last)
        and last.id == entry.change
    }
}

proof fn entries_list_the_uncovered_changes(
  dossier: Dossier,
  changes: LastChanges,
  uncovered: Set<Text>,
  entries: [UncoveredChange],
) {
  require changes.is_for(dossier), are_entries_for(entries, uncovered, changes)
  require every change in dossier.changes {
    uncovered.has(change.component) == terms.is_uncovered(dossier, change)
  }

  claim terms.lists_uncovered_changes(dossier, entries)
}
