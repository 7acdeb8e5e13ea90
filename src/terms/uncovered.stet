// Which changes nothing checks.

part of terms

pub spec fn is_uncovered(dossier: Dossier, change: Change) -> Bool {
  every requirement in dossier.requirements { not rests_on(dossier, requirement, change.component) }
}

// Whether there's one entry for each component with an uncovered change, and no other.
pub spec fn lists_uncovered_changes(dossier: Dossier, entries: [UncoveredChange]) -> Bool {
  entries.all_distinct(entry => entry.component)
    and (every entry in entries { names_uncovered_change(dossier, entry) })
    and every change in dossier.changes {
      if is_uncovered(dossier, change) {
        any entry in entries { entry.component == change.component }
      }
    }
}

// Whether the entry has the latest change that was made to its component, and that's uncovered.
pub spec fn names_uncovered_change(dossier: Dossier, entry: UncoveredChange) -> Bool {
  any last in dossier.changes {
    last.id == entry.change
      and last.component == entry.component
      and is_uncovered(dossier, last)
      and is_latest_direct_change(dossier, last)
  }
}
