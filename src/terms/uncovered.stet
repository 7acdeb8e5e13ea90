// Which changes nothing checks.

part of terms

pub spec fn is_uncovered(dossier: Dossier, change: Change) -> Bool {
  every requirement in dossier.requirements { not rests_on(dossier, requirement, change.component) }
}

// Whether there's one entry for each component with an uncovered change, which names the latest
// that was made to it, and no other.
pub spec fn lists_uncovered_changes(dossier: Dossier, entries: [UncoveredChange]) -> Bool {
  entries.all_distinct(entry => entry.component)
    and (every entry in entries {
      any last in dossier.changes {
        last.id == entry.change
          and last.component == entry.component
          and is_uncovered(dossier, last)
          and is_latest_own_change(dossier, last)
      }
    })
    and every change in dossier.changes {
      if is_uncovered(dossier, change) {
        any entry in entries { entry.component == change.component }
      }
    }
}
