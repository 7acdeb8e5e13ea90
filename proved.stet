// Rules that compare two assessments.

import ./evidence { assess }
import ./src/dossier { Dossier }
import ./src/terms

// Changing the software never turns a held release into a ready one, or gets a requirement met.
// There may be any number of new changes, with any dates.
pub proof fn changes_never_help(before: Dossier, after: Dossier) {
  require terms.only_adds_changes(before, after)
  claim if assess(before) returns was and assess(after) returns now {
    if was.verdict is :held { now.verdict is :held }
  }

  claim if assess(before) returns was and assess(after) returns now {
    every i, finding in now.findings {
      if finding.status is :met { was.findings[i].status is :met }
    }
  }

  prove every at in 0..before.requirements.size {
    terms.has_exception(after, at) == terms.has_exception(before, at)
      and if terms.is_shown(after, at) { terms.is_shown(before, at) }
  } by {
    terms.changes_show_nothing(before, after, at)
  }
}
