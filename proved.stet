// Rules that compare two assessments.

import ./evidence { assess }
import ./src/dossier { Dossier }
import ./src/terms

// Changing the software never turns a held release into a ready one, or gets a requirement met,
// unless a change answers a standing failure with a pass that's already in the dossier. There may
// be any number of new changes, with any dates.
pub proof fn changes_never_help(before: Dossier, after: Dossier) {
  require terms.only_adds_changes(before, after)
  require every run in before.runs {
    if terms.is_standing_failure(before, run) {
      every change in after.changes { not terms.answers(before, change, run) }
    }
  }

  claim if assess(before) returns was and assess(after) returns now {
    if was.verdict is :held { now.verdict is :held }
  }

  claim if assess(before) returns was and assess(after) returns now {
    every i, finding in now.findings {
      if finding.status is :met { was.findings[i].status is :met }
    }
  }

  prove every at in 0..before.requirements.size {
    terms.has_exception(after, at) == terms.has_exception(before, at)
      and if terms.is_shown(after, at) { terms.is_shown(before, at) }
  }
}

// Declaring any number of dependencies never turns a held release into a ready one, gets a
// requirement met, or clears a standing failure. Nor does it make a failure stale.
pub proof fn dependencies_never_help(before: Dossier, after: Dossier) {
  require terms.only_adds_dependencies(before, after)
  claim if assess(before) returns was and assess(after) returns now {
    if was.verdict is :held { now.verdict is :held }
  }

  claim if assess(before) returns was and assess(after) returns now {
    every i, finding in now.findings {
      if finding.status is :met { was.findings[i].status is :met }
    }
  }

  claim if assess(before) returns was and assess(after) returns now {
    every i, finding in now.tests {
      (finding.state is :failed) == (was.tests[i].state is :failed)
        and (finding.state is :stale(:failed, _)) == (was.tests[i].state is :stale(:failed, _))
    }
  }

  terms.dependencies_show_nothing(before, after)
  prove every at in 0..before.requirements.size {
    terms.has_exception(after, at) == terms.has_exception(before, at)
  }

  prove every test in before.tests {
    terms.has_standing_failure(after, test.id) == terms.has_standing_failure(before, test.id)
      and terms.is_failing(after, test.id) == terms.is_failing(before, test.id)
  }
}

// Once the listed reruns have passed, no obstacle is left that another rerun could close.
pub proof fn one_round_of_reruns_is_enough(before: Dossier, after: Dossier) {
  require terms.only_adds_passes(before, after)
  claim if assess(before) returns was and assess(after) returns now {
    if terms.has_rerun(after, was.reruns, before.as_of) {
      now.reruns.is_empty() and every obstacle in now.obstacles {
        obstacle.gap is not :untested(_) | :failure_not_retested(_)
      }
    }
  }

  if assess(before) returns was
      and assess(after) returns now
      and terms.has_rerun(after, was.reruns, before.as_of) {
    terms.obstacles_follow_the_dossier(before, was.findings)
    terms.obstacles_follow_the_dossier(after, now.findings)
    prove every obstacle in now.obstacles { not terms.calls_for_a_rerun(after, obstacle.gap) } by {
      terms.passes_open_nothing(before, after, obstacle.gap)
    }

    prove if now.reruns.first() is some(rerun) {
      any obstacle in now.obstacles { terms.can_close(rerun.test, obstacle.gap) }
    }
  }
}
