// Lemmas about what's left to rerun after more tests have passed.

part of terms

pub spec fn calls_for_a_rerun(dossier: Dossier, gap: Gap) -> Bool {
  gap is :untested(_) | :failure_not_retested(_) and any at, requirement in dossier.requirements {
    has_test_gap(dossier, requirement, gap) and not has_exception(dossier, at)
  }
}

pub proof fn obstacles_follow_the_dossier(dossier: Dossier, findings: [Finding]) {
  require findings.size == dossier.requirements.size
  require every at, finding in findings { is_finding_on(dossier, at, finding) }
  claim every obstacle in obstacles_of(findings) {
    if obstacle.gap is :untested(_) | :failure_not_retested(_) {
      calls_for_a_rerun(dossier, obstacle.gap)
    }
  }

  claim every gap: Gap {
    if calls_for_a_rerun(dossier, gap) {
      any obstacle in obstacles_of(findings) { obstacle.gap == gap }
    }
  }

  prove every at, finding in findings {
    every gap: Gap {
      if gap is :untested(_) | :failure_not_retested(_) {
        holds_up(finding, gap)
          == (has_test_gap(dossier, dossier.requirements[at], gap)
            and not has_exception(dossier, at))
      }
    }
  }

  obstacles_hold_up(findings)
}

spec fn holds_up(finding: Finding, gap: Gap) -> Bool {
  finding.status is :failed | :lacking_evidence and finding.gaps.has(gap)
}

proof fn obstacles_hold_up(findings: [Finding]) {
  claim every obstacle in obstacles_of(findings) {
    any finding in findings { holds_up(finding, obstacle.gap) }
  }

  claim every finding in findings {
    every gap in finding.gaps {
      if holds_up(finding, gap) {
        any obstacle in obstacles_of(findings) { obstacle.gap == gap }
      }
    }
  }
}

// A gap that's open after the new passes was open before, and none of them could have closed it.
pub proof fn passes_open_nothing(before: Dossier, after: Dossier, gap: Gap) {
  require only_adds_passes(before, after),
    has_sound_runs(before),
    has_sound_changes(before),
    has_sound_runs(after)
  claim if calls_for_a_rerun(after, gap) {
    calls_for_a_rerun(before, gap) and every run in after.runs {
      if run.started_at > before.as_of { not can_close(run.test, gap) }
    }
  }
}
