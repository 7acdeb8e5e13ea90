// Lemmas about where a requirement stands.

part of terms

pub spec fn falls_short_below(dossier: Dossier, at: Int) -> Bool {
  any child in 0..dossier.requirements.size {
    is_child(dossier.requirements, child, at) and falls_short_within(dossier, child)
  }
}

pub spec fn fails_below(dossier: Dossier, at: Int) -> Bool {
  any child in 0..dossier.requirements.size {
    is_child(dossier.requirements, child, at) and fails_within(dossier, child)
  }
}

// What's wrong within a requirement is either its own or below it.
pub proof fn own_or_below(dossier: Dossier, at: Int) {
  require 0 <= at < dossier.requirements.size
  claim falls_short_within(dossier, at)
    == (falls_short_below(dossier, at) or not (is_shown(dossier, at) or has_exception(dossier, at)))
  claim fails_within(dossier, at)
    == (fails_below(dossier, at) or (is_refuted(dossier, at) and not has_exception(dossier, at)))

  within_by_children(dossier.requirements)
}

pub proof fn exact_findings_hide_nothing(dossier: Dossier, findings: [Finding]) {
  require findings.size == dossier.requirements.size
  require every at, finding in findings { is_finding_on(dossier, at, finding) }
  claim nothing_hides_below(dossier, findings)

  prove every at, finding in findings { shows_its_failures(dossier, at, finding) } by {
    exact_finding_shows_its_failures(dossier, at, finding)
  }

  prove every upper in 0..findings.size {
    every lower in 0..findings.size {
      if is_within(dossier.requirements, lower, upper) {
        (if falls_short_within(dossier, lower) { falls_short_within(dossier, upper) })
          and if fails_within(dossier, lower) {
            fails_within(dossier, upper) and (lower == upper or fails_below(dossier, upper))
          }
      }
    }
  } by {
    shortfalls_rise(dossier, lower, upper)
  }
}

spec fn shows_its_failures(dossier: Dossier, at: Int, finding: Finding) -> Bool {
  has_failure_below(finding.gaps) == fails_below(dossier, at)
    and passes_failure_up(finding) == fails_within(dossier, at)
    and if fails_within(dossier, at) or is_refuted(dossier, at) {
      finding.status is :failed | :excused(_)
    }
}

proof fn exact_finding_shows_its_failures(dossier: Dossier, at: Int, finding: Finding) {
  require 0 <= at < dossier.requirements.size, is_finding_on(dossier, at, finding)
  claim shows_its_failures(dossier, at, finding)

  own_or_below(dossier, at)
  prove every child, requirement in dossier.requirements {
    if is_child(dossier.requirements, child, at) and fails_within(dossier, child) {
      has_gap(dossier, at, :failure_below(requirement.id))
    }
  }
}

// What's wrong within a requirement is wrong within each one above it.
proof fn shortfalls_rise(dossier: Dossier, lower: Int, upper: Int) {
  require 0 <= lower < dossier.requirements.size, 0 <= upper < dossier.requirements.size
  require is_within(dossier.requirements, lower, upper)
  claim if falls_short_within(dossier, lower) { falls_short_within(dossier, upper) }
  claim if fails_within(dossier, lower) {
    fails_within(dossier, upper) and (lower == upper or fails_below(dossier, upper))
  }

  within_an_ancestor(dossier.requirements, lower, upper)
  prove every child in 0..dossier.requirements.size {
    if is_within(dossier.requirements, lower, child) and fails_within(dossier, lower) {
      fails_within(dossier, child)
    }
  } by {
    within_an_ancestor(dossier.requirements, lower, child)
  }
}

pub proof fn approvals_see_every_change(dossier: Dossier) {
  require has_reviewed_components(dossier)
  claim if every at in 0..dossier.requirements.size { is_approved(dossier, at) } {
    has_no_unseen_change(dossier)
  }
}

pub proof fn named_failures_show(dossier: Dossier, findings: [Finding]) {
  require findings.size == dossier.requirements.size
  require every at, finding in findings { are_gaps_of(dossier, at, finding.gaps) }
  claim every test in dossier.tests {
    if has_standing_failure(dossier, test.id) {
      shows_failure_of(findings, test.id) != is_unnamed_failure(dossier, test.id)
    }
  }

  prove every at, finding in findings {
    every test in dossier.tests {
      (finding.gaps.has(:test_failed(test.id)) or finding.gaps.has(:failure_not_retested(test.id)))
        == (names_test(dossier.requirements[at], test.id)
          and has_standing_failure(dossier, test.id))
    }
  }
}

// An exception can't be in force for want of signers, or by a blank signature.
pub proof fn exceptions_in_force_are_visibly_signed(dossier: Dossier) {
  require has_sound_exceptions(dossier)
  claim every exception in dossier.exceptions {
    if exception.release == dossier.release and is_signed(exception, dossier.exception_signers) {
      any name in exception.signed_by { is_visible(name) }
    }
  }

  prove every exception in dossier.exceptions {
    if exception.release == dossier.release {
      dossier.exception_signers.first() is some(signer) and is_visible(signer)
    }
  }
}
