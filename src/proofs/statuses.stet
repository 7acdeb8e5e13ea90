// Lemmas that tie a requirement's standing to its children's.

part of terms

pub spec fn is_open_below(dossier: Dossier, at: Int) -> Bool {
  any child in 0..dossier.requirements.size {
    is_child(dossier.requirements, child, at) and is_open_within(dossier, child)
  }
}

pub spec fn fails_below(dossier: Dossier, at: Int) -> Bool {
  any child in 0..dossier.requirements.size {
    is_child(dossier.requirements, child, at) and fails_within(dossier, child)
  }
}

// What's wrong within a requirement is either its own or below it.
pub proof fn own_or_below(dossier: Dossier, at: Int) {
  require 0 <= at < dossier.requirements.size
  claim is_open_within(dossier, at)
    == (is_open_below(dossier, at) or not (is_shown(dossier, at) or has_exception(dossier, at)))
  claim fails_within(dossier, at)
    == (fails_below(dossier, at) or (is_refuted(dossier, at) and not has_exception(dossier, at)))

  within_itself(dossier.requirements, at)
  within_by_children(dossier.requirements)
}
