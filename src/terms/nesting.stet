// Which requirements are below which.

part of terms

// Requirements are named here by their positions in the dossier.
pub spec fn is_child(dossier: Dossier, child: Int, parent: Int) -> Bool {
  0 <= child < dossier.requirements.size
    and 0 <= parent < dossier.requirements.size
    and dossier.requirements[child].parent == dossier.requirements[parent].id
}
