// Which exceptions are in force.

part of terms

// Whether an exception is in force for the requirement at this position.
pub spec fn has_exception(dossier: Dossier, at: Int) -> Bool {
  requirement = dossier.requirements.get(at) else return false
  any exception in dossier.exceptions { excuses(dossier, exception, requirement.id) }
}

// Whether the exception names this requirement and this release, and is fully signed.
pub spec fn excuses(dossier: Dossier, exception: Exception, requirement: Str) -> Bool {
  exception.requirement == requirement
    and exception.release == dossier.release
    and is_signed(exception, dossier.exception_signers)
}

pub spec fn is_signed(exception: Exception, signers: [Text]) -> Bool {
  every signer in signers { exception.signed_by.has(signer) }
}
