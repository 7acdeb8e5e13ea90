// Works out which exceptions are in force for this release.

import ./dossier { Dossier, Exception }
import ./report { Gap }
import ./terms { excuses, is_signed, is_unsigned }

// What this release's exceptions can do for one requirement.
pub type Relief =
  // The id of an exception that's in force.
  | granted(Text)
  // None is in force. These are the signatures that any pending ones lack.
  | withheld(List<Unsigned>)

pub data Unsigned { exception: Text, signer: Text }

pub fn Relief.gaps(self) -> List<Gap> {
  claim every gap: Gap { result.has(gap) == @lacks(gap) }

  :withheld(missing) = self else return []
  missing.map(unsigned => Gap.exception_unsigned(unsigned.exception, unsigned.signer))
}

pub spec fn Relief.lacks(self, gap: Gap) -> Bool {
  self is :withheld(missing)
    and gap is :exception_unsigned(id, signer)
    and any unsigned in missing { unsigned.exception == id and unsigned.signer == signer }
}

pub spec fn Relief.is_for(self, dossier: Dossier, requirement: Str) -> Bool {
  match self {
    :granted(id) => any exception in dossier.exceptions {
      exception.id == id and excuses(dossier, exception, requirement)
    }
    :withheld(_) => (every exception in dossier.exceptions {
      not excuses(dossier, exception, requirement)
    }) and every gap: Gap { @lacks(gap) == is_unsigned(dossier, requirement, gap) }
  }
}

// Returns the relief for each requirement, in the dossier's order.
pub fn reliefs(dossier: Dossier) -> List<Relief> {
  claim result.size == dossier.requirements.size
  claim every i, relief in result { relief.is_for(dossier, dossier.requirements[i].id) }

  by_requirement = for_this_release(dossier)
  var all = List<Relief>()
  for requirement in dossier.requirements {
    relief = relief_from(by_requirement.get(requirement.id) else [], dossier.exception_signers)
    all.push(relief)
  }

  all
}

// Returns this release's exceptions, by the requirement that they name.
fn for_this_release(dossier: Dossier) -> Map<Text, List<Exception>> {
  claim every id, group in result {
    every exception in group {
      dossier.exceptions.has(exception)
        and exception.release == dossier.release
        and exception.requirement == id
    }
  }

  claim every exception in dossier.exceptions {
    if exception.release == dossier.release {
      result.get(exception.requirement) is some(group) and group.has(exception)
    }
  }

  current = dossier.exceptions.filter(exception => exception.release == dossier.release)
  current.group_by(exception => exception.requirement)
}

fn relief_from(exceptions: [Exception], signers: [Text]) -> Relief {
  claim match result {
    :granted(id) => any exception in exceptions {
      exception.id == id and is_signed(exception, signers)
    }
    :withheld(_) => every exception in exceptions { not is_signed(exception, signers) }
  }

  claim if result is :withheld(missing) {
    every one in missing {
      signers.has(one.signer) and any exception in exceptions {
        exception.id == one.exception and not exception.signed_by.has(one.signer)
      }
    }
  }

  claim if result is :withheld(missing) {
    every exception in exceptions {
      every signer in signers {
        exception.signed_by.has(signer)
          or any one in missing { one.exception == exception.id and one.signer == signer }
      }
    }
  }

  var unsigned = List<Unsigned>()
  for exception in exceptions {
    signed = Set.of(exception.signed_by)
    missing = signers.filter(signer => not signed.has(signer))
    if missing.is_empty() { return :granted(exception.id) }
    for signer in missing { unsigned.push(Unsigned { exception: exception.id, signer }) }
  }

  :withheld(unsigned)
}
