// Why picking the reserved tests first, and then the others, leaves none to spare.

part of cover

// Neither round of picks makes one from the other round unnecessary.
proof fn picks_stay_essential(
  needs: [List<Text>],
  reserved: Set<Text>,
  unavoidable: Set<Text>,
  others: Set<Text>,
  chosen: Set<Text>,
) {
  require every test: Text {
    chosen.has(test) == (others.has(test) or unavoidable.has(test))
  }

  require every test in unavoidable {
    any need in needs {
      is_met_only_by(test, need, unavoidable) and is_all_in(need, reserved)
    }
  }

  require every test in others {
    not reserved.has(test) and any need in needs {
      is_met_only_by(test, need, others) and not is_met(need, unavoidable)
    }
  }

  claim every test in chosen { is_called_for(test, chosen, needs, reserved) }
}
