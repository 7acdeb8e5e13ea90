// Why spreading the changes finds each component's last one. The search ends with every arrival
// backed by a dependency, and no dependency able to offer a better one. The rest is by induction on
// the length of a chain.

part of changes

spec fn are_latest(latest: Map<Text, Change>, changes: [Change]) -> Bool {
  (every component, change in latest { change.component == component and changes.has(change) })
    and every change in changes {
      latest.get(change.component) is some(last) and change.made_at <= last.made_at
    }
}

spec fn are_users(users: Users, dependencies: [Dependency]) -> Bool {
  (every used, names in users {
    every user in names { uses_directly(dependencies, user, used) }
  })
    and every dependency in dependencies {
      users.get(dependency.used) is some(names) and names.has(dependency.user)
    }
}

spec fn LastChanges.distance(self, component: Str) -> Int {
  if @indirect.get(component) is some(arrival) { arrival.steps.count } else { 0 }
}

// Whether each arrival is its next step's change, one step further on, and is later than any to the
// component itself.
spec fn LastChanges.is_sound(self) -> Bool {
  every component, arrival in @indirect {
    uses_directly(@dependencies, component, arrival.next_step)
      and @reaching(arrival.next_step) == arrival.change
      and arrival.steps.count == @distance(arrival.next_step) + 1
      and arrival.steps.count > 0
      and if @direct.get(component) is some(direct) { direct.made_at < arrival.change.made_at }
  }
}

// Whether the component's change is later than `time`, or as late and no further than `steps`.
spec fn LastChanges.is_as_good(self, component: Str, time: Moment, steps: Int) -> Bool {
  @reaching(component) is some(change)
    and (change.made_at > time or (change.made_at == time and @distance(component) <= steps))
}

// Whether the dependency has nothing better to offer its user.
spec fn LastChanges.is_followed(self, dependency: Dependency) -> Bool {
  if @reaching(dependency.used) is some(change) {
    @is_as_good(dependency.user, change.made_at, @distance(dependency.used) + 1)
  }
}

// Whether later changes have gone all the way, and those at `time` just these steps, to `frontier`.
spec fn LastChanges.has_spread_to(self, frontier: [Text], time: Moment, steps: Int) -> Bool {
  (every component, _ in @indirect { @is_as_good(component, time, steps) })
    and (every component in frontier {
      @reaching(component) is some(change)
        and change.made_at == time
        and @distance(component) == steps
    })
    and every dependency in @dependencies {
      if @is_reached_at_or_after(dependency.used, time) {
        frontier.has(dependency.used) or @is_followed(dependency)
      }
    }
}

// Whether all that's new is that each of `reached` has a later change, from one of `frontier`.
spec fn LastChanges.only_adds(
  self,
  reached: [Text],
  before: LastChanges,
  frontier: [Text],
  time: Moment,
) -> Bool {
  identical(@direct, before.direct)
    and @dependencies == before.dependencies
    and (every component: Text {
      reached.has(component) or @indirect.get(component) == before.indirect.get(component)
    })
    and every component in reached {
      not before.is_reached_at_or_after(component, time)
        and @indirect.get(component) is some(arrival)
        and frontier.has(arrival.next_step)
        and uses_directly(@dependencies, component, arrival.next_step)
        and before.reaching(arrival.next_step) == arrival.change
        and arrival.steps.count == before.distance(arrival.next_step) + 1
    }
}

proof fn one_step_further(
  before: LastChanges,
  after: LastChanges,
  frontier: [Text],
  reached: [Text],
  time: Moment,
  steps: Int,
) {
  require steps >= 0, before.is_sound(), before.has_spread_to(frontier, time, steps)
  require after.only_adds(reached, before, frontier, time)
  require every dependency in after.dependencies {
    if frontier.has(dependency.used) { after.is_reached_at_or_after(dependency.user, time) }
  }

  claim after.is_sound()
  claim after.has_spread_to(reached, time, steps + 1)
}

spec fn LastChanges.unreached_users(self, time: Moment) -> Int {
  @dependencies.count(dependency => not @is_reached_at_or_after(dependency.user, time))
}

proof fn fewer_are_unreached(
  before: LastChanges,
  after: LastChanges,
  frontier: [Text],
  reached: [Text],
  time: Moment,
) {
  require after.only_adds(reached, before, frontier, time)
  require every used in frontier { before.is_reached_at_or_after(used, time) }
  claim after.unreached_users(time) <= before.unreached_users(time)
  claim reached.is_empty() or after.unreached_users(time) < before.unreached_users(time)

  prove if reached.first() is some(user) {
    any dependency in before.dependencies {
      dependency.user == user
        and after.is_reached_at_or_after(user, time)
        and not before.is_reached_at_or_after(user, time)
    }
  }
}

// Whether the search of this dossier is finished.
pub spec fn LastChanges.is_settled(self, dossier: Dossier) -> Bool {
  opaque
  @dependencies == dossier.dependencies
    and are_latest(@direct, dossier.changes)
    and @is_sound()
    and every dependency in dossier.dependencies { @is_followed(dependency) }
}

proof fn chain_is_real(last: LastChanges, dossier: Dossier, component: Str) {
  require last.is_settled(dossier)
  decreases last.distance(component)
  claim if last.reaching(component) is some(change) {
    dossier.changes.has(change)
      and not last.indirect.has(change.component)
      and reaches_in(dossier.dependencies, change.component, component, last.distance(component))
  }

  if last.indirect.get(component) is some(arrival) {
    chain_is_real(last, dossier, arrival.next_step)
  }
}

proof fn no_chain_is_better(
  last: LastChanges,
  dossier: Dossier,
  change: Change,
  component: Str,
  steps: Int,
) {
  require last.is_settled(dossier), dossier.changes.has(change)
  decreases steps
  claim if reaches_in(dossier.dependencies, change.component, component, steps) {
    last.is_as_good(component, change.made_at, steps)
  }

  if steps > 0 {
    prove every dependency in dossier.dependencies {
      if reaches_in(dossier.dependencies, change.component, dependency.used, steps - 1) {
        last.is_as_good(dependency.user, change.made_at, steps)
      }
    } by {
      no_chain_is_better(last, dossier, change, dependency.used, steps - 1)
    }
  }
}

proof fn settled_change_is_last(last: LastChanges, dossier: Dossier, component: Str) {
  require last.is_settled(dossier)
  claim if last.reaching(component) is some(change) {
    dossier.changes.has(change)
      and is_last_to_reach_in(dossier, change, component, last.distance(component))
      and is_last_to_reach(dossier, change, component)
      and reaches(dossier.dependencies, change.component, component)
  }

  claim every change in dossier.changes {
    if reaches(dossier.dependencies, change.component, component) {
      last.is_reached_at_or_after(component, change.made_at)
    }
  }

  chain_is_real(last, dossier, component)
  prove every change in dossier.changes {
    every steps: Steps {
      if reaches_in(dossier.dependencies, change.component, component, steps.count) {
        last.is_as_good(component, change.made_at, steps.count)
      }
    }
  } by {
    no_chain_is_better(last, dossier, change, component, steps.count)
  }
}

proof fn settled_changes_are_last(last: LastChanges, dossier: Dossier) {
  require last.is_settled(dossier)
  claim last.is_for(dossier)

  prove every component: Text {
    if last.reaching(component) is some(change) {
      dossier.changes.has(change)
        and reaches(dossier.dependencies, change.component, component)
        and is_last_to_reach(dossier, change, component)
    }
  } by {
    settled_change_is_last(last, dossier, component)
  }

  prove every change in dossier.changes {
    every component: Text {
      if reaches(dossier.dependencies, change.component, component) {
        last.is_reached_at_or_after(component, change.made_at)
      }
    }
  } by {
    settled_change_is_last(last, dossier, component)
  }
}

// Whether there's an entry for each arrival, which says what it does, and no other.
spec fn LastChanges.is_listed_in(self, entries: [IndirectChange]) -> Bool {
  (every entry in entries {
    @indirect.get(entry.component) is some(arrival)
      and entry.change == arrival.change.id
      and entry.changed == arrival.change.component
      and entry.next_step == arrival.next_step
  })
    and every component, _ in @indirect {
      any entry in entries { entry.component == component }
    }
}

proof fn entries_are_complete(last: LastChanges, dossier: Dossier, entries: [IndirectChange]) {
  require last.is_settled(dossier), last.is_listed_in(entries)
  require entries.all_distinct(entry => entry.component)
  claim terms.lists_indirect_changes(dossier, entries)

  prove every component: Text {
    last.indirect.has(component) == terms.has_indirect_change(dossier, component)
  } by {
    settled_change_is_last(last, dossier, component)
  }
}

proof fn entry_names_a_real_chain(
  last: LastChanges,
  dossier: Dossier,
  entries: [IndirectChange],
  entry: IndirectChange,
) {
  require last.is_settled(dossier), last.is_listed_in(entries), entries.has(entry)
  claim terms.names_last_change(dossier, entry)
  claim terms.leads_to_its_change(dossier, entries, entry)

  settled_change_is_last(last, dossier, entry.component)
  chain_is_real(last, dossier, entry.next_step)
  next_steps_end(last, dossier, entries, entry)
}

proof fn next_steps_end(
  last: LastChanges,
  dossier: Dossier,
  entries: [IndirectChange],
  entry: IndirectChange,
) {
  require last.is_settled(dossier), last.is_listed_in(entries), entries.has(entry)
  decreases last.distance(entry.component)
  claim terms.leads_to_its_change_in(dossier, entries, entry, last.distance(entry.component))

  if entries.first_where(other => other.component == entry.next_step) is some(next) {
    next_steps_end(last, dossier, entries, next)
  }
}
