// Finds the last change that reaches each component. Nothing here recurses, since the caller
// chooses how long a chain of dependencies is.
//
// A change is *direct* for the component that it was made to, and *indirect* for those that it
// reaches through dependencies.

part proofs/changes

import ./dossier { Change, Dependency, Dossier }
import ./keyed { latest_by, values_by }
import ./report { IndirectChange }
import ./terms { Steps, is_last_to_reach, is_last_to_reach_in, reaches, reaches_in, uses_directly }

pub type LastChanges {
  // Each component's latest direct change.
  direct: Map<Text, Change>,
  // The components that a later change than that reaches through a dependency.
  indirect: Map<Text, Arrival>,
  dependencies: ProofOnly<List<Dependency>>,
}

// A change, the directly used component that it came through, and how far it has come.
type Arrival { change: Change, next_step: Text, steps: ProofOnly<Steps> }

// Spreads the latest changes first, and nearest first, so the first change that arrives at a
// component is the one that stays, and each dependency is followed at most once.
pub fn LastChanges.of(dossier: Dossier) -> LastChanges {
  claim result.is_for(dossier)
  claim result.is_settled(dossier)

  var last = LastChanges {
    direct: latest_changes(dossier.changes),
    indirect: Map(),
    dependencies: proof_only(dossier.dependencies),
  }

  users = users_by_component(dossier.dependencies)
  sources = sources_by_time(last.direct, users)
  times = latest_first(sources)
  spec direct = last.direct
  for done, time in times {
    invariant identical(last.direct, direct) and last.dependencies == dossier.dependencies
    invariant last.is_sound()
    invariant every _, arrival in last.indirect {
      every left in times[done..] { left < arrival.change.made_at }
    }

    invariant every dependency in dossier.dependencies {
      last.is_followed(dependency)
        or (last.reaching(dependency.used) is some(change) and times[done..].has(change.made_at))
    }

    frontier = sources[time].filter(source => not last.indirect.has(source))
    prove last.has_spread_to(frontier, time, 0)
    last.spread(frontier, time, users)
  }

  prove last.is_settled(dossier)
  proof settled_changes_are_last(last, dossier)
  last
}

// Whether `made_to` and `reaching` say what the dossier does.
pub spec fn LastChanges.is_for(self, dossier: Dossier) -> Bool {
  are_latest(@direct, dossier.changes)
    and (every component: Text {
      if @reaching(component) is some(last) {
        dossier.changes.has(last)
          and reaches(dossier.dependencies, last.component, component)
          and is_last_to_reach(dossier, last, component)
      }
    })
    and every change in dossier.changes {
      every component: Text {
        if reaches(dossier.dependencies, change.component, component) {
          @is_reached_at_or_after(component, change.made_at)
        }
      }
    }
}

// Returns the latest change that was made to the component itself.
pub fn LastChanges.made_to(self, component: Str) -> read Change? { @direct.get(component) }

// Returns the latest change that reaches the component, and the nearest of any that tie.
pub fn LastChanges.reaching(self, component: Str) -> read Change? {
  if @indirect.get(component) is some(arrival) { arrival.change } else { @direct.get(component) }
}

// Says how each component's last change reached it, if that was made to another.
pub fn LastChanges.explain(self, dossier: Dossier) -> List<IndirectChange> {
  proved require @is_settled(dossier), terms.has_sound_dependencies(dossier)
  claim terms.lists_indirect_changes(dossier, result)
  claim every entry in result {
    terms.names_last_change(dossier, entry) and terms.leads_to_its_change(dossier, result, entry)
  }

  reached = Set.of(dossier.components.filter(component => @indirect.has(component)))
  entries = reached.map(component => {
    arrival = @indirect[component]
    IndirectChange {
      component,
      change: arrival.change.id,
      changed: arrival.change.component,
      next_step: arrival.next_step,
    }
  })

  prove every component, _ in @indirect { dossier.components.has(component) }
  prove every component, _ in @indirect { reached.has(component) }
  prove every component in reached {
    any entry in entries { entry.component == component }
  }

  proof entries_are_complete(self, dossier, entries)
  prove every entry in entries {
    terms.names_last_change(dossier, entry) and terms.leads_to_its_change(dossier, entries, entry)
  } by {
    entry_names_a_real_chain(self, dossier, entries, entry)
  }

  entries
}

// Carries the changes of components that changed at `time` as far as they go. They move in
// step, so that the nearest wins a tie.
fn LastChanges.spread(edit self, take frontier: List<Text>, time: Moment, users: Users) {
  proved require are_users(users, @dependencies), @is_sound(), @has_spread_to(frontier, time, 0)
  claim identical(@direct, old @direct) and @dependencies == old @dependencies
  claim @is_sound()
  claim every _, arrival in @indirect { arrival.change.made_at >= time }
  claim every dependency in @dependencies {
    if @is_reached_at_or_after(dependency.used, time) { @is_followed(dependency) }
  }

  spec var steps = 0
  while not frontier.is_empty() {
    decreases (@unreached_users(time), frontier.size)

    // The whole frontier is the same distance from its changes, and all that's nearer is done.
    invariant steps >= 0 and @is_sound() and @has_spread_to(frontier, time, steps)

    spec before = self
    reached = @advance(frontier, time, users)
    proof one_step_further(before, self, frontier, reached, time, steps)
    proof fewer_are_unreached(before, self, frontier, reached, time)
    spec steps += 1
    frontier = reached
  }
}

// Passes each component's last change to its users, and returns those that had none as late.
fn LastChanges.advance(edit self, frontier: [Text], time: Moment, users: Users) -> List<Text> {
  proved require are_users(users, @dependencies)
  proved require every used in frontier { @is_reached_at_or_after(used, time) }
  claim @only_adds(result, old self, frontier, time)
  claim every dependency in @dependencies {
    if frontier.has(dependency.used) { @is_reached_at_or_after(dependency.user, time) }
  }

  var reached = List<Text>()
  for i, used in frontier {
    invariant @only_adds(reached, old self, frontier, time)
    invariant every dependency in @dependencies {
      if frontier[..i].has(dependency.used) { @is_reached_at_or_after(dependency.user, time) }
    }

    change = copy (@reaching(used) else panic("a change has reached the whole frontier"))
    its_users = users.get(used) else continue
    for j, user in its_users {
      invariant @only_adds(reached, old self, frontier, time)
      invariant every dependency in @dependencies {
        if frontier[..i].has(dependency.used) { @is_reached_at_or_after(dependency.user, time) }
      }

      invariant every done in its_users[..j] { @is_reached_at_or_after(done, time) }

      if @is_reached_at_or_after(user, time) { continue }
      @indirect[user] = Arrival {
        change,
        next_step: used,
        steps: proof_only(Steps { count: @distance(used) + 1 }),
      }

      reached.push(user)
    }
  }

  reached
}

fn LastChanges.is_reached_at_or_after(self, component: Str, time: Moment) -> Bool {
  @reaching(component) is some(change) and change.made_at >= time
}

// The components that use each component directly.
type Users = Map<Text, List<Text>>

fn users_by_component(dependencies: [Dependency]) -> Users {
  claim are_users(result, dependencies)

  values_by(dependencies, dependency => dependency.used, dependency => dependency.user)
}

// Returns the changed components that have users, by the time of their latest direct change.
fn sources_by_time(direct: Map<Text, Change>, users: Users) -> Map<Moment, List<Text>> {
  claim every time, names in result {
    every name in names { direct.get(name) is some(change) and change.made_at == time }
  }

  claim every used, _ in users {
    if direct.get(used) is some(change) {
      result.get(change.made_at) is some(names) and names.has(used)
    }
  }

  var sources = Map<Moment, List<Text>>()
  for used, _ in users {
    if direct.get(used) is some(change) { sources.get_or_insert(change.made_at, []).push(used) }
  }

  sources
}

fn latest_first(sources: Map<Moment, List<Text>>) -> List<Moment> {
  claim every time: Moment { result.has(time) == sources.has(time) }
  claim every j, earlier in result {
    every i in 0..j { result[i] > earlier }
  }

  sources.keys().sorted().reversed()
}

// Returns the latest change to each component that has one.
fn latest_changes(changes: [Change]) -> Map<Text, Change> {
  claim are_latest(result, changes)

  latest_by(changes, change => change.component, (a, b) => a.made_at > b.made_at)
}
