// Finds the last change that reaches each component. Nothing here recurses, since the caller
// chooses how long a chain of dependencies is.

import ./dossier { Change, Dependency, Dossier }
import ./report { IndirectChange }

pub type LastChanges {
  // The latest change that was made to each component itself.
  own: Map<Text, Change>,
  // The components that a later change than that reaches through a dependency.
  indirect: Map<Text, Arrival>,
}

// A change, and the directly used component that it came through.
type Arrival { change: Change, next_step: Text }

// Spreads the latest changes first, and nearest first, so the first change that arrives at a
// component is the one that stays, and each dependency is followed at most once.
pub fn LastChanges.of(dossier: Dossier) -> LastChanges {
  var last = LastChanges { own: latest_changes(dossier.changes), indirect: Map() }
  users = users_by_component(dossier.dependencies)
  sources = sources_by_time(last.own, users)
  for time in reverse sources.keys().sorted() {
    last.spread(sources[time].filter(source => not last.indirect.has(source)), users)
  }

  last
}

// Returns the latest change that was made to the component itself.
pub fn LastChanges.made_to(self, component: Str) -> read Change? { @own.get(component) }

// Returns the latest change that reaches the component, and the nearest of any that tie.
pub fn LastChanges.reaching(self, component: Str) -> read Change? {
  if @indirect.get(component) is some(arrival) { arrival.change } else { @own.get(component) }
}

// Says how each component's last change reached it, if that was made to another.
pub fn LastChanges.explain(self, dossier: Dossier) -> List<IndirectChange> {
  reached = Set.of(dossier.components.filter(component => @indirect.has(component)))
  reached.map(component => {
    arrival = @indirect[component]
    IndirectChange {
      component,
      change: arrival.change.id,
      changed: arrival.change.component,
      next_step: arrival.next_step,
    }
  })
}

// Carries the changes of components that changed at the same time as far as they go. They move in
// step, so that the nearest wins a tie.
fn LastChanges.spread(edit self, take frontier: List<Text>, users: Users) {
  while not frontier.is_empty() { frontier = @advance(frontier, users) }
}

// Passes each component's last change to its users, and returns those that had none as late.
fn LastChanges.advance(edit self, frontier: [Text], users: Users) -> List<Text> {
  var reached = List<Text>()
  for used in frontier {
    change = copy (@reaching(used) else panic("a change has reached the whole frontier"))
    for user in users.get(used) else [] {
      if @reaching(user) is some(known) and known.made_at >= change.made_at { continue }
      @indirect[user] = Arrival { change, next_step: used }
      reached.push(user)
    }
  }

  reached
}

// The components that use each component directly.
type Users = Map<Text, List<Text>>

fn users_by_component(dependencies: [Dependency]) -> Users {
  var users = Users()
  for dependency in dependencies {
    users.get_or_insert(dependency.used, []).push(dependency.user)
  }

  users
}

// Returns the changed components that have users, by the time of their own latest change.
fn sources_by_time(own: Map<Text, Change>, users: Users) -> Map<Moment, List<Text>> {
  var sources = Map<Moment, List<Text>>()
  for used, _ in users {
    if own.get(used) is some(change) { sources.get_or_insert(change.made_at, []).push(used) }
  }

  sources
}

// Returns the latest change to each component that has one.
fn latest_changes(changes: [Change]) -> Map<Text, Change> {
  claim every component, change in result { change.component == component and changes.has(change) }
  claim every change in changes {
    result.get(change.component) is some(last) and change.made_at <= last.made_at
  }

  var latest = Map<Text, Change>()
  for change in changes {
    if latest.get(change.component) is some(known) and known.made_at >= change.made_at { continue }
    latest[change.component] = change
  }

  latest
}
