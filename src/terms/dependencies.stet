// Which components a change reaches.

part of terms

pub spec fn uses_directly(dependencies: [Dependency], user: Str, used: Str) -> Bool {
  any dependency in dependencies { dependency.user == user and dependency.used == used }
}
