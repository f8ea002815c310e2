// Why comparing two maps' sizes is enough to compare their keys.
import ../terms { Name }

// If all of one map's keys are in the other, equal sizes mean that it has no more.
pub proof fn same_keys<A, B>(some_of: Map<Name, A>, all: Map<Name, B>) {
  claim if (every name, _ in some_of { all.has(name) }) {
    (some_of.size == all.size) == every name, _ in all { some_of.has(name) }
  }

  if (every name, _ in some_of { all.has(name) }) {
    pigeonhole(some_of.keys(), name => name, all.keys())
    if (every name, _ in all { some_of.has(name) }) {
      pigeonhole(all.keys(), name => name, some_of.keys())
    }
  }
}
