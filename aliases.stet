// Species names that count as others.

import ./problems { Problem }

pub data Alias { name: Text, counts_as: Text }

// A list of aliases that has been checked.
pub type Aliases { counts_as: Map<Text, Text> = Map() }

pub fn Aliases.new() -> Aliases {
  claim result.follow([])

  Aliases {}
}

// No name is empty, none counts as two different ones, and there's no chain.
pub spec fn are_valid(list: [Alias]) -> Bool {
  every alias in list {
    not alias.name.is_empty() and not alias.counts_as.is_empty() and every other in list {
      if other.name == alias.name or other.name == alias.counts_as {
        other.counts_as == alias.counts_as
      }
    }
  }
}

// Each name in the list counts as the list says, and any other counts as itself.
pub spec fn Aliases.follow(self, list: [Alias]) -> Bool {
  (every alias in list { @counted(alias.name) == alias.counts_as }) and every name: Text {
    @counted(name) == name or any alias in list { alias.name == name }
  }
}

pub fn Aliases.of(list: [Alias]) -> Aliases fails Problem {
  claim succeeds == are_valid(list)
  claim if succeeds { result.follow(list) }

  // No name is left halfway, so a name and the one that it counts as never make two species.
  claim if succeeds {
    every name: Text { result.counted(result.counted(name)) == result.counted(name) }
  }

  // Each kind of fault has its own pass, so that the list's order doesn't choose between them.
  if list.any(alias => alias.name.is_empty() or alias.counts_as.is_empty()) { fail :empty_name }

  aliases = Aliases { counts_as: Map.of(list, alias => (copy alias.name, copy alias.counts_as)) }
  for Alias { name, counts_as } in list {
    if aliases.counted(name) != counts_as { fail :alias_conflict(name) }
  }

  for Alias { counts_as, .. } in list {
    if aliases.counted(counts_as) != counts_as { fail :alias_chain(counts_as) }
  }

  aliases
}

// Returns the name that this one counts as.
pub fn Aliases.counted(self, name: Str) -> Str {
  if @counts_as.get(name) is some(other) { other[..] } else { name }
}
