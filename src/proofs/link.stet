// Why the sets that `duplicate_groups` joins are just the duplicates.
part of link

// The sets hold numbers, and `number_of` gives each output its own.
spec fn joins_only_duplicates(
  groups: UnionFind,
  number_of: Map<Text, Size>,
  duplicates: [Duplicates],
) -> Bool {
  every a, a_number in number_of {
    every b, b_number in number_of {
      if groups.smallest_in_set(a_number) == groups.smallest_in_set(b_number) {
        are_duplicates(a, b, duplicates)
      }
    }
  }
}

spec fn set_of(name: Text, groups: UnionFind, number_of: Map<Text, Size>) -> Int {
  if number_of.get(name) is some(number) { groups.smallest_in_set(number) } else { -1 }
}

spec fn joins_all(groups: UnionFind, number_of: Map<Text, Size>, names: [Text]) -> Bool {
  every name in names {
    set_of(name, groups, number_of) == set_of(names[0], groups, number_of)
  }
}

// Each name on a `same` line is a duplicate of the first.
proof fn listed_are_duplicates(duplicates: [Duplicates], line: Size, at: Size) {
  require line < duplicates.size, at < duplicates[line].names.size
  claim are_duplicates(duplicates[line].names[at], duplicates[line].names[0], duplicates)
}

proof fn duplicates_are_symmetric(a: Text, b: Text, duplicates: [Duplicates]) {
  about are_duplicates(a, b, duplicates)
  claim are_duplicates(a, b, duplicates) == are_duplicates(b, a, duplicates)
  claim if a == b { are_duplicates(a, b, duplicates) }
}

proof fn duplicates_are_transitive(a: Text, b: Text, c: Text, duplicates: [Duplicates]) {
  about are_duplicates(a, b, duplicates), are_duplicates(b, c, duplicates)
  claim if are_duplicates(a, b, duplicates) and are_duplicates(b, c, duplicates) {
    are_duplicates(a, c, duplicates)
  }
}
