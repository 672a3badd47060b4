// Lemmas about lists of names.

part of tags

pub proof fn lists_differ_in_a_name(a: [Text], b: [Text]) {
  require are_in_order(a), are_in_order(b)
  claim a == b or any name: Text { a.has(name) != b.has(name) }

  if (every name in a { b.has(name) }) and every name in b { a.has(name) } {
    same_members_sorted(a, b, (x, y) => x < y)
  }
}

proof fn sorted_without_repeats(names: [Text]) {
  require every i in 1..names.size { names[i - 1] <= names[i] }
  require every name in names { names.count_of(name) <= 1 }
  claim are_in_order(names)
}
