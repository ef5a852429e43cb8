part of changes

// Two lists have the same sum if their items, matched by name, have the same values.
proof fn same_sum_by_name<T: Exact>(
  a: [T],
  in_a: fn(T) -> Int,
  b: [T],
  in_b: fn(T) -> Int,
  name: fn(T) -> Text,
) {
  require a.all_distinct(name), b.all_distinct(name)
  require every x in a {
    in_a(x) == 0 or any y in b { name(y) == name(x) and in_b(y) == in_a(x) }
  }

  require every y in b {
    in_b(y) == 0 or any x in a { name(y) == name(x) and in_b(y) == in_a(x) }
  }

  claim a.sum(in_a) == b.sum(in_b)

  last = a.last() else return
  if b.find_where(y => name(y) == name(last)) is some(at) {
    same_sum_by_name(a[..a.size - 1], in_a, b.without(at), in_b, name)
    sum_without(b, at, in_b)
  } else {
    same_sum_by_name(a[..a.size - 1], in_a, b, in_b, name)
  }
}

proof fn pieces_are_blocks<T: Exact>(items: [T], piece: fn(T) -> List<Text>) {
  claim every item in items { has_block(items.flat_map(piece), piece(item)) }

  last = items.last() else return
  rest = items[..items.size - 1]
  pieces_are_blocks(rest, piece)
  prove items.flat_map(piece) == rest.flat_map(piece) + piece(last)
  prove is_block_at(items.flat_map(piece), piece(last), rest.flat_map(piece).size)
  prove is_block_at(items.flat_map(piece), rest.flat_map(piece), 0)
  blocks_nest(items.flat_map(piece), rest.flat_map(piece))
}

proof fn blocks_nest(outer: [Text], middle: [Text]) {
  require has_block(outer, middle)
  claim every inner: List<Text> {
    if has_block(middle, inner) { has_block(outer, inner) }
  }

  prove every inner: List<Text> {
    every a in 0..outer.size {
      every b in 0..middle.size {
        if is_block_at(outer, middle, a) and is_block_at(middle, inner, b) {
          is_block_at(outer, inner, a + b)
        }
      }
    }
  }
}

proof fn some_group_changed(was: Grading, now: Grading) {
  claim if was.problem.has_distinct_names()
      and now.problem.has_distinct_names()
      and score_in(was) != score_in(now) {
    any name: Text { was.earned_in_named(name) != now.earned_in_named(name) }
  }

  (old_groups, new_groups) = (was.problem.rules.groups, now.problem.rules.groups)
  if was.problem.has_distinct_names()
      and now.problem.has_distinct_names()
      and every name: Text { was.earned_in_named(name) == now.earned_in_named(name) } {
    prove every group in old_groups { was.earned_in_named(group.name) == was.earned_in(group) }
    prove every group in new_groups { now.earned_in_named(group.name) == now.earned_in(group) }
    same_sum_by_name(
      old_groups,
      group => was.earned_in(group),
      new_groups,
      group => now.earned_in(group),
      group => group.name,
    )
  }
}
