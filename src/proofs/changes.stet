part of changes

// Two lists have the same sum if their items, matched by name, have the same values.
proof fn same_sum_by_name<T: Exact>(
  a: [T],
  in_a: fn(T) -> Int,
  b: [T],
  in_b: fn(T) -> Int,
  name: fn(T) -> Text,
) {
  require a.all_distinct(name), b.all_distinct(name)
  require every x in a {
    in_a(x) == 0 or any y in b { name(y) == name(x) and in_b(y) == in_a(x) }
  }

  require every y in b {
    in_b(y) == 0 or any x in a { name(y) == name(x) and in_b(y) == in_a(x) }
  }

  claim a.sum(in_a) == b.sum(in_b)

  last = a.last() else return
  if b.find_where(y => name(y) == name(last)) is some(at) {
    same_sum_by_name(a[..a.size - 1], in_a, b.without(at), in_b, name)
  } else {
    same_sum_by_name(a[..a.size - 1], in_a, b, in_b, name)
  }
}

proof fn pieces_are_blocks<T: Exact>(items: [T], piece: fn(T) -> List<Text>) {
  claim every item in items { has_block(items.flat_map(piece), piece(item)) }

  last = items.last() else return
  rest = items[..items.size - 1]
  pieces_are_blocks(rest, piece)
  prove items.flat_map(piece) == rest.flat_map(piece) + piece(last)
  prove is_block_at(items.flat_map(piece), piece(last), rest.flat_map(piece).size)
  prove is_block_at(items.flat_map(piece), rest.flat_map(piece), 0)
  blocks_nest(items.flat_map(piece), rest.flat_map(piece))
}

proof fn blocks_nest(outer: [Text], middle: [Text]) {
  require has_block(outer, middle)
  claim every inner: List<Text> {
    if has_block(middle, inner) { has_block(outer, inner) }
  }

  prove every inner: List<Text> {
    every a in 0..outer.size {
      every b in 0..middle.size {
        if is_block_at(outer, middle, a) and is_block_at(middle, inner, b) {
          is_block_at(outer, inner, a + b)
        }
      }
    }
  }
}

proof fn some_group_changed(was: Grading, now: Grading) {
  claim if was.problem.has_distinct_names()
      and now.problem.has_distinct_names()
      and score_in(was) != score_in(now) {
    any name: Text { was.earned_in_named(name) != now.earned_in_named(name) }
  }

  (old_groups, new_groups) = (was.problem.rules.groups, now.problem.rules.groups)
  if was.problem.has_distinct_names()
      and now.problem.has_distinct_names()
      and every name: Text { was.earned_in_named(name) == now.earned_in_named(name) } {
    prove every group in old_groups { was.earned_in_named(group.name) == was.earned_in(group) }
    prove every group in new_groups { now.earned_in_named(group.name) == now.earned_in(group) }
    same_sum_by_name(
      old_groups,
      group => was.earned_in(group),
      new_groups,
      group => now.earned_in(group),
      group => group.name,
    )
  }
}

// Nobody's total can change unless one of their files has a change that's explained.
pub proof fn changed_total_is_explained(before: Standings, was: Row, after: Standings, now: Row) {
  require before.has_distinct_names(), before.adds_up(was)
  require after.has_distinct_names(), after.adds_up(now)
  require was.student == now.student, not has_changed(before, after, now.student)
  claim was.total == now.total

  (old_cells, new_cells) = (named_cells(before, was), named_cells(after, now))
  prove every at in 0..old_cells.size { is_matched(old_cells[at], new_cells) } by {
    cell_is_kept(before, was, after, now, at)
  }

  // The same holds the other way round, for a problem that's new.
  prove every at in 0..new_cells.size { is_matched(new_cells[at], old_cells) }

  same_sum_by_name(old_cells, cell => cell.1, new_cells, cell => cell.1, cell => cell.0)
}

spec fn named_cells(all: Standings, row: Row) -> [(Text, Int)] {
  range_list(0, min(all.problems.size, row.cells.size))
    .map(at => (all.problems[at].rules.name, row.cells[at]?.score else 0))
}

spec fn is_matched(cell: (Text, Int), others: [(Text, Int)]) -> Bool {
  cell.1 == 0 or others.has(cell)
}

proof fn cell_is_kept(one: Standings, row: Row, other: Standings, other_row: Row, at: Int) {
  require one.has_distinct_names(), one.adds_up(row)
  require other.has_distinct_names(), other.adds_up(other_row)
  require row.student == other_row.student, not has_changed(one, other, row.student)
  require 0 <= at < one.problems.size
  claim is_matched(named_cells(one, row)[at], named_cells(other, other_row))

  (problem, student) = (one.problems[at], row.student)
  if row.cells[at] is none { return }
  prove every entry in problem.entries {
    score_in(find(one, entry.submission.student, problem.rules.name, entry.submission.file))
      == problem.earned_by(entry)
  }

  if other.problems.find_where(each => each.rules.name == problem.rules.name) is some(there) {
    twin = other.problems[there]
    prove every entry in twin.entries {
      score_in(find(other, entry.submission.student, problem.rules.name, entry.submission.file))
        == twin.earned_by(entry)
    }

    prove problem.is_best(student, row.cells[at]) and twin.is_best(student, other_row.cells[there])
    prove row.cells[at]?.score == other_row.cells[there]?.score
    prove named_cells(other, other_row)[there] == named_cells(one, row)[at]
  }
}
