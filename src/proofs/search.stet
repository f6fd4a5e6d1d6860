// Why no path is cheaper than the search's. The table's first column promises a cost. No valid path
// costs less than that (never_overestimates), and the walk never costs more (stays_on_course).
part of search

spec fn cost_via(before: Pick, node: Node) -> Int { join_cost(before, node.pick) + node.cost }

spec fn is_option(found: [Reading], pick: Pick) -> Bool {
  if pick is some(reading) { found.has(reading) }
}

// Some node of the column can follow this pick, at no more than this cost.
spec fn can_go_on(before: Pick, column: [Node], budget: Int) -> Bool {
  any node in column {
    can_join(before, node.pick) and cost_via(before, node) <= budget
  }
}

// The column has a node for this pick, which is as cheap as any way to go on from it.
spec fn covers(column: [Node], pick: Pick, next: [Node]) -> Bool {
  every after in next {
    if can_join(pick, after.pick) {
      any node in column {
        node.pick == pick and node.cost <= word_cost(pick) + cost_via(pick, after)
      }
    }
  }
}

spec fn is_column(column: [Node], found: [Reading], next: [Node]) -> Bool {
  covers(column, none, next)
    and (every reading in found { covers(column, reading, next) })
    and every node in column {
      is_option(found, node.pick) and can_go_on(node.pick, next, node.cost - word_cost(node.pick))
    }
}

spec fn is_table(columns: [List<Node>], options: [List<Reading>]) -> Bool {
  columns.size == options.size + 1
    and columns[options.size] == [Node { pick: none, cost: 0 }]
    and every at, found in options { is_column(columns[at], found, columns[at + 1]) }
}

// From any word on, a valid path costs at least what the table says for its pick there.
proof fn never_overestimates(
  columns: [List<Node>],
  options: [List<Reading>],
  path: [Pick],
  at: Int,
) {
  require is_table(columns, options), score.is_valid(options, path), 0 <= at <= path.size
  claim any node in columns[at] {
    node.pick == score.picked(path, at)
      and score.cost_of_first(path, at) + cost_via(score.picked(path, at - 1), node)
        <= score.cost(path)
  }

  decreases path.size - at

  if at < path.size { never_overestimates(columns, options, path, at + 1) }
}

// The path is valid so far, and can still be finished for what any first node promised.
spec fn is_on_course(columns: [List<Node>], options: [List<Reading>], path: [Pick]) -> Bool {
  path.size <= options.size
    and columns.size == options.size + 1
    and (every at, pick in path {
      is_option(options[at], pick) and can_join(score.picked(path, at - 1), pick)
    })
    and every first in columns[0] {
      if can_join(none, first.pick) {
        can_go_on(
          score.picked(path, path.size - 1),
          columns[path.size],
          cost_via(none, first) - score.cost_of_first(path, path.size),
        )
      }
    }
}

proof fn stays_on_course(
  columns: [List<Node>],
  options: [List<Reading>],
  path: [Pick],
  best: Node,
) {
  require is_table(columns, options), is_on_course(columns, options, path), path.size < options.size
  require columns[path.size].has(best), can_join(score.picked(path, path.size - 1), best.pick)
  require every node in columns[path.size] {
    if can_join(score.picked(path, path.size - 1), node.pick) {
      cost_via(score.picked(path, path.size - 1), best)
        <= cost_via(score.picked(path, path.size - 1), node)
    }
  }

  claim is_on_course(columns, options, path + [best.pick])
}
