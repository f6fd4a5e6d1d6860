// Finds the cheapest path through the takes. It works back from the last word, noting for each
// reading the least that the rest of the chapter can cost, and then walks forward along those
// notes.
part proofs/search

import ./readings { Reading }
import ./score { Pick, can_join, join_cost, word_cost }

// One way to supply a word, and the least that this word and all that follows it can then cost.
data Node { pick: Pick, cost: Int }

// Returns the best node to go on with. Of equals it's the last, which is from the newest take.
fn cheapest(before: Pick, column: [Node]) -> Node? {
  claim if result is some(best) { column.has(best) and can_join(before, best.pick) }
  claim every node in column {
    if can_join(before, node.pick) {
      result is some(best) and cost_via(before, best) <= cost_via(before, node)
    }
  }

  var best: Node? = none, least = 0
  for node in column {
    invariant if best is some(found) {
      column.has(found) and can_join(before, found.pick) and least == cost_via(before, found)
    }

    if not can_join(before, node.pick) { continue }
    points = join_cost(before, node.pick) + node.cost
    if best is none or points <= least {
      best = node
      least = points
    }
  }

  best
}

// A pick gets no node if nothing can follow it, as when it overlaps a fumble.
fn node_for(pick: Pick, next: [Node]) -> Node? {
  best = try cheapest(pick, next)
  Node { pick, cost: word_cost(pick) + join_cost(pick, best.pick) + best.cost }
}

fn column_for(found: [Reading], next: [Node]) -> List<Node> {
  claim is_column(result, found, next)

  var column = List<Node>()
  if node_for(none, next) is some(node) { column.push(node) }
  for reading in found {
    if node_for(reading, next) is some(node) { column.push(node) }
  }

  column
}

// Returns a column for each word, and one more for the chapter's end.
fn table_for(options: [List<Reading>]) -> List<List<Node>> {
  claim is_table(result, options)

  var columns = List.filled(options.size + 1, List<Node>())
  columns[options.size] = [Node { pick: none, cost: 0 }]
  for at in reverse 0..options.size { columns[at] = column_for(options[at], columns[at + 1]) }
  columns
}

// `options` has the readings of each script word, oldest first.
pub fn best_path(options: [List<Reading>]) -> List<Pick> {
  claim score.is_valid(options, result)

  // No valid path is cheaper.
  claim every rival: [Pick] {
    if score.is_valid(options, rival) { score.cost(result) <= score.cost(rival) }
  }

  columns = table_for(options)
  var path = List<Pick>()
  for at in 0..options.size {
    invariant path.size == at and is_on_course(columns, options, path)

    node = cheapest(score.pick_at(path, at - 1), columns[at])
      else panic("every node has a way on, and a path can always begin with a gap")
    proof stays_on_course(columns, options, path, node)
    path.push(node.pick)
  }

  prove every rival: [Pick] {
    if score.is_valid(options, rival) { score.cost(path) <= score.cost(rival) }
  } by {
    if score.is_valid(options, rival) { never_overestimates(columns, options, rival, 0) }
  }

  path
}
