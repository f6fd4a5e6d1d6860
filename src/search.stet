// Finds the cheapest path through the takes. It works back from the last word, noting for each
// reading the least that the rest of the chapter can cost, and then walks forward along those
// notes.
import ./readings { Reading }
import ./score { Pick, can_join, join_cost, word_cost }

// One way to supply a word, and the least that this word and all that follows it can then cost.
data Node { pick: Pick, cost: Int }

// Returns the best node to go on with. Of equals it's the last, which is from the newest take.
fn cheapest(before: Pick, column: [Node]) -> Node? {
  var best: Node? = none, least = 0
  for node in column {
    if not can_join(before, node.pick) { continue }
    points = join_cost(before, node.pick) + node.cost
    if best is none or points <= least {
      best = node
      least = points
    }
  }

  best
}

// A pick gets no node if nothing can follow it, as when it overlaps a fumble.
fn node_for(pick: Pick, next: [Node]) -> Node? {
  best = try cheapest(pick, next)
  Node { pick, cost: word_cost(pick) + join_cost(pick, best.pick) + best.cost }
}

fn column_for(found: [Reading], next: [Node]) -> List<Node> {
  var column = List<Node>()
  if node_for(none, next) is some(node) { column.push(node) }
  for reading in found {
    if node_for(reading, next) is some(node) { column.push(node) }
  }

  column
}

// Returns a column for each word, and one more for the chapter's end.
fn table_for(options: [List<Reading>]) -> List<List<Node>> {
  var columns = List.filled(options.size + 1, List<Node>())
  columns[options.size] = [Node { pick: none, cost: 0 }]
  for at in reverse 0..options.size { columns[at] = column_for(options[at], columns[at + 1]) }
  columns
}

// `options` has the readings of each script word, oldest first.
pub fn best_path(options: [List<Reading>]) -> List<Pick> {
  columns = table_for(options)
  var path = List<Pick>()
  for at in 0..options.size {
    node = cheapest(score.pick_at(path, at - 1), columns[at])
      else panic("every node has a way on, and a path can always begin with a gap")
    path.push(node.pick)
  }

  path
}
