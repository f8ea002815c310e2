// Why the urn's Fenwick tree counts what a plain list of tickets would. Nodes count from 1.
part of urn

const most_nodes = 1 << 58

spec fn is_node(n: Int) -> Bool { 1 <= n <= most_nodes }
spec fn is_power_of_two(n: Int) -> Bool { is_node(n) and (n & (n - 1)) == 0 }

// Node n counts the tickets of the owners in `node_start(n)..n`.
spec fn node_start(n: Int) -> Int {
  if is_node(n) { n - (n & -n) } else { 0 }
}

spec fn node_sum(held: [Int], n: Int) -> Int {
  first_ticket(held, n) - first_ticket(held, node_start(n))
}

proof fn next_owner(held: [Int], owner: Int) {
  require 0 <= owner < held.size
  claim first_ticket(held, owner + 1) == first_ticket(held, owner) + held[owner]
}

// Node n's children end at n - 1, n - 2, n - 4 and so on. This says that `reach` is the last of
// them before `next`, or else the node's start.
spec fn has_reached(n: Int, next: Int, reach: Int) -> Bool {
  0 <= node_start(n) <= reach < n
    and is_power_of_two(n - reach)
    and (reach < next or reach == node_start(n))
    and (n - reach == 1 or n - (n - reach) / 2 >= next)
}

proof fn reach_starts(n: Int) {
  require is_node(n)
  claim has_reached(n, 1, node_start(n)) by bits
}

proof fn reach_grows(n: Int, next: Int, reach: Int) {
  require is_node(n), is_node(next), has_reached(n, next, reach)
  claim (next & -next) > 0 by bits
  claim if n == next + (next & -next) {
    reach == node_start(next) and has_reached(n, next + 1, next)
  } else {
    has_reached(n, next + 1, reach)
  } by bits
}

proof fn reach_ends(n: Int, next: Int, reach: Int) {
  require is_node(n), n <= next, has_reached(n, next, reach)
  claim reach == n - 1
}

// The search for a ticket narrows a block of owners, which starts at a multiple of its width.
spec fn is_block(start: Int, width: Int) -> Bool {
  0 <= start <= most_nodes and is_power_of_two(width) and (start & (width - 1)) == 0
}

spec fn has_block(n: Int, start: Int, width: Int) -> Bool {
  node_start(n) <= start and start + width <= n
}

proof fn doubles(step: Int) {
  require is_power_of_two(step), step * 2 <= most_nodes
  claim is_power_of_two(step * 2) by bits
}

proof fn search_starts(step: Int) {
  require is_power_of_two(step), step * 2 <= most_nodes
  claim is_block(0, step * 2) by bits
}

proof fn block_splits(start: Int, width: Int) {
  require is_block(start, width), width > 1, start + width / 2 <= most_nodes
  claim width / 2 * 2 == width by bits
  claim is_block(start, width / 2) and is_block(start + width / 2, width / 2) by bits
  claim node_start(start + width / 2) == start by bits
}

// Only one node has half of a block without the rest, and that's the first half's own.
spec fn splits_for(n: Int, start: Int, width: Int) -> Bool {
  half = width / 2
  has_block(n, start, half) == (has_block(n, start, width) or n == start + half)
    and has_block(n, start + half, half) == has_block(n, start, width)
}

proof fn node_splits(n: Int, start: Int, width: Int) {
  require is_node(n), is_block(start, width), width > 1
  claim splits_for(n, start, width) by bits
}

proof fn one_fewer(held: [Int], owner: Int) {
  require 0 <= owner < held.size <= most_nodes

  spec fewer = held.with_item_at(owner, held[owner] - 1)
  claim every n in 1..=held.size {
    node_sum(fewer, n) == node_sum(held, n) - if has_block(n, owner, 1) { 1 } else { 0 }
  } by {
    reach_starts(n)
    first_ticket_moves(held, owner, n)
    first_ticket_moves(held, owner, node_start(n))
  }
}

proof fn first_ticket_moves(held: [Int], owner: Int, other: Int) {
  require 0 <= owner < held.size, 0 <= other <= held.size
  claim first_ticket(held.with_item_at(owner, held[owner] - 1), other)
    == first_ticket(held, other) - if owner < other { 1 } else { 0 }
}
