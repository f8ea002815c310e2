// An urn of tickets, from which one can be taken in logarithmic time. The tickets are numbered from
// 0 in the order of their owners, and close up when one is taken.
part proofs/fenwick

// A Fenwick tree: `sums[n - 1]` counts the tickets of the `lowest_bit(n)` owners before owner n.
pub type Urn {
  sums: List<Int>,
  pub readonly tickets: Int,
  pub readonly held: ProofOnly<List<Int>>,  // each owner's number of tickets
}
  claim @sums.size == @held.size and @tickets == @held.sum()
  claim every count in @held { count >= 0 }
  claim every at, sum in @sums { sum == node_sum(@held, at + 1) }

// The number of an owner's first ticket.
pub spec fn first_ticket(held: [Int], owner: Int) -> Int { held[..owner.clamp(0, held.size)].sum() }

fn lowest_bit(n: Int) -> Int { n & -n }

// `counts` has each owner's number of tickets.
pub fn Urn.new(take counts: List<Int>) -> Urn {
  proved require every count in counts { count >= 0 }
  claim result.held == old counts

  spec held = counts
  tickets = counts.sum()

  // Node n has its own owner's tickets, and those from its range's start up to `reach[n - 1]`.
  spec var reach = range_list(0, counts.size).map(at => node_start(at + 1))
  prove every at in 0..counts.size { has_reached(at + 1, 1, reach[at]) } by { reach_starts(at + 1) }
  for n in 1..counts.size + 1 {
    invariant counts.size == held.size and reach.size == held.size
    invariant every at in 0..held.size { has_reached(at + 1, n, reach[at]) }
    invariant every at in 0..held.size {
      counts[at]
        == held[at] + first_ticket(held, reach[at]) - first_ticket(held, node_start(at + 1))
    }

    parent = n + lowest_bit(n)
    proof reach_ends(n, n, reach[n - 1])
    proof next_owner(held, n - 1)
    prove parent > n by { reach_grows(n, n, reach[n - 1]) }
    prove every at in 0..held.size {
      if at + 1 == parent {
        reach[at] == node_start(n) and has_reached(at + 1, n + 1, n)
      } else {
        has_reached(at + 1, n + 1, reach[at])
      }
    } by {
      reach_grows(at + 1, n, reach[at])
    }

    if parent <= counts.size {
      counts[parent - 1] += counts[n - 1]
      spec reach[parent - 1] = n
    }
  }

  prove every at in 0..held.size { counts[at] == node_sum(held, at + 1) } by {
    reach_ends(at + 1, held.size + 1, reach[at])
    next_owner(held, at)
  }

  Urn { sums: counts, tickets, held: proof_only(held) }
}

// Removes a ticket, and returns its owner's position.
pub fn Urn.remove(edit self, ticket: Int) -> Int {
  require 0 <= ticket < @tickets

  // An owner is picked by as many numbers as it has tickets, which is what makes a draw fair.
  claim 0 <= result < @held.size
  claim 0 <= ticket - first_ticket(old @held, result) < (old @held)[result]
  claim @held == (old @held).with_item_at(result, (old @held)[result] - 1)
  claim @tickets == old @tickets - 1

  var step = 1
  while step * 2 <= @sums.size {
    invariant is_power_of_two(step)

    proof doubles(step)
    step *= 2
  }

  var owner = 0, offset = ticket
  spec var width = step * 2
  proof search_starts(step)
  while step > 0 {
    invariant step == width / 2 and is_block(owner, width) and owner <= @held.size
    invariant offset == ticket - first_ticket(@held, owner) and offset >= 0
    invariant ticket < first_ticket(@held, owner + width)
    invariant @sums.size == @held.size
    invariant every at, sum in @sums {
      sum == node_sum(@held, at + 1) - if has_block(at + 1, owner, width) { 1 } else { 0 }
    }

    proof block_splits(owner, width)
    prove every at in 0..@sums.size { splits_for(at + 1, owner, width) } by {
      node_splits(at + 1, owner, width)
    }

    if edit @sums.get(owner + step - 1) is some(sum) {
      if offset < sum {
        sum -= 1  // The ticket is in this range.
      } else {
        offset -= sum
        owner += step
      }
    }

    spec width = step
    step /= 2
  }

  proof next_owner(@held, owner)
  proof one_fewer(@held, owner)
  @held = proof_only(@held.with_item_at(owner, @held[owner] - 1))
  @tickets -= 1
  owner
}

test "acts like a list with an item for each ticket" (counts: List<u8>, picks: List<u16>) {
  var urn = Urn.new(counts.map(count => Int(count % 5)))
  var owners = List<Int>()
  for owner, count in counts { owners.grow_by(count % 5, owner) }

  for pick in picks {
    if owners.is_empty() { break }
    ticket = Int(pick) % owners.size
    expect urn.remove(ticket) == owners.remove(ticket)
    expect urn.tickets == owners.size
  }
}

test "can be emptied from either end, at any size" {
  size = each(0..70)
  var from_front = Urn.new(List.filled(size, 1)), from_back = Urn.new(List.filled(size, 1))
  for owner in 0..size { expect from_front.remove(0) == owner }
  for owner in reverse 0..size { expect from_back.remove(owner) == owner }
}
