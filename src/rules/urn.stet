// An urn of tickets, from which one can be taken in logarithmic time. The tickets are numbered from
// 0 in the order of their owners, and close up when one is taken.

// A Fenwick tree: `sums[n - 1]` counts the tickets of the `lowest_bit(n)` owners before owner n.
pub type Urn { sums: List<Int>, pub readonly tickets: Int }

fn lowest_bit(n: Int) -> Int { n & -n }

// `counts` has each owner's number of tickets.
pub fn Urn.new(take counts: List<Int>) -> Urn {
  tickets = counts.sum()
  for n in 1..=counts.size {
    parent = n + lowest_bit(n)
    if parent <= counts.size { counts[parent - 1] += counts[n - 1] }
  }

  Urn { sums: counts, tickets }
}

// Removes a ticket, and returns its owner's position.
pub fn Urn.remove(edit self, ticket: Int) -> Int {
  require 0 <= ticket < @tickets

  var step = 1
  while step * 2 <= @sums.size { step *= 2 }

  var owner = 0, offset = ticket
  while step > 0 {
    if edit @sums.get(owner + step - 1) is some(sum) {
      if offset < sum {
        sum -= 1  // The ticket is in this range.
      } else {
        offset -= sum
        owner += step
      }
    }

    step /= 2
  }

  @tickets -= 1
  owner
}

test "acts like a list with an item for each ticket" (counts: List<u8>, picks: List<u16>) {
  var urn = Urn.new(counts.map(count => Int(count % 5)))
  var owners = List<Int>()
  for owner, count in counts { owners.grow_by(count % 5, owner) }

  for pick in picks {
    if owners.is_empty() { break }
    ticket = Int(pick) % owners.size
    expect urn.remove(ticket) == owners.remove(ticket)
    expect urn.tickets == owners.size
  }
}

test "can be emptied from either end, at any size" {
  size = each(0..70)
  var from_front = Urn.new(List.filled(size, 1)), from_back = Urn.new(List.filled(size, 1))
  for owner in 0..size { expect from_front.remove(0) == owner }
  for owner in reverse 0..size { expect from_back.remove(owner) == owner }
}
