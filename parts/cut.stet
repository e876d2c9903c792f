// Checks that a set of options is the best one, using the flow that closure.stet found as evidence.
// The check is proved, so the solver can be tuned without a proof of its own.
//
// Moving an amount from an option to one that it requires can't lower the total of a closed set. So
// if the flow leaves all the surplus in one closed set, none of the losses, and its total as it
// was, no other set gains more.
import graph { Graph }

// The height of an option that can't reach an unpaid loss. Those are the ones to choose.
pub const unreachable: u32 = 0xffff_ffff

// Whether a set has every option that its members require.
pub spec fn is_closed(set: [Bool], requires: Graph) -> Bool {
  set.size == requires.node_count and every option, is_member in set {
    every other in requires.successors(option) {
      other < set.size and (set[other] or not is_member)
    }
  }
}

pub spec fn total(set: [Bool], gains: [i128]) -> Int {
  range_list(0, gains.size)
    .sum(option => if set.get(option) == true { gains.get(option) else 0 } else { 0 })
}

// Whether a set is closed, and every other closed set either gains less, or ties and is part of it.
pub spec fn is_best(chosen: [Bool], gains: [i128], requires: Graph) -> Bool {
  is_closed(chosen, requires) and every other: List<Bool> {
    if is_closed(other, requires) { is_as_good(chosen, other, gains) }
  }
}

pub spec fn is_as_good(chosen: [Bool], other: [Bool], gains: [i128]) -> Bool {
  total(other, gains) < total(chosen, gains)
    or (total(other, gains) == total(chosen, gains) and every option, is_member in other {
      if is_member { chosen.get(option) == true }
    })
}

// Returns the options whose height is `unreachable`, or none if the evidence doesn't show that
// they're the best set. `amounts` has what flows along each edge of `requires`, and the other
// options' `heights` go down at each step of some way to an unpaid loss.
pub fn checked_best(
  take gains: List<i128>,
  requires: Graph,
  amounts: [i128],
  heights: [u32],
) -> List<Bool>? {
  require heights.size == gains.size, requires.node_count == gains.size
  claim if result is some(chosen) { is_best(chosen, old gains, requires) }

  spec start = gains
  chosen = heights.map(height => height == unreachable)
  var balances = gains, leads_down = List.filled(chosen.size, false)
  for option, is_chosen in chosen {
    invariant every done in 0..option {
      every other in requires.successors(done) {
        other < chosen.size and (chosen[other] or not chosen[done])
      }
    }

    // An amount can flow into a closed set, but never out of it.
    invariant every set: List<Bool> {
      if is_closed(set, requires) { is_bounded(set, start, balances, leads_down, heights) }
    }

    for index, other in requires.successors(option) {
      invariant every done in requires.successors(option)[..index] {
        done < chosen.size and (chosen[done] or not is_chosen)
      }

      invariant total(chosen, balances) == total(chosen, start)

      amount = amounts[requires.first_edge(option) + index]
      if amount < 0 { return none }
      if chosen[other] != is_chosen and (is_chosen or amount > 0) { return none }
      send(amount, option, other, edit balances, edit leads_down, heights)
    }
  }

  for option, balance in balances {
    if not is_settled(heights[option], balance, leads_down[option]) { return none }
  }

  prove every set: List<Bool> {
    if is_closed(set, requires) { is_as_good(chosen, set, start) }
  } by {
    none_is_better(chosen, set, start, balances, leads_down, heights)
  }

  chosen
}

// A rejected option has to lead to an unpaid loss, or a larger set would tie.
fn is_settled(height: u32, balance: i128, leads_down: Bool) -> Bool {
  if height == unreachable { balance >= 0 } else { balance < 0 or (balance == 0 and leads_down) }
}

// Sends an amount along an edge, and notes if either end could pass a surplus down to the other.
inline fn send(
  amount: i128,
  from: Size,
  to: Size,
  edit balances: [i128],
  edit leads_down: [Bool],
  heights: [u32],
) {
  proved require amount >= 0 and balances.size == leads_down.size == heights.size
  claim every set: List<Bool> {
    if set.size == balances.size {
      total(set, balances)
        == total(set, old balances)
          + (if set[to] { amount } else { 0 })
          - if set[from] { amount } else { 0 }
    }
  }

  claim every option, it in leads_down {
    it
      == ((old leads_down)[option]
        or (option == from and heights[to] < heights[from])
        or (option == to and amount > 0 and heights[from] < heights[to]))
  }

  spec before = balances
  balances[from] -= amount
  spec between = balances
  balances[to] += amount
  prove every set: List<Bool> {
    if set.size == balances.size {
      total(set, balances)
        == total(set, before)
          + (if set[to] { amount } else { 0 })
          - if set[from] { amount } else { 0 }
    }
  } by {
    one_change(set, before, between, from)
    one_change(set, between, balances, to)
  }

  if heights[to] < heights[from] { leads_down[from] = true }
  if heights[from] < heights[to] and amount > 0 { leads_down[to] = true }
}

// Whether the flow hasn't lowered a set's total. If it hasn't raised it either, none has come in
// from outside, so each way down from a member stays in the set.
spec fn is_bounded(
  set: [Bool],
  gains: [i128],
  balances: [i128],
  leads_down: [Bool],
  heights: [u32],
) -> Bool {
  set.size == leads_down.size == heights.size
    and (total(set, gains) < total(set, balances)
      or (total(set, gains) == total(set, balances) and every option, is_member in set {
        if is_member and leads_down[option] {
          any lower, height in heights { set[lower] and height < heights[option] }
        }
      }))
}

proof fn one_change(set: [Bool], before: [i128], after: [i128], at: Int) {
  require 0 <= at < set.size,
    set.size == before.size == after.size,
    every option in 0..set.size { option == at or before[option] == after[option] }
  claim total(set, after) == total(set, before) + if set[at] { after[at] - before[at] } else { 0 }

  sum_differs_at(
    range_list(0, set.size),
    at,
    option => if set.get(option) == true { before.get(option) else 0 } else { 0 },
    option => if set.get(option) == true { after.get(option) else 0 } else { 0 },
  )
}

proof fn none_is_better(
  chosen: [Bool],
  set: [Bool],
  gains: [i128],
  balances: [i128],
  leads_down: [Bool],
  heights: [u32],
) {
  require chosen.size == set.size == balances.size,
    is_bounded(set, gains, balances, leads_down, heights)
  require total(chosen, balances) == total(chosen, gains)
  require every option, balance in balances {
    chosen[option] == (heights[option] == unreachable)
      and if chosen[option] {
        balance >= 0
      } else {
        balance < 0 or (balance == 0 and leads_down[option])
      }
  }

  claim is_as_good(chosen, set, gains)

  // The chosen set has every surplus and no loss, so a set that ties has no loss either. Then each
  // of its rejected members would lead down forever.
  if total(set, gains) == total(chosen, gains) { none_is_below(set, heights, unreachable) }
}

// If each member below a limit has a lower member, then none is below it.
proof fn none_is_below(set: [Bool], heights: [u32], limit: Int) {
  require set.size == heights.size,
    limit >= 0,
    every option, is_member in set {
      if is_member and heights[option] < limit {
        any lower, height in heights { set[lower] and height < heights[option] }
      }
    }

  decreases limit
  claim every option, is_member in set {
    if is_member { heights[option] >= limit }
  }

  if limit > 0 { none_is_below(set, heights, limit - 1) }
}
