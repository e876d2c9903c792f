// Chooses the best set of options when some of them are barred.
import graph { Graph }
import ./closure
import ./cut { is_closed, total }

// The gain of an option that mustn't be chosen. The positive gains have to add up to an i128, so
// they can't pay for this even all together.
pub const barred: i128 = i128.min_value()

// Like `closure.best`, but it never chooses a barred option.
internal fn best(take gains: List<i128>, take requires: Graph, layers: [u32]) -> List<Bool> {
  proved require savings(gains) <= i128.max_value()
  claim is_best(result, old gains, old requires)

  if gains.has(barred) { spread(edit gains, requires) }
  spec spread_gains = gains
  spec edges = requires
  chosen = closure.best(gains, requires, layers)
  proof best_avoids_bars(chosen, old gains, spread_gains, edges)
  chosen
}

// Bars each option that requires a later one that's barred. The solver would rule those out too,
// but only by sending their gains all the way to the bar, which can take three times as long.
fn spread(edit gains: [i128], requires: Graph) {
  claim is_spread(gains, old gains, requires)

  for option in reverse 0..gains.size {
    if requires.successors(option).any(other => gains[other] == barred) { gains[option] = barred }
  }
}

pub spec fn savings(gains: [i128]) -> Int { gains.sum(gain => max(gain, 0)) }

pub spec fn avoids_bars(set: [Bool], gains: [i128]) -> Bool {
  set.size == gains.size and every option, gain in gains { not (set[option] and gain == barred) }
}

// Whether a set is the best of the closed sets that have no barred option.
pub spec fn is_best(chosen: [Bool], gains: [i128], requires: Graph) -> Bool {
  is_closed(chosen, requires) and avoids_bars(chosen, gains) and every other: List<Bool> {
    if is_closed(other, requires) and avoids_bars(other, gains) {
      cut.is_as_good(chosen, other, gains)
    }
  }
}

// Whether the only change is to bar options that no such set could have had.
spec fn is_spread(after: [i128], before: [i128], requires: Graph) -> Bool {
  after.size == before.size
    and (every option, gain in after { gain == before[option] or gain == barred })
    and every set: List<Bool> {
      if is_closed(set, requires) and avoids_bars(set, before) { avoids_bars(set, after) }
    }
}

// A set with a barred option gains less than the empty set does.
proof fn best_avoids_bars(chosen: [Bool], before: [i128], after: [i128], requires: Graph) {
  require is_spread(after, before, requires), savings(before) <= i128.max_value()
  require cut.is_best(chosen, after, requires), after.size == requires.node_count
  claim is_best(chosen, before, requires)

  nothing = chosen.map(_ => false)
  prove is_closed(nothing, requires) and total(nothing, after) == 0
  totals_compare(chosen, before, after, after.size)
  prove every other: List<Bool> {
    if is_closed(other, requires) and avoids_bars(other, before) {
      cut.is_as_good(chosen, other, before)
    }
  } by {
    totals_compare(other, before, after, after.size)
  }
}

proof fn totals_compare(set: [Bool], before: [i128], after: [i128], count: Int) {
  require 0 <= count <= set.size, set.size == before.size == after.size
  require every option, gain in after { gain == before[option] or gain == barred }
  decreases count

  spec ours = total_before(set, after, count)

  claim ours <= savings(before[..count])
  claim if any option in 0..count { set[option] and after[option] == barred } {
    ours <= savings(before[..count]) + barred
  } else {
    ours == total_before(set, before, count)
  }

  if count > 0 { totals_compare(set, before, after, count - 1) }
}

pub spec fn total_before(set: [Bool], gains: [i128], count: Int) -> Int {
  range_list(0, count)
    .sum(option => if set.get(option) == true { gains.get(option) else 0 } else { 0 })
}
