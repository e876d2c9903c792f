// Chooses the best set of options when some of them are barred.
import graph { Graph }
import ./closure

// The gain of an option that mustn't be chosen. The positive gains have to add up to an i128, so
// they can't pay for this even all together.
pub const barred: i128 = i128.min_value()

// Like `closure.best`, but it never chooses a barred option.
internal fn best(take gains: List<i128>, take requires: Graph) -> List<Bool> {
  if gains.has(barred) { spread(edit gains, requires) }
  closure.best(gains, requires)
}

// Bars each option that requires a later one that's barred. The solver would rule those out too,
// but only by sending their gains all the way to the bar, which can take three times as long.
fn spread(edit gains: [i128], requires: Graph) {
  for option in reverse 0..gains.size {
    if requires.successors(option).any(other => gains[other] == barred) { gains[option] = barred }
  }
}
