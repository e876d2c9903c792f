import random

fn chosen(gains: [i128], requires: [List<Int>]) -> List<Int> {
  is_chosen = best(gains, Graph.of_lists(requires))

  // Small inputs take few rounds, so they only start over if they're made to.
  for patience in 0..3 {
    expect best(gains, Graph.of_lists(requires), patience) == is_chosen
  }

  List.filled_by(gains.size, option => Int(option)).filter(option => is_chosen[option])
}

test "gains can pay together for a loss that neither could pay alone" {
  expect chosen([-5, 3, 3], [[], [0], [0]]) == [0, 1, 2]
  expect chosen([-5, 3, 1], [[], [0], [0]]).is_empty()
}

test "a tie goes to the larger set" {
  expect chosen([-5, 5, 0], [[], [0], []]) == [0, 1, 2]
  expect chosen([], []).is_empty()
}

test "gains can be as large as an i128 allows" {
  most = i128.max_value()
  expect chosen([-most, most - 1, 1], [[], [0], [1]]) == [0, 1, 2]
  expect chosen([-most, -most, most], [[], [], [0, 1]]).is_empty()
}

fn best_by_trying_all(gains: [i128], requires: [List<Int>]) -> List<Int> {
  options = List.filled_by(gains.size, option => Int(option))
  var winner = List<Int>()
  for bits in 0..1 << gains.size {
    set = options.filter(option => ((bits >> option) & 1) == 1)
    if not set.all(option => requires[option].all(other => set.has(other))) { continue }
    score = (set.sum(option => gains[option]), set.size)
    if score > (winner.sum(option => gains[option]), winner.size) { winner = set }
  }

  winner
}

test "it finds the set that trying them all does" {
  for seed in 0..1000 {
    var rng = random.new(seed)
    gains = List.filled_by(1 + seed % 9, _ => i128(rng.below(13) - 6))
    requires = List.filled_by(gains.size, option => {
      List.filled_by(option, other => Int(other)).filter(_ => rng.chance(0.3))
    })

    expect chosen(gains, requires) == best_by_trying_all(gains, requires)
  }
}

test "huge gains give the same set as small ones, and don't overflow the flow or its check" {
  for seed in 0..300 {
    var rng = random.new(seed)
    gains = List.filled_by(2 + seed % 60, _ => i128(rng.below(13) - 6))
    requires = List.filled_by(gains.size, option => {
      List.filled_by(min(option, 3), _ => rng.below(option))
    })

    scale = i128.max_value() / max(gains.sum(gain => max(gain, 0)), 6)
    expect chosen(gains.map(gain => gain * scale), requires) == chosen(gains, requires)
  }
}

test "it doesn't matter whether options require earlier ones or later ones" {
  for seed in 0..300 {
    var rng = random.new(seed)
    last = 1 + seed % 60
    gains = List.filled_by(last + 1, _ => i128(rng.below(13) - 6))
    requires = List.filled_by(gains.size, option => {
      List.filled_by(min(option, 3), _ => option - 1 - rng.below(min(option, 1 + seed % 7)))
    })

    mirrored = requires.reversed().map(others => others.map(other => last - other))
    expect chosen(gains.reversed(), mirrored).reversed().map(option => last - option)
      == chosen(gains, requires)
  }
}
