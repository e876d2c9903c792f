import random

fn layers_of(width: Size, count: Size) -> List<u32> {
  List.filled_by(count, option => u32(option / width))
}

fn one_layer(count: Size) -> List<u32> { List.filled(count, u32(0)) }

fn chosen(gains: [i128], requires: [List<Int>]) -> List<Int> {
  is_chosen = best(gains, Graph.of_lists(requires), one_layer(gains.size))
  for width in 1..=4 {
    expect best(gains, Graph.of_lists(requires), layers_of(width, gains.size)) == is_chosen
  }

  List.filled_by(gains.size, option => Int(option)).filter(option => is_chosen[option])
}

test "gains can pay together for a loss that neither could pay alone" {
  expect chosen([-5, 3, 3], [[], [0], [0]]) == [0, 1, 2]
  expect chosen([-5, 3, 1], [[], [0], [0]]).is_empty()
}

test "a tie goes to the larger set" {
  expect chosen([-5, 5, 0], [[], [0], []]) == [0, 1, 2]
  expect chosen([], []).is_empty()
}

test "gains can be as large as an i128 allows" {
  most = i128.max_value()
  expect chosen([-most, most - 1, 1], [[], [0], [1]]) == [0, 1, 2]
  expect chosen([-most, -most, most], [[], [], [0, 1]]).is_empty()
}

fn best_by_trying_all(gains: [i128], requires: [List<Int>]) -> List<Int> {
  options = List.filled_by(gains.size, option => Int(option))
  var winner = List<Int>()
  for bits in 0..1 << gains.size {
    set = options.filter(option => ((bits >> option) & 1) == 1)
    if not set.all(option => requires[option].all(other => set.has(other))) { continue }
    score = (set.sum(option => gains[option]), set.size)
    if score > (winner.sum(option => gains[option]), winner.size) { winner = set }
  }

  winner
}

test "it finds the set that trying them all does" {
  for seed in 0..1000 {
    var rng = random.new(seed)
    gains = List.filled_by(1 + seed % 9, _ => i128(rng.below(13) - 6))
    requires = List.filled_by(gains.size, option => {
      List.filled_by(option, other => Int(other)).filter(_ => rng.chance(0.3))
    })

    expect chosen(gains, requires) == best_by_trying_all(gains, requires)
  }
}

test "huge gains give the same set as small ones, and don't overflow the flow or its check" {
  for seed in 0..300 {
    var rng = random.new(seed)
    gains = List.filled_by(2 + seed % 60, _ => i128(rng.below(13) - 6))
    requires = List.filled_by(gains.size, option => {
      List.filled_by(min(option, 3), _ => rng.below(option))
    })

    scale = i128.max_value() / max(gains.sum(gain => max(gain, 0)), 6)
    expect chosen(gains.map(gain => gain * scale), requires) == chosen(gains, requires)

    // The sweep only uses edges to later options, so some or all of these are turned round.
    var numbers = List.filled_by(gains.size, option => Int(gains.size - 1 - option))
    if seed % 2 == 0 { rng.shuffle(edit numbers) }
    var turned = List.filled(gains.size, List<Int>())
    for option, others in requires {
      turned[numbers[option]] = others.map(other => numbers[other])
    }

    expect chosen(gains.map(gain => gain * scale), turned) == chosen(gains, turned)
  }
}

test "it doesn't matter whether options require earlier ones or later ones" {
  for seed in 0..300 {
    var rng = random.new(seed)
    last = 1 + seed % 60
    gains = List.filled_by(last + 1, _ => i128(rng.below(13) - 6))
    requires = List.filled_by(gains.size, option => {
      List.filled_by(min(option, 3), _ => option - 1 - rng.below(min(option, 1 + seed % 7)))
    })

    mirrored = requires.reversed().map(others => others.map(other => last - other))
    expect chosen(gains.reversed(), mirrored).reversed().map(option => last - option)
      == chosen(gains, requires)
  }
}

// Each layer is a copy of one random tree, and each option requires the one after it in its line.
fn chain_of_trees(edit rng: random.Rng, width: Size, length: Size) -> List<List<Int>> {
  parents = List.filled_by(width, fork => rng.below(max(fork, 1)))
  var requires = List.filled(width * length, List<Int>())
  for option in 0..requires.size {
    fork = option % width
    if fork > 0 { requires[option - fork + parents[fork]].push(option) }
    if option >= width { requires[option - width].push(option) }
  }

  requires
}

test "if the items make a single chain, the sweep leaves no gain that could pay a loss" {
  for seed in 0..500 {
    var rng = random.new(seed)
    width = 1 + seed % 7
    requires = chain_of_trees(edit rng, width, 1 + rng.below(40))
    gains = List.filled_by(requires.size, _ => i128(rng.below(21) - 10))
    var flow = Flow.new(gains, Graph.of_lists(requires))
    flow.sweep(layers_of(width, gains.size))
    expect flow.measure_heights(:every_step).all(option => flow.balances[option] <= 0)
  }
}

test "losses that would overflow together are passed up a layer safely" {
  for seed in 0..500 {
    var rng = random.new(seed)
    requires = chain_of_trees(edit rng, 1 + seed % 4, 1 + seed % 3)
    small = List.filled_by(requires.size, _ => i128(rng.below(11) - 8))

    // The lowest loss may be `i128.min_value()`, which has no opposite.
    scale = i128(1) << if small.sum(gain => max(gain, 0)) < 8 { 124 } else { 120 }
    expect chosen(small.map(gain => gain * scale), requires) == best_by_trying_all(small, requires)
  }
}

test "the answer is the same if the sweep stops early" {
  // Every loss searches through all the first option's edges.
  count = 300
  requires = [List.filled_by(count, at => Int(at + 1))] + List.filled(count, List<Int>())
  losses = List.filled(count, i128(-1))
  var flow = Flow.new([i128(count)] + losses, Graph.of_lists(requires))
  flow.sweep(layers_of(1, count + 1))
  expect flow.balances.has(-1)

  expect chosen([i128(count)] + losses, requires).size == count + 1
  expect chosen([i128(count - 1)] + losses, requires).is_empty()
}

// Small inputs are solved before the first eager round, so this makes every round one.
test "eager rounds find the same set" {
  for seed in 0..300 {
    var rng = random.new(seed)
    requires = chain_of_trees(edit rng, 1 + seed % 7, 1 + rng.below(10))
    gains = List.filled_by(requires.size, _ => i128(rng.below(21) - 10))
    var flow = Flow.new(gains, Graph.of_lists(requires))
    round = Round { measure: if seed % 2 == 0 { :steps_back } else { :every_step }, pace: :eager }
    loop {
      active = flow.measure_heights(round.measure).filter(option => flow.balances[option] > 0)
      if active.is_empty() { break }
      flow.push_surplus(active, round)
    }

    expect flow.heights.map(height => height == unreachable)
      == best(gains, Graph.of_lists(requires), one_layer(gains.size))
  }
}
