// Solves the maximum closure problem: of some options, each with a gain or a loss and each
// requiring some others, choose the set that gains the most.
//
// It's a minimum cut. Each gain flows along the requirements to pay for losses, until no more can
// be paid. An option is then rejected if it can still reach an unpaid loss. The flow is found by
// Goldberg and Tarjan's push-relabel method. `graph` has a maximum flow too, but its capacities
// only have 32 bits.
//
// Push-relabel alone takes quadratic time on a long chain, so the flow starts with the sweep in
// sweep.stet. Rounds of push-relabel then pay what's left, as `schedule` says.
part sweep

import graph { Graph }
import ./cut { is_best, unreachable }

// What an option's height counts on the way to an unpaid loss. A step that sends an amount back
// always counts 1, and `stride` is what a step along a requirement counts. With `:every_step`, a
// gain pays the nearest loss. With `:steps_back`, surplus runs down a whole chain in one wave.
table Measure | stride: u32 {
  every_step  | 1
  steps_back  | 0
}

// How an option gets rid of a surplus. A patient one sends back what it can before it tries its
// requirements, and once it's raised it waits for the next wave, so that one stuck surplus can't
// hold up the rest. An eager one tries its requirements first, and keeps its turn when it's raised.
type Pace = patient | eager

data Round { measure: Measure, pace: Pace }

// The rounds of push-relabel, which repeat until no more can be paid. Any of them would find the
// answer alone, so this only affects the speed.
//
// The measures take turns, since each has inputs that it only pays off a little at a time.
//
// Eager rounds are for a large surplus that has to leave by thousands of narrow edges, as in a deep
// tree whose few items branch. In a patient round it keeps falling back the way it came, and uses
// two or three of them. In an eager one it runs ahead, and what they let through travels on
// together. But eager rounds are slower on wide dependencies, so there are only two in eight. They
// come last, so that an input that's solved in six rounds never pays for one.
const schedule = [
  Round { measure: :every_step, pace: :patient },
  Round { measure: :steps_back, pace: :patient },
  Round { measure: :every_step, pace: :patient },
  Round { measure: :steps_back, pace: :patient },
  Round { measure: :every_step, pace: :patient },
  Round { measure: :steps_back, pace: :patient },
  Round { measure: :every_step, pace: :eager },
  Round { measure: :steps_back, pace: :eager },
]

// Says which options to choose. Of the sets that tie, it returns the largest, which contains all
// the others. A loss is a negative gain. The requirements can't have a cycle, and the positive
// gains have to add up to an i128, so that no flow can overflow. It's fastest if each option only
// requires later ones. `layers` has each option's layer, as sweep.stet describes. It only affects
// the speed.
pub fn best(take gains: List<i128>, take requires: Graph, layers: [u32]) -> List<Bool> {
  require gains.size == requires.node_count, layers.size == gains.size
  claim is_best(result, old gains, old requires)

  var flow = Flow.new(gains, requires), has_swept = false, rounds_done = 0
  loop {
    round = schedule[rounds_done % schedule.size]
    found = flow.measure_heights(round.measure)
    active = found.filter(option => flow.balances[option] > 0)
    if active.is_empty() {
      // The check needs every step toward a loss to go down, as it does in the search's order.
      for rank, option in found { flow.heights[option] = u32(rank) }
      break
    }

    if has_swept {
      flow.push_surplus(active, round)
      rounds_done += 1
    } else {
      flow.sweep(layers)
      has_swept = true
    }
  }

  cut.checked_best(gains, flow.requires, flow.amounts, flow.heights)
    else panic("the flow isn't a maximum")
}

type Flow {
  // Any amount can flow along a requirement, and what has flowed can be sent back.
  requires: Graph,
  required_by: Graph,
  // For each edge of `required_by`, the number of its opposite in `requires`.
  opposites: List<u32>,
  // What has flowed along each edge of `requires`.
  amounts: List<i128>,
  // Each option's surplus, or if it's negative, the part of its loss that's unpaid.
  balances: List<i128>,
  // A lower bound on each option's distance from an unpaid loss. Surplus only takes a step that
  // goes down by at least what the round's measure counts for it.
  heights: List<u32>,
  // How many of each option's edges have been found to be of no use at its present height.
  tried: List<u32>,
}

// An option that's waiting to pass its surplus on.
data Turn { height: u32, option: u32 }

// An option goes before any that it can send to, so that surplus merges on the way.
fn goes_first(a: Turn, b: Turn) -> Bool {
  a.height > b.height or (a.height == b.height and a.option < b.option)
}

fn Flow.new(take balances: List<i128>, take requires: Graph) -> Flow {
  count = requires.node_count
  required_by = requires.reversed()
  var opposites = List.filled(requires.targets.size, u32(0)), filled = List.filled(count, u32(0))
  for edge, target in requires.targets {
    opposites[required_by.first_edge(target) + filled[target]] = u32(edge)
    filled[target] += 1
  }

  amounts = List.filled(opposites.size, i128(0))
  heights = List.filled(count, unreachable)
  Flow { requires, required_by, opposites, amounts, balances, heights, tried: filled }
}

// Makes every height exact, by searching back from the unpaid losses. Returns the options that can
// reach one, in the order that they were found.
fn Flow.measure_heights(edit self, measure: Measure) -> List<u32> {
  @heights.fill(unreachable)
  @tried.fill(0)
  var found = List<u32>(), at = 0, height: u32 = 0
  for option, balance in @balances {
    if balance < 0 { reach(u32(option), height, edit @heights, edit found) }
  }

  while at < found.size {
    level_start = at
    while at < found.size and @heights[found[at]] == height {
      for other in @required_by.successors(found[at]) {
        reach(other, height + measure.stride, edit @heights, edit found)
      }

      at += 1
    }

    height += 1
    for place in level_start..at {
      option = found[place]
      for index, other in @requires.successors(option) {
        can_send_back = @amounts[@requires.first_edge(option) + index] > 0
        if can_send_back { reach(other, height, edit @heights, edit found) }
      }
    }
  }

  found
}

fn reach(option: u32, height: u32, edit heights: [u32], edit found: List<u32>) {
  if heights[option] != unreachable { return }
  heights[option] = height
  found.push(option)
}

// Moves surplus in waves until none can move. It stops early to have the heights measured again,
// since only that shows quickly when a surplus has nowhere to go. On large inputs, stopping after
// an eighth of the graph was up to five times as fast as stopping after all of it.
fn Flow.push_surplus(edit self, take active: List<u32>, round: Round) {
  var work_left = (@balances.size + @amounts.size).ceil_div(8)
  while work_left > 0 and not active.is_empty() {
    var wave = Heap.of(active.map(option => Turn { height: @heights[option], option }), goes_first)
    active.clear()
    while wave.pop(goes_first) is some(Turn { option, .. }) {
      @discharge(option, round, edit wave)
      work_left -= 1
      if @balances[option] > 0 {
        work_left -= 1 + @edge_count(option)
        @relabel(option, round.measure)
        if @heights[option] == unreachable { continue }
        if round.pace is :eager and work_left > 0 {
          wave.push(Turn { height: @heights[option], option }, goes_first)
        } else {
          active.push(option)
        }
      }
    }
  }
}

fn Flow.edge_count(self, option: Size) -> Int {
  @requires.successors(option).size + @required_by.successors(option).size
}

// Passes on as much of an option's surplus as its height and its edges allow.
fn Flow.discharge(edit self, option: Size, round: Round, edit wave: Heap<Turn>) {
  while @tried[option] < @edge_count(option) {
    match @next_exit(option, round.pace) {
      :back(edge) => {
        target = @required_by.targets[edge]
        if @heights[target] < @heights[option] {
          amount = min(@balances[option], @amounts[@opposites[edge]])
          @amounts[@opposites[edge]] -= amount
          @transfer(option, target, amount, edit wave)
        }
      }
      :ahead(edge) => {
        target = @requires.targets[edge]
        if Int(@heights[target]) + round.measure.stride <= @heights[option] {
          @amounts[edge] += @balances[option]
          @transfer(option, target, @balances[option], edit wave)
        }
      }
    }

    if @balances[option] == 0 { return }
    @tried[option] += 1
  }
}

// A way out for a surplus, which is an edge of `required_by` or one of `requires`.
type Exit = back(Int) | ahead(Int)

// The first exit that an option hasn't tried at its present height.
fn Flow.next_exit(self, option: Size, pace: Pace) -> Exit {
  tried = Int(@tried[option])
  match pace {
    // It goes back and then ahead, each from the first edge to the last.
    :patient => {
      back_count = @required_by.successors(option).size
      if tried < back_count { return :back(@required_by.first_edge(option) + tried) }
      :ahead(@requires.first_edge(option) + tried - back_count)
    }
    // It goes ahead and then back, each from the last edge to the first.
    :eager => {
      ahead_count = @requires.successors(option).size
      if tried < ahead_count { return :ahead(@requires.first_edge(option + 1) - 1 - tried) }
      :back(@required_by.first_edge(option + 1) - 1 - (tried - ahead_count))
    }
  }
}

fn Flow.transfer(edit self, from: Size, to: u32, amount: i128, edit wave: Heap<Turn>) {
  was_active = @balances[to] > 0
  @balances[from] -= amount
  @balances[to] += amount
  if @balances[to] > 0 and not was_active {
    wave.push(Turn { height: @heights[to], option: to }, goes_first)
  }
}

// Raises an option just enough that it can send to a neighbor.
fn Flow.relabel(edit self, option: Size, measure: Measure) {
  var lowest = Int(unreachable)
  for other in @requires.successors(option) {
    lowest = min(lowest, Int(@heights[other]) + measure.stride)
  }

  for index, other in @required_by.successors(option) {
    can_send_back = @amounts[@opposites[@required_by.first_edge(option) + index]] > 0
    if can_send_back { lowest = min(lowest, Int(@heights[other]) + 1) }
  }

  // No path is longer than the number of options.
  @heights[option] = if lowest < @heights.size { u32(lowest) } else { unreachable }
  @tried[option] = 0
}
