// Solves the maximum closure problem: of some options, each with a gain or a loss and each
// requiring some others, choose the set that gains the most.
//
// It's a minimum cut. Each gain flows along the requirements to pay for losses, until no more can
// be paid. An option is then rejected if it can still reach an unpaid loss. The flow is found by
// Goldberg and Tarjan's push-relabel method. `graph` has a maximum flow too, but its capacities
// only have 32 bits.
import graph { Graph }
import ./cut { is_best, unreachable }

// Says which options to choose. Of the sets that tie, it returns the largest, which contains all
// the others. A loss is a negative gain. The requirements can't have a cycle, and the positive
// gains have to add up to an Int, so that no flow can overflow.
pub fn best(take gains: List<Int>, take requires: Graph) -> List<Bool> {
  require gains.size == requires.node_count
  claim is_best(result, old gains, old requires)

  var flow = Flow.new(gains, requires)
  loop {
    var active = flow.measure_heights()
    if active.is_empty() { break }
    flow.push_surplus(edit active)
  }

  cut.checked_best(gains, flow.requires, flow.amounts, flow.heights)
    else panic("the flow isn't a maximum")
}

type Flow {
  // Any amount can flow along a requirement, and what has flowed can be sent back.
  requires: Graph,
  required_by: Graph,
  // For each edge of `required_by`, the number of its opposite in `requires`.
  opposites: List<u32>,
  // What has flowed along each edge of `requires`.
  amounts: List<Int>,
  // Each option's surplus, or if it's negative, the part of its loss that's unpaid.
  balances: List<Int>,
  // A lower bound on each option's distance from an unpaid loss. Surplus only moves downhill.
  heights: List<u32>,
  // How many of each option's edges have been found not to lead down from its present height.
  tried: List<u32>,
}

fn Flow.new(take balances: List<Int>, take requires: Graph) -> Flow {
  count = requires.node_count
  required_by = requires.reversed()
  var opposites = List.filled(requires.targets.size, u32(0)), filled = List.filled(count, u32(0))
  for edge, target in requires.targets {
    opposites[required_by.first_edge(target) + filled[target]] = u32(edge)
    filled[target] += 1
  }

  amounts = List.filled(opposites.size, 0)
  heights = List.filled(count, unreachable)
  Flow { requires, required_by, opposites, amounts, balances, heights, tried: filled }
}

// Sets every height to the exact distance, by searching back from the unpaid losses. Returns the
// options whose surplus can reach one, highest first so that it merges on the way down.
fn Flow.measure_heights(edit self) -> Deque<Size> {
  @heights.fill(unreachable)
  @tried.fill(0)
  var found = List<u32>(), active = Deque<Size>(), at = 0
  for option, balance in @balances {
    if balance < 0 { reach(u32(option), 0, edit @heights, edit found) }
  }

  while at < found.size {
    option = found[at]
    at += 1
    if @balances[option] > 0 { active.push_front(option) }

    height = @heights[option] + 1
    for other in @required_by.successors(option) { reach(other, height, edit @heights, edit found) }
    for index, other in @requires.successors(option) {
      can_send_back = @amounts[@requires.first_edge(option) + index] > 0
      if can_send_back { reach(other, height, edit @heights, edit found) }
    }
  }

  active
}

fn reach(option: u32, height: u32, edit heights: [u32], edit found: List<u32>) {
  if heights[option] != unreachable { return }
  heights[option] = height
  found.push(option)
}

// Moves surplus downhill until none can move. It stops early to have the heights measured
// again, since only that shows quickly when a surplus has nowhere to go. On large inputs, stopping
// after an eighth of the graph was up to five times as fast as stopping after all of it.
fn Flow.push_surplus(edit self, edit active: Deque<Size>) {
  var work_left = (@balances.size + @amounts.size).ceil_div(8)
  while work_left > 0 and active.pop_front() is some(option) {
    @discharge(option, edit active)
    if @balances[option] > 0 {
      work_left -= 1 + @edge_count(option)
      @relabel(option)
      if @heights[option] != unreachable { active.push_back(option) }
    }
  }
}

fn Flow.edge_count(self, option: Size) -> Int {
  @requires.successors(option).size + @required_by.successors(option).size
}

// Passes on as much of an option's surplus as its downhill edges can take.
fn Flow.discharge(edit self, option: Size, edit active: Deque<Size>) {
  back_count = @required_by.successors(option).size
  while @tried[option] < @edge_count(option) {
    index = Int(@tried[option])
    if index < back_count {
      edge = @required_by.first_edge(option) + index
      target = @required_by.targets[edge]
      if @is_downhill(option, target) {
        amount = min(@balances[option], @amounts[@opposites[edge]])
        @amounts[@opposites[edge]] -= amount
        @transfer(option, target, amount, edit active)
      }
    } else {
      edge = @requires.first_edge(option) + index - back_count
      target = @requires.targets[edge]
      if @is_downhill(option, target) {
        @amounts[edge] += @balances[option]
        @transfer(option, target, @balances[option], edit active)
      }
    }

    if @balances[option] == 0 { return }
    @tried[option] += 1
  }
}

fn Flow.is_downhill(self, from: Size, to: Size) -> Bool { @heights[to] < @heights[from] }

fn Flow.transfer(edit self, from: Size, to: Size, amount: Int, edit active: Deque<Size>) {
  was_active = @balances[to] > 0
  @balances[from] -= amount
  @balances[to] += amount
  if @balances[to] > 0 and not was_active { active.push_back(to) }
}

// Raises an option to just above the lowest neighbor that it can send to.
fn Flow.relabel(edit self, option: Size) {
  var lowest = unreachable
  for other in @requires.successors(option) { lowest = min(lowest, @heights[other]) }
  for index, other in @required_by.successors(option) {
    can_send_back = @amounts[@opposites[@required_by.first_edge(option) + index]] > 0
    if can_send_back { lowest = min(lowest, @heights[other]) }
  }

  // No path is longer than the number of options.
  @heights[option] = if lowest < @heights.size { lowest + 1 } else { unreachable }
  @tried[option] = 0
}
