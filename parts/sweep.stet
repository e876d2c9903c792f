// Finds a first flow, in one sweep through the options. On a long chain of items it leaves the
// rounds of push-relabel little or nothing to do.
//
// The options make a grid. They come in layers, which are numbered in order, and the requirements
// inside a layer lead down a tree. Those between layers make the lines. (When items are placed, a
// layer has one group's forks, and a line follows one fork along the dependencies.)
//
// Each loss is paid from its own line if it can be, earliest first, and is otherwise passed up its
// layer. That spends first the gains that can reach the least, on the losses that the fewest gains
// can reach. If the items make a single chain, no other flow pays more.
//
// A surplus may pass an unpaid loss, so the sweep only uses edges to later options. Then the check
// adds what comes into an option before it takes away what goes out, and can't overflow.
part of closure

// How many edges the searches may look at, for each one that the sweep passes. A chain was found to
// need 4 at most, and one whose links reach 100 items ahead needs over 16. Wide dependencies can
// need hundreds, and push-relabel is faster for those.
const search_effort = 32

type Search {
  // Whether the present search has found each option, or one that failed did. No surplus in its
  // line can ever reach those, so they're never searched again.
  is_found: List<Bool>,
  steps: List<Step> = [],
  edges_left: Int,
}

// An option that can send to the one at `toward` in the search's steps. It can send any amount
// along `edge`, or if `is_back`, as much as has come to it that way.
data Step { option: u32, toward: u32, edge: u32, is_back: Bool }

fn Flow.sweep(edit self, layers: [u32]) {
  @pay_in_order(layers)
  @return_unpaid(layers)
}

// Takes the layers in order, and each from the bottom of its tree. It stops early if the searches
// take too long.
fn Flow.pay_in_order(edit self, layers: [u32]) {
  // This is enough to search the whole graph. Saving up more would only put off stopping.
  reserve = 2 * (layers.size + @amounts.size)
  var search = Search { is_found: List.filled(layers.size, false), edges_left: reserve }
  var end = 0
  while end < layers.size {
    start = end
    while end < layers.size and layers[end] == layers[start] { end += 1 }
    for option in reverse start..end {
      search.edges_left = min(search.edges_left + search_effort * @edge_count(option), reserve)
      @pay_from_line(option, layers, edit search)
      if search.edges_left < 0 { return }
      if @balances[option] > 0 { @pass_along(option, layers) }
      if @balances[option] < 0 { @pass_up(option, layers) }
    }
  }
}

fn Flow.pay_from_line(edit self, option: Size, layers: [u32], edit search: Search) {
  while @balances[option] < 0 and @find_surplus(option, layers, edit search) {
    @fetch(search.steps)
    for step in search.steps { search.is_found[step.option] = false }
  }
}

// Searches back through an option's line for the nearest surplus that can reach it. If there is
// one, it's the last of the search's steps.
fn Flow.find_surplus(self, start: Size, layers: [u32], edit search: Search) -> Bool {
  search.steps.clear()
  search.add(Step { option: u32(start), toward: 0, edge: 0, is_back: false })
  var at: u32 = 0
  while at < search.steps.size and search.edges_left >= 0 {
    option = search.steps[at].option
    search.edges_left -= @edge_count(option)
    for index, other in @requires.successors(option) {
      edge = u32(@requires.first_edge(option) + index)
      if layers[other] <= layers[option] or search.is_found[other] or @amounts[edge] == 0 {
        continue
      }

      search.add(Step { option: other, toward: at, edge, is_back: true })
      if @balances[other] > 0 { return true }
    }

    for index, other in reverse @required_by.successors(option) {
      if layers[other] >= layers[option] or search.is_found[other] { continue }
      edge = @opposites[@required_by.first_edge(option) + index]
      search.add(Step { option: other, toward: at, edge, is_back: false })
      if @balances[other] > 0 { return true }
    }

    at += 1
  }

  false
}

fn Search.add(edit self, step: Step) {
  @is_found[step.option] = true
  @steps.push(step)
}

// Moves surplus from the last of a search's steps to its first. It brings at least half, even if
// less is needed, so that the losses after this one don't each have to search as far.
fn Flow.fetch(edit self, steps: [Step]) {
  from = steps[steps.size - 1].option
  to = steps[0].option
  spare = max(@balances[from] + @balances[to], 0)
  var amount = @balances[from] - min(spare, @balances[from] / 2), at = steps.size - 1
  while at > 0 {
    if steps[at].is_back { amount = min(amount, @amounts[steps[at].edge]) }
    at = steps[at].toward
  }

  at = steps.size - 1
  while at > 0 {
    @amounts[steps[at].edge] += if steps[at].is_back { -amount } else { amount }
    at = steps[at].toward
  }

  @balances[from] -= amount
  @balances[to] += amount
}

// Keeps a surplus moving with the sweep, where the next losses will look for it.
fn Flow.pass_along(edit self, option: Size, layers: [u32]) {
  next = @requires.successors(option).find_where(other => layers[other] > layers[option])
  if next is some(index) {
    @send(option, @requires.first_edge(option) + index, @balances[option])
  }
}

// Has the option above take over an unpaid loss, unless that would overflow.
fn Flow.pass_up(edit self, option: Size, layers: [u32]) {
  others = @required_by.successors(option)
  index = others.find_where(other => other < option and layers[other] == layers[option]) else return
  above = others[index]
  loss = i128(0).checked_sub(@balances[option]) else return
  if @balances[above].checked_sub(loss) is none { return }
  @send(above, @opposites[@required_by.first_edge(option) + index], loss)
}

// Hands what's still unpaid back down. Then only gains have flowed, so no later sum can overflow.
fn Flow.return_unpaid(edit self, layers: [u32]) {
  for option, layer in layers {
    for edge in @requires.first_edge(option)..@requires.first_edge(option + 1) {
      if @balances[option] >= 0 { break }
      if layers[@requires.targets[edge]] != layer { continue }
      @send(option, edge, max(@balances[option], -@amounts[edge]))
    }
  }
}

// Sends an amount along one of an option's requirements. A negative one comes back.
fn Flow.send(edit self, from: Size, edge: Size, amount: i128) {
  @amounts[edge] += amount
  @balances[from] -= amount
  @balances[@requires.targets[edge]] += amount
}
