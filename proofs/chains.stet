// What it means to need an item through other items, in numbers.
import ../parts/numbering { Numbered }
import ../parts/rules { Steps }

// Whether `from` is `to`, or depends on it through some chain of items.
pub spec fn leads_to(numbered: Numbered, from: Int, to: Int) -> Bool {
  opaque
  any steps: Steps { leads_within(numbered, from, to, steps.count) }
}

pub spec fn leads_within(numbered: Numbered, from: Int, to: Int, most_steps: Int) -> Bool {
  decreases max(most_steps, 0)

  from == to
    or (most_steps > 0 and any user in 0..numbered.sizes.size {
      numbered.depends(user, to) and leads_within(numbered, from, user, most_steps - 1)
    })
}

// Whether a node needs an item, by name or through other items.
pub spec fn needs(numbered: Numbered, node: Size, item: Int) -> Bool {
  any first, users in numbered.needed_at { users.has(node) and leads_to(numbered, first, item) }
}

// Every item leads to itself and to its dependencies, and two chains that meet make a longer one.
pub proof fn chains_join(numbered: Numbered) {
  spec count = numbered.sizes.size

  claim every item in 0..count { leads_to(numbered, item, item) } by {
    is_chain(numbered, item, item, Steps { count: 0 })
  }

  claim every from in 0..count {
    every to in 0..count {
      if numbered.depends(from, to) { leads_to(numbered, from, to) }
    }
  } by {
    prove leads_within(numbered, from, from, 0)
    is_chain(numbered, from, to, Steps { count: 1 })
  }

  claim every from in 0..count {
    every middle in 0..count {
      every to in 0..count {
        if leads_to(numbered, from, middle) and leads_to(numbered, middle, to) {
          leads_to(numbered, from, to)
        }
      }
    }
  } by {
    two_chains_join(numbered, from, middle, to)
  }
}

pub proof fn is_chain(numbered: Numbered, from: Int, to: Int, steps: Steps) {
  claim if leads_within(numbered, from, to, steps.count) { leads_to(numbered, from, to) }
}

proof fn two_chains_join(numbered: Numbered, from: Int, middle: Int, to: Int) {
  claim if leads_to(numbered, from, middle) and leads_to(numbered, middle, to) {
    leads_to(numbered, from, to)
  }

  prove every first: Steps {
    every second: Steps {
      if leads_within(numbered, from, middle, first.count)
          and leads_within(numbered, middle, to, second.count) {
        leads_to(numbered, from, to)
      }
    }
  } by {
    steps_add_up(numbered, from, middle, to, first.count, second.count)
  }
}

proof fn steps_add_up(
  numbered: Numbered,
  from: Int,
  middle: Int,
  to: Int,
  first: Int,
  second: Int,
) {
  require first >= 0, second >= 0
  decreases second
  claim if leads_within(numbered, from, middle, first)
      and leads_within(numbered, middle, to, second) {
    leads_within(numbered, from, to, first + second)
  }

  more_steps_do(numbered, from, to, first, first + second)
  if second > 0 {
    prove every user in 0..numbered.sizes.size {
      if leads_within(numbered, from, middle, first)
          and leads_within(numbered, middle, user, second - 1) {
        leads_within(numbered, from, user, first + second - 1)
      }
    } by {
      steps_add_up(numbered, from, middle, user, first, second - 1)
    }
  }
}

pub proof fn more_steps_do(numbered: Numbered, from: Int, to: Int, fewer: Int, more: Int) {
  require 0 <= fewer <= more
  decreases fewer
  claim if leads_within(numbered, from, to, fewer) { leads_within(numbered, from, to, more) }

  if fewer > 0 {
    prove every user in 0..numbered.sizes.size {
      if leads_within(numbered, from, user, fewer - 1) {
        leads_within(numbered, from, user, more - 1)
      }
    } by {
      more_steps_do(numbered, from, user, fewer - 1, more - 1)
    }
  }
}
