// Checks that the items of each group really are in a cycle. `graph` finds the cycles, but doesn't
// prove that it's right, and an item that was grouped by mistake would be placed too high.
import ../proofs/chains { chains_join, leads_to }
import ./numbering { Numbered }

type Way = to_dependencies | to_dependents

// Whether any two items with the same label depend on each other, directly or not. It's false if
// they only do so through an item with another label.
internal fn are_cycles(numbered: Numbered, labels: [Size]) -> Bool {
  proved require labels.size == numbered.sizes.size
  claim if result {
    every from, label in labels {
      every to, other in labels {
        if label == other { leads_to(numbered, from, to) }
      }
    }
  }

  // The last item with each label has to lead to the others, and they have to lead back.
  var leaders = List.filled(labels.size, Size(0))
  for item, label in labels {
    invariant every done in 0..item {
      labels[done] < labels.size
        and leaders[labels[done]] < labels.size
        and labels[leaders[labels[done]]] == labels[done]
    }

    leaders[label] = item
  }

  proof chains_join(numbered)
  leader_of = labels.map(label => leaders[label])

  // Most inputs have no cycles, so there's nothing to search.
  if leader_of == List.filled_by(labels.size, item => Size(item)) { return true }
  reaches_all(numbered, leader_of, :to_dependencies)
    and reaches_all(numbered, leader_of, :to_dependents)
}

// Whether a search that goes one way from the leaders finds every item from its own leader.
fn reaches_all(numbered: Numbered, leader_of: [Size], way: Way) -> Bool {
  proved require leader_of.size == numbered.sizes.size
  claim if result {
    every item, leader in leader_of { is_joined(numbered, leader, item, way) }
  }

  links = links_within(numbered, leader_of, way)
  var is_found = List.filled_by(leader_of.size, item => leader_of[item] == item)
  var pending = List<Size>()
  for item, found in is_found {
    invariant every it in pending { it < is_found.size and is_found[it] }

    if found { pending.push(item) }
  }

  proof chains_join(numbered)
  while pending.pop() is some(item) {
    invariant every it in pending { it < is_found.size and is_found[it] }
    invariant every it, found in is_found {
      if found { is_joined(numbered, leader_of[it], it, way) }
    }

    for next in links[item] {
      invariant every it in pending { it < is_found.size and is_found[it] }
      invariant every it, found in is_found {
        if found { is_joined(numbered, leader_of[it], it, way) }
      }

      if is_found[next] { continue }
      is_found[next] = true
      pending.push(next)
    }
  }

  not is_found.has(false)
}

// For each item, those with the same leader that are one step away from it.
fn links_within(numbered: Numbered, leader_of: [Size], way: Way) -> List<List<Size>> {
  proved require leader_of.size == numbered.sizes.size
  claim are_links(result, numbered, leader_of, way)

  proof chains_join(numbered)
  var links = List.filled(leader_of.size, List<Size>())
  for item, leader in leader_of {
    invariant are_links(links, numbered, leader_of, way)

    for needed in numbered.dependencies.successors(item) {
      if leader_of[needed] != leader { continue }
      match way {
        :to_dependencies => links[item].push(needed)
        :to_dependents => links[needed].push(item)
      }
    }
  }

  links
}

spec fn are_links(links: [List<Size>], numbered: Numbered, leader_of: [Size], way: Way) -> Bool {
  links.size == leader_of.size and every item, others in links {
    every other in others {
      other < links.size
        and leader_of[other] == leader_of[item]
        and is_joined(numbered, item, other, way)
    }
  }
}

spec fn is_joined(numbered: Numbered, from: Size, to: Size, way: Way) -> Bool {
  match way {
    :to_dependencies => leads_to(numbered, from, to)
    :to_dependents => leads_to(numbered, to, from)
  }
}
