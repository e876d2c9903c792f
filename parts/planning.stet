// Runs the stages of a plan in order. Those with a `proved require` are `internal` and called from
// here, since a `pub` one would make each program that imports the package prove it again.
import ../homes { Duplication, Plan }
import ../proofs/breaches
import ../proofs/cover
import ../proofs/forcing
import ../proofs/limits
import ../proofs/lowest
import ../proofs/names
import ../proofs/rivals
import ../proofs/shields
import ../proofs/totals
import ./conflicts { Breach }
import ./fence { Fence }
import ./groups
import ./input { Item, Node }
import ./loads
import ./numbering { Numbered }
import ./placing
import ./pricing
import ./problems { Problem }
import ./reasons
import ./restrictions

pub inline fn plan(nodes: [Node], items: [Item], duplication: Duplication) -> Plan fails Problem {
  numbered = numbering.number(nodes, items)
  proof if duplication is :priced(price) { limits.ceilings_match(nodes, items, numbered, price) }
  proof limits.choices_are_under(nodes, items, numbered)
  Placement { grouping, homes } = choose_homes(numbered, duplication) catch Breach(breach) {
    conflict = breach.named(items, numbered)
    proof breaches.is_true_by_name(nodes, items, numbered, duplication, breach, conflict)
    proof breaches.is_impossible(nodes, items, numbered, duplication, breach)
    fail :cannot_confine(conflict)
  }

  leaves = loads.of_leaves(numbered.tree, grouping.groups, homes)
  named = reasons.explain(items, numbered, grouping, homes)

  // What holds of the numbers holds of the names.
  proof {
    by_item = grouping.by_item(homes)
    names.names_match(nodes, items, numbered)
    names.leaves_match(nodes, items, numbered)
    names.is_sound_by_name(nodes, items, numbered, by_item, named)
    names.restrictions_match(nodes, items, numbered, by_item, named)
    breaches.nothing_leaks(nodes, items, numbered, by_item, named)
    shields.locals_are_kept(nodes, items, numbered, by_item, named)
    totals.loads_are_true(nodes, items, numbered, grouping, homes, named)
    forcing.reasons_are_true(nodes, items, numbered, by_item, named)
    forcing.users_are_named(nodes, items, numbered, by_item, named)
    if duplication is :priced(price) {
      rivals.is_cheapest_by_name(nodes, items, numbered, grouping, homes, named, price)
    } else {
      names.is_lowest_by_name(nodes, items, numbered, by_item, named)
    }
  }

  Plan { homes: named, loads: Map.of(leaves, ((leaf, load)) => (numbered.node_names[leaf], load)) }
}

// `homes` has an entry for each group.
data Placement { grouping: groups.Grouping, homes: List<List<Size>> }

fn choose_homes(numbered: Numbered, duplication: Duplication) -> Placement fails Problem | Breach {
  claim succeeds
    or fails Breach
    or (duplication is :priced(_) and (fails :costs_too_large or fails :too_many_choices))
  claim if fails Breach(breach) { breach.is_true(numbered, duplication is :priced(_)) }
  claim if duplication is :priced(price) and fails :costs_too_large {
    limits.cost_ceiling(numbered, price) > i128.max_value()
  }

  claim if fails :too_many_choices { limits.choice_ceiling(numbered) > pricing.most_choices }
  claim if succeeds and duplication is :forbidden {
    every item, own in result.by_item() { lowest.is_lowest(numbered, item, own) }
  }

  claim if succeeds and duplication is :priced(price) {
    any pins: List<List<Size>> {
      any fences: List<Fence> {
        rivals.is_cheapest(result.homes, pins, fences, numbered, result.grouping, price)
      }
    }
  }

  claim if succeeds { numbered.keeps_restrictions(result.by_item()) }

  claim if succeeds {
    numbered.is_sound(result.by_item()) and forcing.are_tight(result.by_item(), numbered)
  }

  claim if succeeds {
    result.grouping.is_of(numbered) and result.homes.size == result.grouping.groups.size
  }

  claim if succeeds {
    every nodes in result.homes {
      cover.are_apart(numbered.tree, nodes) and cover.is_in_order(nodes)
    }
  }

  grouping = groups.find(numbered)
  homes = match duplication {
    :forbidden => {
      only_homes = placing.without_copies(numbered.tree, grouping.groups)
      _ = conflicts.checked_fences(only_homes, numbered, grouping, allows_copies: false)
      proof lowest.homes_are_lowest(numbered, grouping, only_homes)
      proof forcing.lowest_homes_are_tight(grouping.by_item(only_homes), numbered)
      only_homes
    }
    :priced(price) => {
      pins = restrictions.pins(numbered, grouping)
      unhoisted = placing.with_copies(numbered.tree, grouping.groups, pins)
      fences = conflicts.checked_fences(unhoisted, numbered, grouping, allows_copies: true)
      spec old_unhoisted = unhoisted  // Pricing takes it, to free it early.
      proof limits.groups_have_the_ceiling(numbered, grouping, price)
      cheapest = pricing.cheapest(numbered.tree, grouping.groups, pins, fences, unhoisted, price)
      proof rivals.items_are_sound(cheapest, numbered, grouping)
      proof forcing.priced_homes_are_tight(cheapest, old_unhoisted, pins, numbered, grouping)
      proof forcing.singles_have_one_home(cheapest, pins, numbered, grouping)
      proof shields.hoisted_homes_are_shielded(cheapest, numbered, grouping)
      prove rivals.is_cheapest(cheapest, pins, fences, numbered, grouping, price)
      cheapest
    }
  }

  Placement { grouping, homes }
}

spec fn Placement.by_item(self) -> [List<Size>] { @grouping.by_item(@homes) }
