// Random inputs, and the spec's words for them. Nothing here calls the package's code.
import homes { Item, Node, Plan, Price }
import random

// Nodes and items are named by their numbers. A parent's number is less than its child's.
pub data World {
  parents: List<Int?>,
  needs: List<List<Int>>,
  sizes: List<Size>,
  dependencies: List<List<Int>>,
  singles: List<Int> = [],
  // Only the confined items have an entry.
  areas: Map<Int, List<Int>> = Map(),
  locals: List<Int> = [],
}

pub fn random_world(edit rng: random.Rng, node_count: Size, item_count: Size) -> World {
  var parents: List<Int?> = [none]
  for node in 1..node_count { parents.push(rng.below(node)) }

  // A need near the root leaves little to decide, so leaves get most of them.
  needs = List.filled_by(node_count, node => {
    some_of(edit rng, item_count, if parents.has(node) { 0.04 } else { 0.35 })
  })

  density = rng.float() * 1.5 / F64(item_count)
  World {
    parents,
    needs,
    sizes: List.filled_by(item_count, _ => Size(rng.below(8))),
    dependencies: List.filled_by(item_count, _ => some_of(edit rng, item_count, density)),
  }
}

// Which restrictions a world is given. With `:mainly_local`, a few or most of its items are local,
// and half the time it has single and confined items too.
pub type Mix = single_and_confined | mainly_local

pub fn restricted(edit rng: random.Rng, world: World, mix: Mix) -> World {
  match mix {
    :single_and_confined => with_singles_and_areas(edit rng, world)
    :mainly_local => with_locals(edit rng, world)
  }
}

// Makes none, a few or most of a world's items single, and likewise confined.
fn with_singles_and_areas(edit rng: random.Rng, world: World) -> World {
  singles = some_of(edit rng, world.sizes.size, rng.float().powi(3))
  var areas = Map<Int, List<Int>>()
  for item in some_of(edit rng, world.sizes.size, rng.float().powi(2)) {
    areas[item] = random_areas(edit rng, world, item)
  }

  World { ..world, singles, areas }
}

fn with_locals(edit rng: random.Rng, world: World) -> World {
  count = world.sizes.size
  locals = [rng.below(count)] + some_of(edit rng, count, rng.float().powi(3))
  base = if rng.chance(0.5) { with_singles_and_areas(edit rng, world) } else { world }
  World { ..base, locals }
}

// Areas that were simply drawn would nearly always be impossible. So most of these are at or a
// little above a node that needs the item, and they often overlap and repeat.
fn random_areas(edit rng: random.Rng, world: World, item: Int) -> List<Int> {
  var areas = some_of(edit rng, world.parents.size, 0.03)
  forgets_dependents = rng.chance(0.1)
  for node in world.all_needing(item) {
    if rng.chance(0.005) or (forgets_dependents and not world.needs[node].has(item)) { continue }
    var area = node
    while world.parents[area] is some(parent) and rng.chance(0.2) { area = parent }
    areas.push(area)
  }

  rng.shuffle(edit areas)
  areas
}

pub fn random_price(edit rng: random.Rng) -> Price {
  Price {
    per_unit_copied: rng.below(4),
    per_leaf_burdened: rng.below(7),
    per_unit_carried: if rng.chance(0.25) { 1 } else { 0 },
  }
}

fn some_of(edit rng: random.Rng, count: Size, chance: F64) -> List<Int> {
  List.filled_by(count, index => Int(index)).filter(_ => rng.chance(chance))
}

fn names(numbers: [Int]) -> List<Text> { numbers.map(number => "{number}") }

pub fn number(name: Str) -> Int { name.to_int() else panic("every name is a number") }

pub fn World.nodes(self) -> List<Node> {
  List.filled_by(@parents.size, node => Node {
    name: "{node}",
    parent: @parents[node].map(parent => "{parent}"),
    needs: names(@needs[node]),
  })
}

pub fn World.items(self) -> List<Item> {
  List.filled_by(@sizes.size, item => Item {
    name: "{item}",
    size: @sizes[item],
    needs: names(@dependencies[item]),
    is_single: @singles.has(item),
    areas: @areas.get(item).map(areas => names(areas)),
    is_local: @locals.has(item),
  })
}

// The nodes of each item's copies, in order.
pub fn World.homes_in(self, plan: Plan) -> List<List<Int>> {
  List.filled_by(@sizes.size, item => plan.homes["{item}"].map(home => number(home.node)).sorted())
}

pub fn World.all_nodes(self) -> List<Int> { List.filled_by(@parents.size, node => Int(node)) }

pub fn World.leaves(self) -> List<Int> { @all_nodes().filter(node => not @parents.has(node)) }

pub fn World.is_at_or_above(self, upper: Int, node: Int) -> Bool {
  upper == node or (@parents[node] is some(parent) and @is_at_or_above(upper, parent))
}

// Whether a node finds an item with these homes.
pub fn World.finds(self, node: Int, homes: [Int]) -> Bool {
  homes.any(home => @is_at_or_above(home, node))
}

// Whether an item's restrictions allow it these homes.
pub fn World.allows(self, item: Int, homes: [Int]) -> Bool {
  (homes.size <= 1 or not @singles.has(item))
    and not homes.any(home => @is_outside(home, item))
    and (not @locals.has(item) or Set.of(@all_needing(item)).has_all(Set.of(homes)))
}

pub fn World.is_outside(self, node: Int, item: Int) -> Bool {
  @areas.get(item) is some(areas) and not areas.any(area => @is_at_or_above(area, node))
}

pub fn World.lowest_common_ancestor(self, nodes: [Int]) -> Int? {
  if nodes.is_empty() { return none }
  @all_nodes().filter(upper => nodes.all(node => @is_at_or_above(upper, node))).max()
}

// The item itself, and those that depend on it, directly or not.
pub fn World.leading_to(self, item: Int) -> List<Int> {
  var found: List<Int> = [item], at = 0
  while at < found.size {
    for other, needed in @dependencies {
      if needed.has(found[at]) { found.push_unique(other) }
    }

    at += 1
  }

  found
}

// The nodes that need an item, by name or through other items.
pub fn World.all_needing(self, item: Int) -> List<Int> {
  leading_to = @leading_to(item)
  @all_nodes().filter(node => @needs[node].any(need => leading_to.has(need)))
}
