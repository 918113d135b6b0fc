// A potato is five layers, from the skin to the heart. Heat creeps from each to the next.
must only panic explicitly

import ./heat { Heat, degree, night_air }

pub const layer_count = 5
pub const skin = 0
pub const heart = layer_count - 1

// A layer cooks above the first of these, and also scorches above the second.
const cooking_point = 70 * degree
const scorching_point = 160 * degree
const scorching_speedup = 6

// Cooking is measured in degrees above the cooking point, added up over the ticks.
const fluffy_from = 4000
const burnt_from = 300_000
pub const charcoal = 450_000

pub type Cooking = Int where 0 <= it <= charcoal
pub data Layer { heat: Heat = night_air, cooking: Cooking = 0 }
pub type Doneness = raw | fluffy | burnt

// In each tick, a layer closes one part in `slowness` of the gap to each of its neighbors.
type Slowness = Int where 2 <= it <= 1000

pub table Build | slowness: Slowness {
  small         | 85
  plump         | 105
  huge          | 130
}

pub type Potato {
  pub readonly build: Build,
  pub readonly layers: [Layer; layer_count] = [Layer {}; layer_count],
}

pub fn Potato.new(build: Build) -> Potato {
  claim every layer in result.layers { layer.heat == night_air and layer.doneness() is :raw }

  Potato { build }
}

pub fn Layer.doneness(self) -> Doneness {
  if @cooking < fluffy_from { :raw } else if @cooking < burnt_from { :fluffy } else { :burnt }
}

// How much a layer cooks in one tick at this heat.
pub fn cooking_rate(heat: Heat) -> Int {
  claim result >= 0
  claim (result > 0) == (heat >= 71 * degree)

  (max(heat - cooking_point, 0) + scorching_speedup * max(heat - scorching_point, 0)) / degree
}

pub proof fn hotter_never_cooks_slower(cooler: Heat, hotter: Heat) {
  claim if cooler <= hotter { cooking_rate(cooler) <= cooking_rate(hotter) }
}

// Burnt stays burnt, and fluffy never turns raw again.
pub proof fn doneness_follows_cooking(before: Layer, after: Layer) {
  claim if before.cooking <= after.cooking { Int(before.doneness()) <= Int(after.doneness()) }
}

// Returns this layer a tick later, given the heat on each side of it.
fn Layer.between(self, outer: Heat, inner: Heat, slowness: Slowness) -> Layer {
  claim min(@heat, min(outer, inner)) <= result.heat <= max(@heat, max(outer, inner))
  claim result.cooking == min(@cooking + cooking_rate(result.heat), charcoal)

  heat = @heat + (outer + inner - 2 * @heat) / slowness
  Layer { heat, cooking: min(@cooking + cooking_rate(heat), charcoal) }
}

// Whether `after` is `before` after a tick in `around`: no layer is hotter or colder than all that
// touched it, each has followed its two sides if they differ from it by a degree in all, and each
// has cooked by its own heat.
pub spec fn is_baked_fairly(before: Potato, after: Potato, around: Heat) -> Bool {
  every depth in 0..layer_count {
    was = before.layers[depth]
    now = after.layers[depth]
    outside = if depth == 0 { around } else { before.layers[depth - 1].heat }
    inside = if depth == layer_count - 1 { was.heat } else { before.layers[depth + 1].heat }
    pull = (outside - was.heat) + (inside - was.heat)
    (now.heat <= was.heat or now.heat <= outside or now.heat <= inside)
      and (now.heat >= was.heat or now.heat >= outside or now.heat >= inside)
      and (pull < degree or now.heat > was.heat)
      and (pull > -degree or now.heat < was.heat)
      and now.cooking == min(was.cooking + cooking_rate(now.heat), charcoal)
  }
}

pub spec fn is_no_less_cooked(before: Potato, after: Potato) -> Bool {
  every depth in 0..layer_count { before.layers[depth].cooking <= after.layers[depth].cooking }
}

// Lets one tick pass, with `around` the heat of whatever touches the skin.
pub fn Potato.bake(edit self, around: Heat) {
  claim is_baked_fairly(old self, self, around)
  claim is_no_less_cooked(old self, self)
  claim @build == old @build

  before = @layers
  for depth in 0..layer_count {
    outer = if depth == skin { around } else { before[depth - 1].heat }
    inner = before[min(depth + 1, heart)].heat
    @layers[depth] = before[depth].between(outer, inner, @build.slowness)
  }
}

pub fn Potato.is_cooking(self) -> Bool {
  claim result == any layer in @layers { layer.heat >= 71 * degree }

  @layers.any(layer => cooking_rate(layer.heat) > 0)
}

// This potato after a tick in the night air.
pub fn Potato.cooled(self) -> Potato {
  claim is_baked_fairly(self, result, night_air)
  claim if @is_cooking() { stored_heat(result) < stored_heat(self) }

  var next = copy self
  next.bake(night_air)
  next
}

// Shows that resting comes to an end. With these weights, the flows of a tick in the night air add
// up to a loss that grows with every layer's heat, and outweighs their rounding.
spec fn stored_heat(lifted: Potato) -> Int {
  5 * lifted.layers[0].heat
    + 9 * lifted.layers[1].heat
    + 12 * lifted.layers[2].heat
    + 14 * lifted.layers[3].heat
    + 15 * lifted.layers[4].heat
}

pub spec fn rested(lifted: Potato) -> Potato {
  decreases stored_heat(lifted)

  if lifted.is_cooking() { rested(lifted.cooled()) } else { lifted }
}

// Leaves it in the night air until no layer is hot enough to cook.
pub fn Potato.rest(edit self) {
  claim terminates
  claim self == rested(old self) and not @is_cooking()
  claim is_no_less_cooked(old self, self)

  while @is_cooking() {
    decreases stored_heat(self)

    self = @cooled()
  }
}

// Whether the two will be cooked just the same, layer for layer, once they've rested.
pub spec fn will_cut_alike(one: Potato, other: Potato) -> Bool {
  every depth in 0..layer_count {
    rested(one).layers[depth].cooking == rested(other).layers[depth].cooking
  }
}

pub proof fn waiting_changes_no_cut(lifted: Potato) {
  claim will_cut_alike(lifted, lifted.cooled())
}

pub fn Potato.count(self, doneness: Doneness) -> Int {
  claim 0 <= result <= layer_count

  @layers.count(layer => layer.doneness() == doneness)
}
