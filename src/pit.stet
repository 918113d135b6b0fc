// The fire pit: a grid of patches of ash. Embers warm the patch that they lie on as they burn away,
// and its heat spreads to the patches beside it.
must only panic explicitly

import random
import ./heat { Heat, ember_heat, night_air }

pub const columns = 9
pub const rows = 5
pub const patch_count = columns * rows

// A patch holds no more embers than this.
pub const full_heap = 100_000

// In each tick a patch closes one part in this many of the gap to each neighbor, to the night air,
// and to the heat of its embers if it has a full heap.
const spreading_ticks = 500
const leaking_ticks = 400
const warming_ticks = 130

// In each tick a heap loses a fixed amount and a share of itself, so one big heap outlasts several
// thin ones.
const least_burn = 9
const burning_ticks = 4000

const starting_heaps = 14
const ticks_before_supper = 600

pub type Column = Int where 0 <= it < columns
pub type Row = Int where 0 <= it < rows
pub type Embers = Int where 0 <= it <= full_heap
pub data Spot { column: Column, row: Row }

pub table Direction | column_step: Int | row_step: Int {
  left              | -1               | 0
  right             | 1                | 0
  up                | 0                | -1
  down              | 0                | 1
}

pub fn Spot.index(self) -> Size {
  // Every spot has a patch of its own.
  claim result < patch_count and Spot.at(result) == self

  @row * columns + @column
}

pub fn Spot.at(index: Int) -> Spot {
  require 0 <= index < patch_count

  Spot { column: index % columns, row: index / columns }
}

pub const all_spots: List<Spot> = List.filled_by(patch_count, index => Spot.at(index))

// Returns none at the stones around the pit.
pub fn Spot.toward(self, direction: Direction) -> Spot? {
  column = try Column.of(@column + direction.column_step)
  row = try Row.of(@row + direction.row_step)
  Spot { column, row }
}

// Whether `other` is one of the eight spots around this one.
pub fn Spot.touches(self, other: Spot) -> Bool {
  max((@column - other.column).abs(), (@row - other.row).abs()) == 1
}

pub type Pit {
  pub readonly heat: [Heat; patch_count] = [night_air; patch_count],
  pub readonly embers: [Embers; patch_count] = [0; patch_count],
}
  // Nothing feeds the fire.
  claim every method { @embers.sum() <= (old @embers).sum() }
  // Only time burns embers, and only the rake adds to a heap.
  claim every method except [tick] { @embers.sum() == (old @embers).sum() }
  claim every method except [rake] {
    every i in 0..patch_count { @embers[i] <= (old @embers)[i] }
  }

pub fn Pit.cold() -> Pit { Pit {} }

// A fire that has burned down to scattered heaps, and has already warmed the ash around them.
pub fn Pit.new(edit rng: random.Rng) -> Pit {
  var pit = Pit.cold()
  for spot in rng.sample(all_spots, starting_heaps) {
    pit.embers[spot.index()] = rng.between(full_heap / 4, full_heap * 3 / 4)
  }

  for _ in 0..ticks_before_supper { pit.spread_heat() }
  pit
}

pub fn Pit.heat_at(self, spot: Spot) -> Heat { @heat[spot.index()] }
pub fn Pit.embers_at(self, spot: Spot) -> Embers { @embers[spot.index()] }
pub fn Pit.total_embers(self) -> Int { @embers.sum() }
pub fn Pit.is_dead(self) -> Bool { @embers.all(heap => heap == 0) }

// The heat of a patch's four neighbors, added up. A stone counts as being as hot as the patch.
pub spec fn heat_beside(fire: Pit, i: Int) -> Int {
  require 0 <= i < patch_count

  left = if i % columns == 0 { i } else { i - 1 }
  right = if i % columns == columns - 1 { i } else { i + 1 }
  above = if i < columns { i } else { i - columns }
  below = if i >= patch_count - columns { i } else { i + columns }
  fire.heat[left] + fire.heat[right] + fire.heat[above] + fire.heat[below]
}

// A patch's heat a tick later: what it had, what flowed in from each side and what its embers gave,
// less what the night took.
pub spec fn next_heat(fire: Pit, i: Int) -> Int {
  require 0 <= i < patch_count

  here = fire.heat[i]
  here
    + (heat_beside(fire, i) - 4 * here) / spreading_ticks
    + (ember_heat - here) * fire.embers[i] / (full_heap * warming_ticks)
    - (here - night_air) / leaking_ticks
}

// Bare ash never heats itself: it warms only if its neighbors are hotter.
pub proof fn heat_comes_from_somewhere(fire: Pit, i: Int) {
  require 0 <= i < patch_count
  claim if fire.embers[i] == 0 and next_heat(fire, i) > fire.heat[i] {
    heat_beside(fire, i) > 4 * fire.heat[i]
  }
}

// Whether `after` is `before` a tick later: the heat has spread, and every heap has shrunk.
pub spec fn has_burned_on(before: Pit, after: Pit) -> Bool {
  every i in 0..patch_count {
    after.heat[i] == next_heat(before, i)
      and (after.embers[i] == 0 or after.embers[i] < before.embers[i])
  }
}

pub fn Pit.tick(edit self) {
  claim has_burned_on(old self, self)

  @spread_heat()
  for edit heap in @embers { heap = max(heap - least_burn - heap / burning_ticks, 0) }
}

fn Pit.spread_heat(edit self) {
  claim every i in 0..patch_count { @heat[i] == next_heat(old self, i) }

  before = copy self
  for i in 0..patch_count { @heat[i] = before.heat_after_tick(Spot.at(i)) }
}

fn Pit.heat_after_tick(self, spot: Spot) -> Heat {
  claim result == next_heat(self, spot.index())

  here = @heat_at(spot)
  var gaps = 0
  for direction in Direction.all {
    if spot.toward(direction) is some(neighbor) { gaps += @heat_at(neighbor) - here }
  }

  warmth = (ember_heat - here) * @embers_at(spot) / (full_heap * warming_ticks)
  leak = (here - night_air) / leaking_ticks
  here + gaps / spreading_ticks + warmth - leak
}

// Drags as many embers as will fit from one patch to another.
pub fn Pit.rake(edit self, from: Spot, to: Spot) {
  claim @embers.sum() == (old @embers).sum()
  claim @heat == old @heat
  claim if from != to { @embers_at(from) == 0 or @embers_at(to) == full_heap }
  claim @embers_at(from) <= (old self).embers_at(from)
  claim every i in 0..patch_count {
    i == from.index() or i == to.index() or @embers[i] == (old @embers)[i]
  }

  moved = min(@embers_at(from), full_heap - @embers_at(to))
  @embers[from.index()] -= moved
  @embers[to.index()] += moved
}

// Turning the ash over lets half of its heat out.
pub fn Pit.turn_over(edit self, spot: Spot) {
  claim @heat_at(spot) - night_air == ((old self).heat_at(spot) - night_air) / 2
  claim every i in 0..patch_count { i == spot.index() or @heat[i] == (old @heat)[i] }

  @heat[spot.index()] = (@heat_at(spot) + night_air) / 2
}
