// Juggling. The player walks only while a hand holds the potato, and that heats the palm. A toss
// rests the palm, but each catch stings, so tossing as fast as possible doesn't help.
must only panic explicitly

import ./heat { Heat, degree, night_air }

// The gauge of each palm has this many cells on the screen.
pub const gauge_cells = 20
const full_palm = 1000

// Hot ash clings to every potato, so even a cold one heats a palm by this much in a tick.
const least_scald = 18
const catch_sting = 130
const cooling = 8
const puff = 250

pub const flight_ticks = 8
pub const breath_ticks = 30

// How long a hand hangs on with its gauge full, so that the player sees it and can still toss.
pub const wince_ticks = 8

// A toss is hasty if it comes fewer than this many steps after the lift or the last toss.
const patient_steps = 5
const hasty_tosses_for_advice = 3

// No plate is so near that one palm could last all the way.
pub type Distance = Int where 60 <= it <= 100
type Palm = Int where 0 <= it <= full_palm
pub type Side = left | right
pub type Outcome = on_the_way | delivered | dropped

pub fn Side.other(self) -> Side {
  if self is :left { :right } else { :left }
}

// A walk from the fire to a plate.
pub data Walk {
  distance: Distance,
  steps: Size = 0,
  // The hand that holds the potato, or is about to catch it.
  side: Side = :right,
  ticks_to_land: Size = 0,
  ticks_wincing: Size = 0,
  has_tossed: Bool = false,
  steps_at_last_toss: Size = 0,
  // How many of the latest tosses in a row were hasty.
  hasty_tosses: Size = 0,
}

pub fn Walk.is_held(self) -> Bool { @ticks_to_land == 0 }
fn Walk.is_too_soon_to_toss(self) -> Bool { @steps - @steps_at_last_toss < patient_steps }

// Whether the player keeps tossing so soon that they walk on the spot.
pub fn Walk.needs_advice(self) -> Bool {
  @hasty_tosses >= hasty_tosses_for_advice and @is_too_soon_to_toss()
}

pub type Hands {
  palms: [Palm; 2] = [0; 2],
  pub readonly ticks_to_breath: Size = 0,
  pub readonly walk: Walk? = none,
}
  // A hand winces only while it holds the potato and its gauge is full.
  claim if @walk is some(walk) and walk.ticks_wincing > 0 {
    walk.is_held() and @palms[Int(walk.side)] == full_palm
  }
  // Until the first toss, every step has heated the same palm.
  claim if @walk is some(walk) and not walk.has_tossed {
    walk.is_held()
      and @palms[Int(walk.side)] >= min(walk.steps * least_scald, full_palm)
      and walk.steps * least_scald < full_palm + least_scald
  }
  // Only time makes a step or a wince, or heats a palm.
  claim every method except [carry, lift] {
    if old @walk is some(was) {
      @walk is some(now)
        and (now.distance, now.steps) == (was.distance, was.steps)
        and now.ticks_wincing <= was.ticks_wincing
    } else {
      @walk is none
    }
  }
  claim every method except [carry] {
    every i in 0..2 { @palms[i] <= (old @palms)[i] }
  }
  // Only a toss counts as one.
  claim every method except [toss] {
    if @walk is some(now) and now.has_tossed { old @walk is some(was) and was.has_tossed }
  }

pub fn Hands.new() -> Hands { Hands {} }

// How many cells of this hand's gauge are lit.
pub fn Hands.gauge(self, side: Side) -> Int {
  claim 0 <= result <= gauge_cells

  // It shows this palm's heat, rounded down, so it's full only if the palm can take no more.
  claim result * full_palm <= @palms[Int(side)] * gauge_cells < (result + 1) * full_palm

  @palms[Int(side)] * gauge_cells / full_palm
}

// Whether the potato is in a hand whose gauge is full, so that only a toss can save it.
pub fn Hands.must_toss(self) -> Bool {
  @walk is some(walk) and walk.is_held() and @gauge(walk.side) == gauge_cells
}

// Whether the next tick would drop the potato.
pub fn Hands.is_about_to_drop(self) -> Bool {
  @walk is some(walk) and walk.ticks_wincing >= wince_ticks
}

// Picks up a potato in the cooler hand.
pub fn Hands.lift(edit self, distance: Distance) {
  claim @walk is some(walk) and walk.steps == 0 and walk.ticks_wincing == 0 and not walk.has_tossed
  claim @walk is some(walk) and walk.distance == distance and @palms == old @palms

  @walk = Walk { distance, side: if @gauge(:left) < @gauge(:right) { :left } else { :right } }
}

// Does nothing unless a hand holds the potato.
pub fn Hands.toss(edit self) {
  // A toss always ends a wince, however late it comes, but it cools nothing by itself.
  claim if old @walk is some(was) and was.is_held() {
    @walk is some(now) and now.side != was.side and not now.is_held() and now.ticks_wincing == 0
  } else {
    @walk == old @walk
  }

  claim @palms == old @palms

  edit walk = @walk else return
  if not walk.is_held() { return }
  if walk.is_too_soon_to_toss() { walk.hasty_tosses += 1 } else { walk.hasty_tosses = 0 }
  walk = Walk {
    ..walk,
    side: walk.side.other(),
    ticks_to_land: flight_ticks,
    ticks_wincing: 0,
    has_tossed: true,
    steps_at_last_toss: walk.steps,
  }
}

// Blows on the free palm, if the player has any breath.
pub fn Hands.blow(edit self) {
  claim @walk == old @walk
  claim if @walk is some(walk) { @palms[Int(walk.side)] == (old @palms)[Int(walk.side)] }
  claim if @walk is some(walk) and old @ticks_to_breath == 0 {
    free = 1 - Int(walk.side)
    (@palms[free] < (old @palms)[free] or @palms[free] == 0) and @ticks_to_breath > 0
  } else {
    self == old self
  }

  walk = @walk else return
  if @ticks_to_breath > 0 { return }
  edit palm = @palms[Int(walk.side.other())]
  palm = max(palm - puff, 0)
  @ticks_to_breath = breath_ticks
}

// Whether each palm in `after` is as it should be a tick after `before`. One that holds a potato
// heats by that potato's skin, and one that catches it is stung. An empty one cools, but more
// slowly than the coldest potato heats it.
pub spec fn are_palms_fair(before: Hands, after: Hands, skin: Heat) -> Bool {
  every side: Side {
    was = before.palms[Int(side)]
    now = after.palms[Int(side)]
    if before.walk is some(walk) and walk.side == side and walk.ticks_to_land <= 1 {
      gain = if walk.ticks_to_land == 1 { catch_sting } else { least_scald + skin / (10 * degree) }
      now == min(was + gain, full_palm)
    } else {
      (now < was or now == 0) and was - now < least_scald
    }
  }
}

// Lets a tick pass with nothing to carry.
pub fn Hands.rest(edit self) {
  require @walk is none
  claim are_palms_fair(old self, self, night_air)

  for edit palm in @palms { palm = cooled(palm) }
  @ticks_to_breath = max(@ticks_to_breath - 1, 0)
}

// Lets a tick of the walk pass, with a potato whose skin is this hot.
pub fn Hands.carry(edit self, skin: Heat) -> Outcome {
  require @walk is not none
  claim (@walk is not none) == (result is :on_the_way)
  claim are_palms_fair(old self, self, skin)

  // The potato is dropped just when its hand has winced for the whole time, with its gauge full.
  claim if old @walk is some(was) {
    (result is :dropped) == (was.ticks_wincing >= wince_ticks)
      and if result is :dropped { was.is_held() and (old self).gauge(was.side) == gauge_cells }
  }

  // Every tick brings a tossed potato nearer to its hand, and one in a full hand nearer to a drop.
  claim if old @walk is some(was) and @walk is some(now) {
    winces = was.is_held() and (old self).gauge(was.side) == gauge_cells
    now.ticks_to_land == max(was.ticks_to_land - 1, 0)
      and now.ticks_wincing == if winces { was.ticks_wincing + 1 } else { 0 }
  }

  // The player takes one step in a tick, just if a hand holds the potato and its gauge isn't full.
  claim if old @walk is some(was) {
    takes_step = was.is_held() and (old self).gauge(was.side) < gauge_cells
    steps = was.steps + if takes_step { 1 } else { 0 }
    if @walk is some(now) {
      (now.steps, now.distance, now.side) == (steps, was.distance, was.side)
        and now.has_tossed == was.has_tossed
        and steps < was.distance
    } else {
      result is :dropped or steps >= was.distance
    }
  }

  // It reaches the plate only at the end of the walk, and only if it has been tossed.
  claim if old @walk is some(was) and result is :delivered {
    was.has_tossed and was.steps + 1 >= was.distance
  }

  var walk = @walk else panic("there's a walk")
  is_dropped = walk.ticks_wincing >= wince_ticks
  edit palm = @palms[Int(walk.side)]
  if not walk.is_held() {
    walk.ticks_to_land -= 1
    palm = if walk.is_held() { heated(palm, catch_sting) } else { cooled(palm) }
  } else if palm == full_palm {
    walk.ticks_wincing += 1
  } else {
    palm = heated(palm, least_scald + skin / (10 * degree))
    walk.steps += 1
  }

  edit free_palm = @palms[Int(walk.side.other())]
  free_palm = cooled(free_palm)
  @ticks_to_breath = max(@ticks_to_breath - 1, 0)

  outcome: Outcome = if is_dropped {
    :dropped
  } else if walk.steps >= walk.distance {
    :delivered
  } else {
    :on_the_way
  }

  @walk = if outcome is :on_the_way { walk } else { none }
  outcome
}

fn heated(palm: Palm, amount: Size) -> Palm { min(palm + amount, full_palm) }
fn cooled(palm: Palm) -> Palm { max(palm - cooling, 0) }
