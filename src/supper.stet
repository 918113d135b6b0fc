// One evening at the fire: where every potato is, and all that the player can do. There are no
// ports here, so the same seed and the same actions always give the same supper.
must only panic explicitly

import random
import ./friends { Friend, friend_count }
import ./hands { Hands, Side, Walk, are_palms_fair, gauge_cells }
import ./heat { Heat, degree, night_air }
import ./pit { Direction, Pit, Spot, all_spots, has_burned_on, patch_count }
import ./potato {
  Build, Potato, heart, is_baked_fairly, is_no_less_cooked, rested, skin, will_cut_alike,
}

pub const ticks_per_second = 20
pub const tick_length = 1s / ticks_per_second

// In each tick the stick closes one part in this many of the gap to what it's stuck in.
const stick_slowness = 4

// A probe in a potato counts only while the stick is this close to the heart's heat.
const settled_within = 2 * degree

// A served potato is hot while its heart has at least this heat.
const hot_from = 80 * degree

pub type Place = buried(Spot) | in_hand | on_plate | in_dirt
pub type Pose = raised | raking | probing
pub data Stick { spot: Spot, pose: Pose = :raised, heat: Heat = night_air }
pub type Action = move(Direction) | switch_rake | probe | dig | toss | blow | call_supper

// The last thing that happened that's worth a remark.
pub type News = quiet | empty_hole | served(Friend) | fumbled(Friend)

pub type Supper {
  pub readonly pit: Pit,
  pub readonly hands: Hands = Hands.new(),
  pub readonly stick: Stick = Stick { spot: Spot { column: 4, row: 2 } },
  // These two have an item for each friend.
  pub readonly potatoes: [Potato; friend_count],
  pub readonly places: [Place; friend_count],
  // These two have an item for each patch. A probe that never counted leaves no reading.
  probed: [Bool; patch_count] = [false; patch_count],
  readings: [Heat?; patch_count] = [none; patch_count],
  pub readonly news: News = :quiet,
  pub readonly ticks: Int = 0,
  pub readonly is_over: Bool = false,
  // The heat of each potato's heart at the moment when supper ended, before any resting.
  hearts_at_end: [Heat; friend_count] = [night_air; friend_count],
}
  // The hands have one potato during a walk, and otherwise none.
  claim @places.count(place => place is :in_hand) == if @hands.walk is none { 0 } else { 1 }
  // The walk is as long as the way to the owner's plate.
  claim every friend: Friend {
    if @places[Int(friend)] is :in_hand {
      @hands.walk is some(walk) and walk.distance == friend.distance
    }
  }
  // No two potatoes share a patch, so none can hide under another.
  claim every j in 0..friend_count {
    every i in 0..j { @places[i] is not :buried(_) or @places[i] != @places[j] }
  }
  // A potato goes from its patch to the hands, and from there to a plate or the dirt for good.
  claim every method {
    every i in 0..friend_count {
      @places[i] == (old @places)[i] or match (old @places)[i] {
        :buried(spot) => @places[i] is :in_hand and spot == old @stick.spot
        :in_hand => @places[i] is :on_plate | :in_dirt
        :on_plate | :in_dirt => false
      }
    }
  }
  // Only digging unearths one.
  claim every method except [act, dig] {
    every i in 0..friend_count {
      (old @places)[i] is not :buried(_) or @places[i] == (old @places)[i]
    }
  }
  // Supper never ends in the middle of a walk.
  claim if @is_over { @hands.walk is none }
  // However it ends, no potato on a plate or in the dirt is cut while it's still cooking.
  claim every i in 0..friend_count {
    if @is_over and @places[i] is :on_plate | :in_dirt { not @potatoes[i].is_cooking() }
  }
  // Once it's lifted, neither time nor the player changes how a potato will cut open.
  claim every method {
    every i in 0..friend_count {
      (old @places)[i] is :buried(_) or will_cut_alike((old @potatoes)[i], @potatoes[i])
    }
  }
  // A potato lands in the dirt only from a hand whose gauge has been full for eight ticks already.
  claim every method {
    every i in 0..friend_count {
      if @places[i] is :in_dirt and (old @places)[i] is not :in_dirt {
        old @hands.walk is some(walk)
          and walk.is_held()
          and (old @hands).gauge(walk.side) == gauge_cells
          and walk.ticks_wincing >= 8
      }
    }
  }
  // Those are counted one to a tick, and from nothing at the start of each walk.
  claim every method {
    if @hands.walk is some(now) {
      now.ticks_wincing <= if old @hands.walk is some(was) { was.ticks_wincing + 1 } else { 0 }
    }
  }
  // A potato reaches a plate only from the hands, after a toss.
  claim every method {
    every i in 0..friend_count {
      if @places[i] is :on_plate and (old @places)[i] is not :on_plate {
        (old @places)[i] is :in_hand and old @hands.walk is some(walk) and walk.has_tossed
      }
    }
  }
  // The fire only ever dies down, and only time burns it.
  claim every method { @pit.embers.sum() <= (old @pit).embers.sum() }
  claim every method except [tick] { @pit.embers.sum() == (old @pit).embers.sum() }
  // Only time heats a patch, and only time or the rest at the end of supper cooks a potato.
  claim every method except [tick] {
    every i in 0..patch_count { @pit.heat[i] <= (old @pit).heat[i] }
  }
  claim every method except [tick, bake_potatoes] {
    every i in 0..friend_count {
      rests = @is_over and not old @is_over and @places[i] is :on_plate | :in_dirt
      @potatoes[i] == if rests { rested((old @potatoes)[i]) } else { (old @potatoes)[i] }
    }
  }
  // A patch is uncovered from the moment that a probe goes in, for good, and by nothing else.
  claim if @stick.pose is :probing { @probed[@stick.spot.index()] }
  claim every method {
    every i in 0..patch_count {
      @probed[i] == ((old @probed)[i] or (@stick.pose is :probing and i == @stick.spot.index()))
    }
  }
  // A reading changes only where the stick is probing.
  claim every method {
    every i in 0..patch_count {
      @readings[i] == (old @readings)[i] or (@stick.pose is :probing and i == @stick.spot.index())
    }
  }
  // A buried potato's reading is only ever taken from a stick that's within 2° of its heart.
  claim every method {
    every i in 0..friend_count {
      if @places[i] is :buried(spot) and @readings[spot.index()] != (old @readings)[spot.index()] {
        @readings[spot.index()] == @stick.heat
          and (@stick.heat - @potatoes[i].layers[potato.layer_count - 1].heat).abs() <= 2000
      }
    }
  }
  // Cooking never reverses, whatever the player does.
  claim every method {
    every i in 0..friend_count { is_no_less_cooked((old @potatoes)[i], @potatoes[i]) }
  }

pub fn Supper.new(seed: Int) -> Supper {
  claim not result.is_over and every place in result.places { place is :buried(_) }
  claim every reading in result.readings { reading is none }
  claim not result.probed.has(true)

  var rng = random.new(seed)
  spots = rng.sample(all_spots, friend_count)

  // No spot is listed twice.
  prove every k in 0..patch_count { all_spots[k].index() == k }

  // And a sample never takes an item twice.
  prove every j in 0..friend_count {
    every i in 0..j { spots[i] != spots[j] }
  }

  var potatoes = [Potato.new(:plump); friend_count], places = [Place.in_hand; friend_count]
  for i in 0..friend_count {
    potatoes[i] = Potato.new(Build.all[rng.below(Build.all.size)])
    places[i] = :buried(spots[i])
  }

  Supper { pit: Pit.new(edit rng), potatoes, places }
}

pub fn Supper.potato_of(self, friend: Friend) -> Potato { @potatoes[Int(friend)] }
pub fn Supper.place_of(self, friend: Friend) -> Place { @places[Int(friend)] }
pub fn Supper.is_probed(self, spot: Spot) -> Bool { @probed[spot.index()] }

// Whether this friend has a hot plate or, once supper is over, had one when it ended.
pub fn Supper.has_hot_plate(self, friend: Friend) -> Bool {
  claim if result { @place_of(friend) is :on_plate }
  claim if not @is_over {
    result == is_served_hot(@place_of(friend), @potato_of(friend))
  }

  heat = if @is_over { @hearts_at_end[Int(friend)] } else { @potato_of(friend).layers[heart].heat }
  @place_of(friend) is :on_plate and heat >= hot_from
}

spec fn is_served_hot(place: Place, served: Potato) -> Bool {
  place is :on_plate and served.layers[4].heat >= 80_000
}

// The last reading that counted at this spot.
pub fn Supper.reading_at(self, spot: Spot) -> Heat? { @readings[spot.index()] }

// Returns the friend whose potato is in this place.
pub fn Supper.owner_at(self, place: Place) -> Friend? {
  claim if result is some(friend) { @place_of(friend) == place } else { not @places.has(place) }

  Friend.all[try @places.find(place)]
}

pub fn Supper.buried_count(self) -> Int { @places.count(place => place is :buried(_)) }

pub fn Supper.lumps_around(self, spot: Spot) -> Int {
  @places.count(place => place is :buried(other) and spot.touches(other))
}

// The heat of whatever touches a potato in this place.
pub fn Supper.heat_around(self, place: Place) -> Heat {
  claim result == if place is :buried(spot) { @pit.heat[spot.index()] } else { night_air }

  if place is :buried(spot) { @pit.heat_at(spot) } else { night_air }
}

// What a probe reads right now. It reads nothing in a potato while the stick is still settling.
pub fn Supper.live_reading(self) -> Heat? {
  claim if @probe_counts() { result == @stick.heat } else { result is none }

  if @stick.pose is not :probing { return none }
  friend = @owner_at(:buried(@stick.spot)) else return @stick.heat
  gap = @stick.heat - @potato_of(friend).layers[heart].heat
  if gap.abs() <= settled_within { @stick.heat } else { none }
}

spec fn Supper.probe_counts(self) -> Bool {
  @stick.pose is :probing
    and (not @places.has(:buried(@stick.spot)) or (@stick.heat - @heat_at_tip()).abs() <= 2000)
}

// The stick is put down while a potato is being carried.
pub fn Supper.act(edit self, action: Action) {
  spec digs = action is :dig and not old @is_over and old @hands.walk is none
  claim if old @is_over { self == old self }

  // Embers move only under a lowered rake, from the patch that it leaves to the one that it enters.
  claim every i in 0..patch_count {
    (was, now) = ((old @pit).embers[i], @pit.embers[i])
    now == was
      or (old @stick.pose is :raking
        and action is :move(_)
        and i == if now < was { (old @stick.spot).index() } else { @stick.spot.index() })
  }

  // Digging lets out half the heat of the patch under the stick, and nothing else lets out any.
  claim every i in 0..patch_count {
    was = (old @pit).heat[i] - night_air
    @pit.heat[i] - night_air == if digs and i == @stick.spot.index() { was / 2 } else { was }
  }

  // No action heats a palm, takes a step or brings a drop nearer, and only tossing is a toss.
  claim every side: Side { @hands.gauge(side) <= (old @hands).gauge(side) }
  claim if @hands.walk is some(now) {
    was = old @hands.walk else Walk { distance: now.distance }
    now.steps == was.steps
      and now.ticks_wincing <= was.ticks_wincing
      and now.has_tossed == (was.has_tossed or (action is :toss and old @hands.walk is not none))
  }

  // The player can always toss a potato that's held, however late, and that ends its wince.
  claim if action is :toss and old @hands.walk is some(was) and was.is_held() {
    @hands.walk is some(now)
      and now.side != was.side
      and not now.is_held()
      and now.ticks_wincing == 0
  }

  // A probe with free hands always goes in, right where the stick is, and is recorded if it counts.
  claim if action is :probe and not old @is_over and old @hands.walk is none {
    @stick.pose is :probing
      and @stick.spot == old @stick.spot
      and (not @probe_counts() or @reading_at(@stick.spot) == @stick.heat)
  }

  // The player can call supper whenever the hands are empty, and no other action ends it.
  claim @is_over == (old @is_over or (action is :call_supper and old @hands.walk is none))

  // Digging with free hands always lifts the potato under the stick, and no other action moves one.
  claim every i in 0..friend_count {
    is_dug = digs and (old @places)[i] == :buried(old @stick.spot)
    @places[i] == if is_dug { Place.in_hand } else { (old @places)[i] }
  }

  // No action makes a plate hot or cold, not even calling supper, whose resting cools the potatoes.
  claim every friend: Friend { @has_hot_plate(friend) == (old self).has_hot_plate(friend) }

  if @is_over { return }
  match action {
    :toss => @hands.toss()
    :blow => @hands.blow()
    _ if @hands.walk is not none => {}
    :move(direction) => @move_stick(direction)
    :switch_rake => @hold_stick(if @stick.pose is :raking { :raised } else { :raking })
    :probe => @hold_stick(:probing)
    :dig => @dig()
    :call_supper => @end()
  }
}

fn Supper.end(edit self) {
  require @hands.walk is none and not @is_over
  claim @is_over
  claim every i in 0..friend_count { @hearts_at_end[i] == (old @potatoes)[i].layers[heart].heat }

  for i in 0..friend_count {
    @hearts_at_end[i] = @potatoes[i].layers[heart].heat
    if @places[i] is :on_plate | :in_dirt { @potatoes[i].rest() }
  }

  @is_over = true
}

fn Supper.hold_stick(edit self, pose: Pose) {
  @stick.pose = pose
  @news = :quiet

  // The stick may move on before the next tick.
  if pose is :probing {
    @probed[@stick.spot.index()] = true
    @record_reading()
  }
}

fn Supper.record_reading(edit self) {
  if @live_reading() is some(heat) { @readings[@stick.spot.index()] = heat }
}

fn Supper.move_stick(edit self, direction: Direction) {
  to = @stick.spot.toward(direction) else return
  if @stick.pose is :raking { @pit.rake(@stick.spot, to) } else { @hold_stick(:raised) }
  @stick.spot = to
}

fn Supper.dig(edit self) {
  require @hands.walk is none and not @is_over

  @hold_stick(:raised)
  @pit.turn_over(@stick.spot)
  if @owner_at(:buried(@stick.spot)) is some(friend) {
    @places[Int(friend)] = :in_hand
    @hands.lift(friend.distance)
  } else {
    @news = :empty_hole
  }
}

spec fn Supper.heat_at_tip(self) -> Int {
  match @places.find(:buried(@stick.spot)) {
    some(i) => @potatoes[i].layers[potato.layer_count - 1].heat
    none => @pit.heat[@stick.spot.index()]
  }
}

// Whether a reading went at least a fifth of the way to `goal`, and not past it. Rounding may leave
// it a few thousandths of a degree short.
spec fn closes_in(was: Int, now: Int, goal: Int) -> Bool {
  min(was, goal) <= now <= max(was, goal) and 5 * (goal - now).abs() <= 4 * (goal - was).abs() + 5
}

pub fn Supper.tick(edit self) {
  // Every potato is baked by the ash that it lies in, or else cooled by the night. If this tick
  // ends supper, the lifted ones then rest.
  claim old @is_over or every i in 0..friend_count {
    if @is_over and @places[i] is :on_plate | :in_dirt {
      @potatoes[i] == rested((old @potatoes)[i].cooled())
    } else {
      is_baked_fairly((old @potatoes)[i], @potatoes[i], (old self).heat_around((old @places)[i]))
    }
  }

  // A plate is hot by its heat after this one tick, even if supper ends here and the potato rests.
  claim old @is_over or every friend: Friend {
    @has_hot_plate(friend)
      == is_served_hot(@place_of(friend), (old self).potato_of(friend).cooled())
  }

  // A palm is heated by the skin of the potato that it holds, and otherwise cools.
  claim every i in 0..friend_count {
    if (old @places)[i] is :in_hand {
      are_palms_fair(old @hands, @hands, (old @potatoes)[i].cooled().layers[0].heat)
    }
  }

  claim if not old @is_over and old @hands.walk is none {
    are_palms_fair(old @hands, @hands, night_air)
  }

  // A potato reaches its plate only with the last step of the whole way there.
  claim every friend: Friend {
    if (old self).place_of(friend) is :in_hand and @place_of(friend) is :on_plate {
      old @hands.walk is some(walk) and walk.steps + 1 >= friend.distance
    }
  }

  // Time never plays for the player: it doesn't toss the potato, or move, lift or lower the stick.
  claim if @hands.walk is some(now) {
    old @hands.walk is some(was) and (now.side, now.has_tossed) == (was.side, was.has_tossed)
  }

  claim (@stick.spot, @stick.pose) == (old @stick.spot, old @stick.pose)

  // A probe closes in on the heart of the potato that it's in, or else on the ash.
  claim if not old @is_over and @stick.pose is :probing {
    closes_in(old @stick.heat, @stick.heat, @heat_at_tip())
  }

  // It's recorded whenever it counts.
  claim if not old @is_over and @probe_counts() { @reading_at(@stick.spot) == @stick.heat }

  // The fire burns on in every tick, even during a walk, until supper ends. Then all stands still.
  claim if old @is_over { self == old self } else { has_burned_on(old @pit, @pit) }

  // Supper ends just when the hands are empty, and the embers or the buried potatoes are all gone.
  claim old @is_over
    or @is_over
      == (@hands.walk is none
        and (@pit.embers.all(heap => heap == 0) or @places.all(place => place is not :buried(_))))

  if @is_over { return }
  @bake_potatoes()
  @pit.tick()
  @warm_stick()
  if @owner_at(:in_hand) is some(friend) { @carry_to(friend) } else { @hands.rest() }
  @ticks += 1
  if @hands.walk is none and (@pit.is_dead() or @buried_count() == 0) { @end() }
}

fn Supper.bake_potatoes(edit self) {
  require not @is_over
  claim every i in 0..friend_count {
    is_baked_fairly((old @potatoes)[i], @potatoes[i], @heat_around(@places[i]))
      and (@places[i] is :buried(_) or @potatoes[i] == (old @potatoes)[i].cooled())
  }

  for i in 0..friend_count {
    proof potato.waiting_changes_no_cut(@potatoes[i])
    @potatoes[i].bake(@heat_around(@places[i]))
  }
}

// A stick that's pushed into a potato reaches its heart.
fn Supper.warm_stick(edit self) {
  claim if @stick.pose is :probing { closes_in(old @stick.heat, @stick.heat, @heat_at_tip()) }
  claim if @probe_counts() { @reading_at(@stick.spot) == @stick.heat }

  spot = @stick.spot
  felt = match @owner_at(:buried(spot)) {
    _ if @stick.pose is not :probing => night_air
    some(friend) => @potato_of(friend).layers[heart].heat
    none => @pit.heat_at(spot)
  }

  @stick.heat += (felt - @stick.heat) / stick_slowness
  @record_reading()
}

fn Supper.carry_to(edit self, friend: Friend) {
  require @place_of(friend) is :in_hand
  claim every i in 0..friend_count {
    if (old @places)[i] is :in_hand {
      are_palms_fair(old @hands, @hands, @potatoes[i].layers[0].heat)
    }
  }

  claim if @hands.walk is some(now) {
    old @hands.walk is some(was) and (now.side, now.has_tossed) == (was.side, was.has_tossed)
  }

  match @hands.carry(@potato_of(friend).layers[skin].heat) {
    :on_the_way => {}
    :delivered => (@places[Int(friend)], @news) = (:on_plate, :served(friend))
    :dropped => (@places[Int(friend)], @news) = (:in_dirt, :fumbled(friend))
  }
}
