// The final count.
must only panic explicitly

import ./friends { Friend, friend_count }
import ./orders { Order, Orders }
import ./potato { Potato, layer_count }
import ./supper { Place, Supper }

// What a picky friend gives besides a point for each layer that's as ordered.
const exact_bonus = 3
const hot_bonus = 2
pub const best_points = layer_count + exact_bonus + hot_bonus

// The owners of the potatoes that ended in each place.
pub data Tally { on_plates: List<Friend>, in_dirt: List<Friend>, in_ashes: List<Friend> }

pub fn Tally.of(game: Supper) -> Tally {
  require game.is_over
  claim never panics

  // Every potato is counted exactly once, and where it really is.
  claim every friend: Friend { result.everyone().count(each => each == friend) == 1 }
  claim result.everyone().size == friend_count
  claim every friend in result.on_plates { game.place_of(friend) is :on_plate }
  claim every friend in result.in_dirt { game.place_of(friend) is :in_dirt }
  claim every friend in result.in_ashes { game.place_of(friend) is :buried(_) }

  // Every fluffy layer on a plate scores a point, and nothing else does.
  claim result.score(game) == Friend.all.sum(friend => points_for(game, friend))

  var tally = Tally { on_plates: [], in_dirt: [], in_ashes: [] }
  for at, friend in Friend.all {
    invariant every other: Friend {
      tally.everyone().count(each => each == other) == if Int(other) < at { 1 } else { 0 }
    }

    invariant tally.everyone().size == at
    invariant tally.on_plates.sum(other => fluffy_layers(game, other))
      == Friend.all[..at].sum(other => points_for(game, other))

    match game.place_of(friend) {
      :on_plate => tally.on_plates.push(friend)
      :in_dirt => tally.in_dirt.push(friend)
      :buried(_) => tally.in_ashes.push(friend)
      :in_hand => panic("supper never ends in the middle of a walk")
    }
  }

  tally
}

pub fn Tally.everyone(self) -> List<Friend> { @on_plates + @in_dirt + @in_ashes }

// A point for each fluffy layer that reached a plate.
pub fn Tally.score(self, game: Supper) -> Int {
  claim result == @on_plates.sum(friend => fluffy_layers(game, friend))

  @on_plates.sum(friend => game.potato_of(friend).count(:fluffy))
}

spec fn fluffy_layers(game: Supper, friend: Friend) -> Int {
  game.potatoes[Int(friend)].layers.count(layer => layer.doneness() is :fluffy)
}

spec fn points_for(game: Supper, friend: Friend) -> Int {
  if game.places[Int(friend)] is :on_plate { fluffy_layers(game, friend) } else { 0 }
}

pub fn picky_score(game: Supper, orders: Orders) -> Int {
  require game.is_over
  claim 0 <= result <= 50
  claim result == Friend.all.sum(
    friend => earned(
      orders.order_of(friend),
      game.potatoes[Int(friend)],
      game.places[Int(friend)],
      game.has_hot_plate(friend),
    )
  )

  Friend.all.sum(friend => picky_points(game, orders, friend))
}

pub fn picky_points(game: Supper, orders: Orders, friend: Friend) -> Int {
  require game.is_over
  claim never panics
  claim result == earned(
    orders.order_of(friend),
    game.potatoes[Int(friend)],
    game.places[Int(friend)],
    game.has_hot_plate(friend),
  )

  // Nobody gives full points for a potato that's cold, or raw anywhere.
  claim 0 <= result <= 10
  claim if result == 10 {
    game.has_hot_plate(friend) and game.potato_of(friend).count(:raw) == 0
  }

  if game.place_of(friend) is not :on_plate { return 0 }
  var points = orders.order_of(friend).layers_as_ordered(game.potato_of(friend))
  if points == layer_count { points += exact_bonus }
  if game.has_hot_plate(friend) { points += hot_bonus }
  points
}

// A friend's points come from these four things alone.
spec fn earned(order: Order, cut: Potato, place: Place, was_hot: Bool) -> Int {
  as_ordered = [
    cut.layers[0].doneness() == if order is :fluffy { :fluffy } else { :burnt },
    cut.layers[1].doneness() == if order is :charred { :burnt } else { :fluffy },
    cut.layers[2].doneness() is :fluffy,
    cut.layers[3].doneness() is :fluffy,
    cut.layers[4].doneness() is :fluffy,
  ].count(is_right => is_right)

  if place is not :on_plate { return 0 }
  as_ordered + (if as_ordered == 5 { 3 } else { 0 }) + (if was_hot { 2 } else { 0 })
}
