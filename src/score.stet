// The points that each friend gives, and their total, at either kind of supper.
must only panic explicitly

import ./friends { Friend, friend_count }
import ./orders { Kind, Order }
import ./potato { Potato, layer_count }
import ./supper { Place, Supper }

// What a picky friend gives besides a point for each layer that's as ordered.
const exact_bonus = 3
const hot_bonus = 2
pub const best_picky_points = layer_count + exact_bonus + hot_bonus

// The most that one friend can give.
table best_points(kind: Kind) -> Int {
  :ordinary => layer_count
  :picky(_) => best_picky_points
}

pub data Score { points: Int, best: Int }

pub fn Score.of(game: Supper, kind: Kind) -> Score {
  require game.is_over
  claim never panics
  claim result.points == Friend.all.sum(friend => points_due(game, kind, friend))
  claim result.best == if kind is :ordinary { 25 } else { 50 }
  claim 0 <= result.points <= result.best

  Score {
    points: Friend.all.sum(friend => points_from(game, kind, friend)),
    best: friend_count * best_points(kind),
  }
}

pub fn points_from(game: Supper, kind: Kind, friend: Friend) -> Int {
  require game.is_over
  claim never panics
  claim result == points_due(game, kind, friend)
  claim 0 <= result <= if kind is :ordinary { 5 } else { 10 }

  // No picky friend gives full points for a potato that's cold, or raw anywhere.
  claim if result == 10 {
    game.has_hot_plate(friend) and game.potato_of(friend).count(:raw) == 0
  }

  if game.place_of(friend) is not :on_plate { return 0 }
  cut = game.potato_of(friend)
  match kind {
    :ordinary => cut.count(:fluffy)
    :picky(orders) => picky_points(orders.order_of(friend), cut, game.has_hot_plate(friend))
  }
}

fn picky_points(order: Order, cut: Potato, was_hot: Bool) -> Int {
  var points = order.layers_as_ordered(cut)
  if points == layer_count { points += exact_bonus }
  if was_hot { points += hot_bonus }
  points
}

// The rest is for the claims. It gives the rules again with numbers of its own, so that a slip in
// the code above can't change both.

spec fn points_due(game: Supper, kind: Kind, friend: Friend) -> Int {
  match kind {
    :ordinary => points_for(game, friend)
    :picky(orders) => earned(
      orders.order_of(friend),
      game.potatoes[Int(friend)],
      game.places[Int(friend)],
      game.has_hot_plate(friend),
    )
  }
}

// At an ordinary supper, every fluffy layer on a plate scores a point, and nothing else does.
spec fn points_for(game: Supper, friend: Friend) -> Int {
  if game.places[Int(friend)] is :on_plate { fluffy_layers(game, friend) } else { 0 }
}

spec fn fluffy_layers(game: Supper, friend: Friend) -> Int {
  game.potatoes[Int(friend)].layers.count(layer => layer.doneness() is :fluffy)
}

// A picky friend's points come from these four things alone.
spec fn earned(order: Order, cut: Potato, place: Place, was_hot: Bool) -> Int {
  as_ordered = [
    cut.layers[0].doneness() == if order is :fluffy { :fluffy } else { :burnt },
    cut.layers[1].doneness() == if order is :charred { :burnt } else { :fluffy },
    cut.layers[2].doneness() is :fluffy,
    cut.layers[3].doneness() is :fluffy,
    cut.layers[4].doneness() is :fluffy,
  ].count(is_right => is_right)

  if place is not :on_plate { return 0 }
  as_ordered + (if as_ordered == 5 { 3 } else { 0 }) + (if was_hot { 2 } else { 0 })
}
