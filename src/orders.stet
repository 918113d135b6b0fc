// The two kinds of supper, and how picky friends want their potatoes cooked.
must only panic explicitly

import ./friends { Friend, friend_count }
import ./potato { Doneness, Potato, layer_count }

pub type Kind = ordinary | picky(Orders)

// This many layers should be burnt, from the skin inward, and the rest should be fluffy.
pub table Order | burnt_layers: Int {
  fluffy        | 0
  crispy        | 1
  charred       | 2
}

fn Order.wants(self, depth: Int) -> Doneness {
  if depth < @burnt_layers { :burnt } else { :fluffy }
}

pub fn Order.layers_as_ordered(self, cut: Potato) -> Int {
  claim 0 <= result <= layer_count

  var count = 0
  for depth, layer in cut.layers {
    if layer.doneness() == @wants(depth) { count += 1 }
  }

  count
}

// Whether a layer that should be fluffy is burnt.
pub fn Order.finds_too_burnt(self, cut: Potato) -> Bool {
  cut.layers[@burnt_layers..].any(layer => layer.doneness() is :burnt)
}

// What Ada to Esme order with seed 0.
const first_orders: [Order; friend_count] = [:fluffy, :crispy, :fluffy, :charred, :crispy]

// How many places the first orders have been passed along.
type Shift = Int where 0 <= it < friend_count
pub type Orders { shift: Shift }

pub fn Orders.new(seed: Int) -> Orders { Orders { shift: seed.floor_mod(friend_count) } }

pub fn Orders.order_of(self, friend: Friend) -> Order {
  first_orders[(Int(friend) + @shift) % friend_count]
}

// Nobody orders anything at an ordinary supper.
pub fn Kind.order_of(self, friend: Friend) -> Order? {
  if self is :picky(orders) { orders.order_of(friend) } else { none }
}

pub proof fn orders_pass_along(seed: Int, next: Int) {
  require next == seed + 1
  claim Orders.new(next).order_of(:ada) == Orders.new(seed).order_of(:bo)
  claim Orders.new(next).order_of(:bo) == Orders.new(seed).order_of(:cleo)
  claim Orders.new(next).order_of(:cleo) == Orders.new(seed).order_of(:dev)
  claim Orders.new(next).order_of(:dev) == Orders.new(seed).order_of(:esme)
  claim Orders.new(next).order_of(:esme) == Orders.new(seed).order_of(:ada)
}

pub proof fn orders_repeat(seed: Int, later: Int) {
  require later == seed + 5
  claim Orders.new(later) == Orders.new(seed)
}
