fn orders_with(seed: Int) -> Text {
  Friend.all.map(friend => "{Orders.new(seed).order_of(friend)}").join(" ")
}

expect orders_with(0) == "fluffy crispy fluffy charred crispy"
expect orders_with(1) == "crispy fluffy charred crispy fluffy"
expect orders_with(Int.max_value()) == orders_with(2)
expect orders_with(Int.min_value()) == orders_with(-3)
