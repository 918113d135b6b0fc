import ./heat { degree }
import ./pit { Spot }

expect verdict(0).contains("sandwiches") and verdict(25).contains("Perfect")
expect not verdict(24).contains("Perfect")

test verdict {
  1  => "Everyone says they weren't that hungry anyway."
  9  => "Everyone says they weren't that hungry anyway."
  10 => "Nothing that a lot of butter won't hide."
  16 => "Nothing that a lot of butter won't hide."
  17 => "A fine supper. Someone gets out a guitar."
  21 => "A fine supper. Someone gets out a guitar."
  22 => "They'll talk about these potatoes for years."
  24 => "They'll talk about these potatoes for years."
}

test "a served potato with a raw layer or two is crunchy, unless it has a burnt one too" {
  (ash, seconds, raw, burnt, said) = each(
    (180, 65, 1, 0, "Crunchy..."),
    (180, 55, 2, 0, "Crunchy..."),
    (400, 30, 2, 1, "Both? How?"),
  )

  var cut = Potato.new(:huge)
  for _ in 0..seconds * 20 { cut.bake(ash * degree) }
  expect (cut.count(:raw), cut.count(:burnt)) == (raw, burnt)
    and comment(:on_plate, cut, none, 0) == said
}

test "a potato is heavenly just if it's on a plate and fluffy right through" (cut: Potato) {
  place = each(Place.on_plate, :in_dirt, :buried(Spot { column: 0, row: 0 }))
  said = comment(place, cut, none, 0)
  expect (said == "Heavenly!") == (place is :on_plate and cut.count(:fluffy) == 5)
}

test "a potato that's both raw and too burnt is crunchy" {
  var cut = Potato.new(:huge)
  for _ in 0..600 { cut.bake(400 * degree) }
  expect Order.fluffy.finds_too_burnt(cut) and picky_comment(cut, :fluffy, 2) == "Crunchy..."
}
