// There are 20 ticks in a second.
fn baked(build: Build, degrees: Int, seconds: Int) -> Potato {
  var potato = Potato.new(build)
  for _ in 0..seconds * 20 { potato.bake(degrees * degree) }
  potato
}

fn cut_open(potato: Potato) -> Text { potato.layers.map(layer => "{layer.doneness()}").join(" ") }

test "lukewarm ashes never cook a potato" {
  expect baked(each(Build.all), 70, 600).layers.all(layer => layer.cooking == 0)
}

test "a potato cooks from the outside in" {
  expect cut_open(baked(:plump, 180, 30)) == "fluffy fluffy raw raw raw"
}

test "steady heat makes it fluffy right through" {
  expect baked(each(Build.all), 180, 90).count(:fluffy) == 5
}

test "fierce heat burns the skin while the heart is still raw" {
  expect cut_open(baked(:huge, 400, 30)) == "burnt fluffy fluffy raw raw"
}

test "a forgotten potato burns right through" { expect baked(:small, 300, 180).count(:burnt) == 5 }

test "a small potato is ready before a huge one" {
  expect baked(:small, 180, 60).count(:raw) == 0 and baked(:huge, 180, 60).count(:raw) > 0
}

test "a potato cools in the air, and stays cooked" {
  var potato = baked(:plump, 180, 80)
  for _ in 0..10_000 { potato.bake(night_air) }
  expect potato.layers[heart].heat < 20 * degree and potato.count(:fluffy) == 5
}

test "resting can burn a layer" {
  var potato = baked(:huge, 400, 24)
  expect cut_open(potato) == "fluffy fluffy fluffy raw raw"
  potato.rest()
  expect cut_open(potato) == "burnt fluffy fluffy fluffy fluffy"
}
