import ./comments { verdict }
import ./heat { degree }
import ./orders { Orders }
import ./picture { Palette }
import ./players { dig_up, juggle, pass_ticks, probe_bos_for, probe_bos_until, serve }
import ./screens { Screen, Seat, channels, left_of_seat }

// What a person would take a color for: dark is burnt, green is raw, and white to gold is fluffy.
fn looks_like(color: Rgb) -> Doneness {
  (red, green, _) = channels(color)
  if red < 100 { :burnt } else if green > red { :raw } else { :fluffy }
}

fn without_repeats(take kinds: List<Doneness>) -> List<Doneness> {
  kinds.dedup()
  kinds
}

// Whether the cut face at this seat goes through the potato's layers, from each side to its middle.
fn shows_rings(screen: Screen, seat: Int, cut: Potato) -> Bool {
  left = left_of_seat(seat)
  paths = [
    List.filled_by(6, step => (left + 2 + step, 14)),
    List.filled_by(6, step => (left + 13 - step, 15)),
    List.filled_by(8, step => (left + 7, 7 + step)),
    List.filled_by(8, step => (left + 8, 22 - step)),
  ]

  layers = without_repeats(cut.layers.map(layer => layer.doneness()))
  paths.all(path => without_repeats(path.map(((x, y)) => looks_like(screen.pixel(x, y)))) == layers)
}

fn cut_face(cut: Potato, palette: Palette) -> Screen {
  Screen.showing(palette, (edit picture) => draw_cut_open(edit picture, 0, cut))
}

test "the rings are the layers, with the skin outside and the heart in the middle" (cut: Potato) {
  expect shows_rings(cut_face(cut, :true_color), 0, cut)
}

test "a potato from fierce heat is black outside, gold within and green at the heart" {
  var cut = Potato.new(:huge)
  for _ in 0..600 { cut.bake(400 * degree) }
  screen = cut_face(cut, :true_color)
  expect [2, 4, 7].map(x => looks_like(screen.pixel(x, 14))) == [:burnt, :fluffy, :raw]
}

// The shades that stand for this doneness on a terminal without colors, at every stage of cooking.
fn shades_of(doneness: Doneness) -> Set<Char> {
  var shades = Set<Char>()
  for cooking in 0..=charcoal by 2000 {
    layer = Layer { cooking }
    if layer.doneness() != doneness { continue }
    screen = Screen.showing(:shades, (edit picture) => {
      picture.fill(0, 0, (11, 2), (x, _) => flesh_color(layer, fraction(x, 10)))
    })

    for column in 0..11 { shades.add(screen.char(column, 0)) }
  }

  shades
}

test "without colors, raw, fluffy and burnt flesh never share a shade" {
  expect Doneness.all.map(doneness => shades_of(doneness).keys().sorted())
    == [['▒'], ['█', '▓'], [' ']]
}

// A cut potato in its jacket, as a terminal without colors shows it.
fn shaded_setting(cut: Potato, seat: Int) -> Screen {
  Screen.showing(:shades, (edit picture) => {
    draw_setting(edit picture, seat, :ada, :forgotten)
    draw_cut_open(edit picture, seat, cut)
  })
}

fn shades_in(screen: Screen) -> Set<Char> {
  Set.of(List.filled_by(80 * 24, i => screen.char(i % 80, i / 80)))
}

test "without colors, a perfect potato shows no raw flesh" {
  var cut = Potato.new(:small)
  for _ in 0..2000 { cut.bake(120 * degree) }
  expect cut.count(:fluffy) == 5 and not shades_in(shaded_setting(cut, 0)).has('▒')
}

test "without colors, a cut shows its own layers and no other flesh" (cut: Potato) {
  seat = each(0..5)
  screen = shaded_setting(cut, seat)
  shades = shades_in(screen)
  expect shades.has('▒') == (cut.count(:raw) > 0)
  expect (shades.has('█') or shades.has('▓')) == (cut.count(:fluffy) > 0)

  across = List.filled_by(6, step => match screen.char(left_of_seat(seat) + 2 + step, 7) {
    '▒' => Doneness.raw
    '█' | '▓' => :fluffy
    ' ' => :burnt
    else => panic("it's the shade of no flesh")
  })

  expect without_repeats(across) == without_repeats(cut.layers.map(layer => layer.doneness()))
}

type Fate = serve | drop | leave
type Seconds = Int where 0 <= it <= 40

// Waits before each friend's turn, and then deals with their potato.
fn play(seed: Int, turns: [(Seconds, Fate); 5]) -> Supper {
  var game = Supper.new(seed)
  for at, (seconds, fate) in turns {
    pass_ticks(edit game, seconds * 20)
    if fate is not :leave { dig_up(edit game, Friend.all[at]) }
    if fate is :serve { juggle(edit game) }
    while game.hands.walk is not none { game.tick() }
  }

  game.act(:call_supper)
  game
}

fn last_screen(game: Supper, kind: Kind, palette: Palette = :true_color) -> Screen {
  Screen.showing(palette, (edit picture) => draw(edit picture, game, ticks_to_cut_all, kind))
}

// Checks the whole of the last screen against the supper, and returns the score that it shows.
fn check_last_screen(game: Supper) -> Int {
  screen = last_screen(game, :ordinary)
  seats = screen.seats()
  expect seats.map(seat => seat.name).sorted() == ["Ada", "Bo", "Cleo", "Dev", "Esme"]

  var score = 0
  for at, seat in seats {
    friend = Friend.all.first_where(it => it.title == seat.name) else panic("it's a stranger")
    cut = game.potato_of(friend)
    expect seat.caption == match game.place_of(friend) {
      :on_plate => "on a plate"
      :in_dirt => "in the dirt"
      :buried(_) | :in_hand => "in the ash"
    }

    expect shows_rings(screen, at, cut)
    expect seat.layers == cut.layers.map(layer => "{layer.doneness()}")
    if seat.caption == "on a plate" { score += seat.layers.count(word => word == "fluffy") }
  }

  [served, dropped, left] = ["on a plate", "in the dirt", "in the ash"].map(
    caption => seats.count(seat => seat.caption == caption)
  ) else panic("there are three")
  expect screen.text(21)
    == "{served} served, {dropped} dropped, {left} left in the ashes. "
      + "Fluffy layers served: {score} of 25."
  expect screen.text(22) == verdict(score)
  score
}

test "the last screen scores the fluffy layers that it shows on plates" {
  game = play(1, [(40, :drop), (10, :serve), (0, :leave), (30, :serve), (20, :serve)])
  expect 0 < check_last_screen(game) < 25
}

test "the last screen is true of any supper" (seed: u8, turns: [(Seconds, Fate); 5]) {
  set_time_limit(120s)
  expect 0 <= check_last_screen(play(Int(seed), turns)) <= 25
}

// Calls supper, and returns the score and all that's written at Bo's seat.
fn call_and_cut_bos(edit game: Supper) -> (Int, Text) {
  game.act(:call_supper)
  seat = last_screen(game, :ordinary).seat_of("Bo")
  (check_last_screen(game), "{seat.caption}: {seat.layers.join(" ")} {seat.comment}")
}

test "a served potato rests before it's cut, however soon supper is called" {
  (reading, score, cut) = each(
    (90, 5, `on a plate: fluffy fluffy fluffy fluffy fluffy "Heavenly!"`),
    (30, 2, `on a plate: fluffy fluffy raw raw raw "Is it a rock?"`),
  )

  var game = after_serving_bo(probe_bos_until(reading), each(0, 60))
  expect call_and_cut_bos(edit game) == (score, cut)
}

test "a dropped potato rests too, and still scores nothing" {
  var game = probe_bos_until(80)
  game.act(:dig)
  game.act(:toss)
  while game.hands.walk is not none { game.tick() }
  expect call_and_cut_bos(edit game)
    == (0, `in the dirt: fluffy fluffy fluffy fluffy fluffy "Gritty."`)
}

test "a potato that's still buried is cut as it was" {
  var game = probe_bos_until(70)
  expect call_and_cut_bos(edit game)
    == (0, `in the ash: fluffy fluffy fluffy raw raw "There it is."`)
}

// Takes Bo's potato to his plate, and then lets time pass.
fn after_serving_bo(take game: Supper, seconds: Int = 0) -> Supper {
  serve(edit game, :bo)
  pass_ticks(edit game, seconds * 20)
  game
}

// Calls a picky supper with seed 7, and returns Bo's layers, his comment and his points.
fn bos_judgment(take game: Supper) -> Text {
  game.act(:call_supper)
  check_picky_screen(game, 7)
  seat = last_screen(game, :picky(Orders.new(7))).seat_of("Bo")
  "{seat.layers.join(" ")} {seat.comment} {seat.points}"
}

table layers_for(order: Str) -> Str {
  "fluffy" => "fluffy fluffy fluffy fluffy fluffy"
  "crispy" => "burnt fluffy fluffy fluffy fluffy"
  else     => "burnt burnt fluffy fluffy fluffy"
}

// Works out a seat's points and comment from nothing but its other words.
fn judge_by_words(seat: Seat) -> (Int, Text) {
  if seat.caption == "in the dirt" { return (0, "Gritty.") }
  if seat.caption == "in the ash" { return (0, "There it is.") }

  (got, wanted) = (seat.layers, layers_for(seat.order.trim_prefix("order  ")).words().list())
  wrong = [0, 1, 2, 3, 4].filter(depth => got[depth] != wanted[depth]).map(depth => got[depth])
  is_hot = seat.points.starts_with("hot")
  if wrong.is_empty() {
    return if is_hot { (10, "Heavenly!") } else { (8, "Bit cold.") }
  }

  points = 5 - wrong.size + if is_hot { 2 } else { 0 }
  if wrong.has("raw") { return (points, "Crunchy...") }
  (points, if wrong.has("burnt") { "Too burnt!" } else { "Too pale!" })
}

// Checks the whole of a picky supper's last screen, whose words are the same without colors.
fn check_picky_screen(game: Supper, seed: Int) {
  picky = Kind.picky(Orders.new(seed))
  (screen, shaded) = (last_screen(game, picky), last_screen(game, picky, :shades))
  ordinary = last_screen(game, :ordinary)
  for row in 0..24 { expect screen.text(row) == shaded.text(row) }
  for row in 0..18 { expect screen.text(row) == ordinary.text(row) }

  seats = screen.seats()
  var score = 0
  for at, friend in Tally.of(game).everyone() {
    seat = seats[at]
    expect seat.name == friend.title and shows_rings(screen, at, game.potato_of(friend))
    expect seat.order == "order  {Orders.new(seed).order_of(friend)}"

    (points, said) = judge_by_words(seat)
    heat = match game.place_of(friend) {
      :on_plate => if game.has_hot_plate(friend) { "hot, " } else { "not hot, " }
      else => ""
    }

    expect seat.comment == "\"{said}\""
    expect seat.points == "{heat}{points.with_noun("pt", "pts")}"
    score += points
  }

  expect screen.text(21) == "{ordinary.text(21).cut('.').0}. Points: {score} of 50."
  expect screen.text(22) == verdict(score / 2)
}

test "the last screen is true of any picky supper" (seed: i8, turns: [(Seconds, Fate); 5]) {
  set_time_limit(120s)
  check_picky_screen(play(Int(seed), turns), Int(seed))
}

test "a potato that's as ordered earns 10 while it's hot, and then 8" {
  (seconds, judged) = each(
    (0, `"Heavenly!" hot, 10 pts`),
    (57, `"Heavenly!" hot, 10 pts`),
    (59, `"Bit cold." not hot, 8 pts`),
    (90, `"Bit cold." not hot, 8 pts`),
  )

  expect bos_judgment(after_serving_bo(probe_bos_for(77), seconds))
    == "burnt burnt fluffy fluffy fluffy {judged}"
}

test "a picky score is out of 50, and gets the verdict of its half" {
  var game = after_serving_bo(probe_bos_for(77))
  game.act(:call_supper)
  screen = last_screen(game, :picky(Orders.new(7)))
  expect screen.text(21) == "1 served, 0 dropped, 4 left in the ashes. Points: 10 of 50."
  expect screen.text(22) == "Everyone says they weren't that hungry anyway."
}

test "a potato that's as ordered earns nothing in the ash or the dirt" {
  var game = probe_bos_for(78)
  expect bos_judgment(game) == `burnt burnt fluffy fluffy fluffy "There it is." 0 pts`
  game.act(:dig)
  pass_ticks(edit game, 100)
  expect bos_judgment(game) == `burnt burnt fluffy fluffy fluffy "Gritty." 0 pts`
}

test "a fluffy potato is too pale for one who ordered it charred, and scores its heat at the end" {
  (reading, seconds, earned) = each(
    (90, 0, "hot, 5 pts"),
    (58, 0, "not hot, 3 pts"),
    (58, 10, "hot, 5 pts"),
    (58, 30, "not hot, 3 pts"),
  )

  expect bos_judgment(after_serving_bo(probe_bos_until(reading), seconds))
    == `fluffy fluffy fluffy fluffy fluffy "Too pale!" ` + earned
}

test "a picky friend finds an early potato crunchy, and a late one too burnt" {
  expect bos_judgment(after_serving_bo(probe_bos_until(30)))
    == `fluffy fluffy raw raw raw "Crunchy..." not hot, 0 pts`
  expect bos_judgment(after_serving_bo(probe_bos_for(105)))
    == `burnt burnt burnt burnt burnt "Too burnt!" hot, 4 pts`
}
