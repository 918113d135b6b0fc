import ./heat { degree }
import ./players { dig_up, juggle, probe_bos_until, wait }
import ./screens { Screen, channels }

// What a person would take a color for: dark is burnt, green is raw, and white to gold is fluffy.
fn looks_like(color: Rgb) -> Doneness {
  (red, green, _) = channels(color)
  if red < 100 { :burnt } else if green > red { :raw } else { :fluffy }
}

fn without_repeats(take kinds: List<Doneness>) -> List<Doneness> {
  kinds.dedup()
  kinds
}

// Whether the cut face at this seat goes through the potato's layers, from each side to its middle.
fn shows_rings(screen: Screen, seat: Int, cut: Potato) -> Bool {
  left = 16 * seat
  paths = [
    List.filled_by(6, step => (left + 2 + step, 14)),
    List.filled_by(6, step => (left + 13 - step, 15)),
    List.filled_by(8, step => (left + 7, 7 + step)),
    List.filled_by(8, step => (left + 8, 22 - step)),
  ]

  layers = without_repeats(cut.layers.map(layer => layer.doneness()))
  paths.all(path => without_repeats(path.map(((x, y)) => looks_like(screen.pixel(x, y)))) == layers)
}

fn cut_face(cut: Potato, has_color: Bool) -> Screen {
  Screen.showing(has_color, (edit picture) => draw_cut_open(edit picture, 0, cut, :plated))
}

test "the rings are the layers, with the skin outside and the heart in the middle" (cut: Potato) {
  expect shows_rings(cut_face(cut, true), 0, cut)
}

test "a potato from fierce heat is black outside, gold within and green at the heart" {
  var cut = Potato.new(:huge)
  for _ in 0..600 { cut.bake(400 * degree) }
  screen = cut_face(cut, true)
  expect [2, 4, 7].map(x => looks_like(screen.pixel(x, 14))) == [:burnt, :fluffy, :raw]
}

// The shades that stand for this doneness on a terminal without colors, at every stage of cooking.
fn shades_of(doneness: Doneness) -> Set<Char> {
  var shades = Set<Char>()
  for cooking in 0..=charcoal by 2000 {
    layer = Layer { cooking }
    if layer.doneness() != doneness { continue }
    screen = Screen.showing(false, (edit picture) => {
      picture.fill(0, 0, (11, 2), (x, _) => flesh_color(layer, fraction(x, 10)))
    })

    for column in 0..11 { shades.add(screen.char(column, 0)) }
  }

  shades
}

test "without colors, raw, fluffy and burnt flesh never share a shade" {
  expect Doneness.all.map(doneness => shades_of(doneness).keys().sorted())
    == [['▒'], ['█', '▓'], [' ']]
}

// A cut potato in its jacket, as a terminal without colors shows it.
fn shaded_setting(cut: Potato, seat: Int) -> Screen {
  Screen.showing(false, (edit picture) => {
    draw_setting(edit picture, seat, :ada, :forgotten)
    draw_cut_open(edit picture, seat, cut, :forgotten)
  })
}

fn shades_in(screen: Screen) -> Set<Char> {
  Set.of(List.filled_by(80 * 24, i => screen.char(i % 80, i / 80)))
}

test "without colors, a perfect potato shows no raw flesh" {
  var cut = Potato.new(:small)
  for _ in 0..2000 { cut.bake(120 * degree) }
  expect cut.count(:fluffy) == 5 and not shades_in(shaded_setting(cut, 0)).has('▒')
}

test "without colors, a cut shows its own layers and no other flesh" (cut: Potato) {
  seat = each(0..5)
  screen = shaded_setting(cut, seat)
  shades = shades_in(screen)
  expect shades.has('▒') == (cut.count(:raw) > 0)
  expect (shades.has('█') or shades.has('▓')) == (cut.count(:fluffy) > 0)

  across = List.filled_by(6, step => match screen.char(16 * seat + 2 + step, 7) {
    '▒' => Doneness.raw
    '█' | '▓' => :fluffy
    ' ' => :burnt
    else => panic("it's the shade of no flesh")
  })

  expect without_repeats(across) == without_repeats(cut.layers.map(layer => layer.doneness()))
}

// The words under the potato at this seat, from its skin to its heart.
fn words_at(screen: Screen, seat: Int) -> List<Text> {
  List.filled_by(5, depth => screen.text(13 + depth, 16 * seat + 9, 7))
}

type Fate = serve | drop | leave
type Seconds = Int where 0 <= it <= 40

// Waits before each friend's turn, and then deals with their potato.
fn play(seed: Int, turns: [(Seconds, Fate); 5]) -> Supper {
  var game = Supper.new(seed)
  for at, (seconds, fate) in turns {
    wait(edit game, seconds * 20)
    if fate is not :leave { dig_up(edit game, Friend.all[at]) }
    if fate is :serve { juggle(edit game) }
    while game.hands.walk is not none { game.tick() }
  }

  game.act(:call_supper)
  game
}

// Checks the whole of the last screen against the supper, and returns the score that it shows.
fn check_last_screen(game: Supper) -> Int {
  screen = Screen.showing(true, (edit picture) => draw(edit picture, game, ticks_to_cut_all))
  names = List.filled_by(5, seat => screen.text(1, 16 * seat, 16))
  captions = List.filled_by(5, seat => screen.text(2, 16 * seat, 16))
  expect names.sorted() == ["Ada", "Bo", "Cleo", "Dev", "Esme"]

  var score = 0
  for friend in Friend.all {
    seat = names.find(friend.title) else panic("everyone has a seat")
    cut = game.potato_of(friend)
    expect captions[seat] == match game.place_of(friend) {
      :on_plate => "on a plate"
      :in_dirt => "in the dirt"
      :buried(_) | :in_hand => "in the ash"
    }

    expect shows_rings(screen, seat, cut)
    expect words_at(screen, seat) == cut.layers.map(layer => "{layer.doneness()}")
    if captions[seat] == "on a plate" { score += words_at(screen, seat).count(w => w == "fluffy") }
  }

  [served, dropped, left] = ["on a plate", "in the dirt", "in the ash"].map(
    caption => captions.count(shown => shown == caption)
  ) else panic("there are three")
  expect screen.text(21)
    == "{served} served, {dropped} dropped, {left} left in the ashes. "
      + "Fluffy layers served: {score} of 25."
  expect screen.text(22) == verdict(score)
  score
}

test "the last screen scores the fluffy layers that it shows on plates" {
  game = play(1, [(40, :drop), (10, :serve), (0, :leave), (30, :serve), (20, :serve)])
  expect 0 < check_last_screen(game) < 25
}

test "the last screen is true of any supper" (seed: u8, turns: [(Seconds, Fate); 5]) {
  set_time_limit(120s)
  expect 0 <= check_last_screen(play(Int(seed), turns)) <= 25
}

// Calls supper, and returns the score and all that's written at Bo's seat.
fn call_and_cut_bos(edit game: Supper) -> (Int, Text) {
  game.act(:call_supper)
  screen = Screen.showing(true, (edit picture) => draw(edit picture, game, ticks_to_cut_all))
  names = List.filled_by(5, seat => screen.text(1, 16 * seat, 16))
  seat = names.find("Bo") else panic("everyone has a seat")
  (caption, said) = (screen.text(2, 16 * seat, 16), screen.text(19, 16 * seat, 16))
  (check_last_screen(game), "{caption}: {words_at(screen, seat).join(" ")} {said}")
}

test "a served potato rests before it's cut, however soon supper is called" {
  (reading, score, cut) = each(
    (90, 5, `on a plate: fluffy fluffy fluffy fluffy fluffy "Heavenly!"`),
    (30, 2, `on a plate: fluffy fluffy raw raw raw "Is it a rock?"`),
  )

  var game = probe_bos_until(reading)
  game.act(:dig)
  juggle(edit game)
  wait(edit game, each(0, 60) * 20)
  expect call_and_cut_bos(edit game) == (score, cut)
}

test "a dropped potato rests too, and still scores nothing" {
  var game = probe_bos_until(80)
  game.act(:dig)
  game.act(:toss)
  while game.hands.walk is not none { game.tick() }
  expect call_and_cut_bos(edit game)
    == (0, `in the dirt: fluffy fluffy fluffy fluffy fluffy "Gritty."`)
}

test "a potato that's still buried is cut as it was" {
  var game = probe_bos_until(70)
  expect call_and_cut_bos(edit game)
    == (0, `in the ash: fluffy fluffy fluffy raw raw "There it is."`)
}

expect verdict(0).contains("sandwiches") and verdict(25).contains("Perfect")
expect not verdict(24).contains("Perfect")

test "a potato is heavenly just if it's on a plate and fluffy right through" (cut: Potato) {
  ending = each(Ending.all)
  expect (comment(cut, ending) == "Heavenly!") == (ending is :plated and cut.count(:fluffy) == 5)
}
