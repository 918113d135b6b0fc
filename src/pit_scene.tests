import ./orders { Orders }
import ./picture { Rgb }
import ./pit { full_heap }
import ./players {
  below_start, dig_up, go_to, pass_ticks, probe_bos_for, probe_bos_until, serve, spot_of, start,
  step_toward,
}
import ./screens { Look, Screen, channels, look_of }
import ./supper { Action }

// The picky supper that seed 7 gives.
const picky_7 = Kind.picky(Orders.new(7))

fn look(game: Supper, palette: Palette = :true_color, kind: Kind = :ordinary) -> Screen {
  Screen.showing(palette, (edit picture) => draw(edit picture, game, palette, kind))
}

fn probe(edit game: Supper, spot: Spot) {
  go_to(edit game, spot)
  game.act(:probe)
  pass_ticks(edit game, 20)
}

fn rake_to(edit game: Supper, spot: Spot) {
  if game.stick.pose is not :raking { game.act(:switch_rake) }
  go_to(edit game, spot)
}

// Counts the buried potatoes that are at most a column and a row away.
fn potatoes_near(game: Supper, spot: Spot) -> Int {
  game.places.count(place => {
    place is :buried(at) and -1 <= at.column - spot.column <= 1 and -1 <= at.row - spot.row <= 1
  })
}

fn expect_true_marks(game: Supper) {
  screen = look(game)
  for spot in all_spots {
    expect screen.mark(spot) == match (game.reading_at(spot), potatoes_near(game, spot)) {
      (none, _) => ""
      (some(reading), _) if game.places.has(:buried(spot)) => "{reading / 1000}°"
      (_, 0) => "·"
      (_, lumps) => "{lumps}"
    }
  }
}

test "a probed patch shows its potato's reading, or the lumps that are around it now" {
  var game = Supper.new(each(0..4))
  expect_true_marks(game)
  for spot in all_spots {
    probe(edit game, spot)
    if spot.column == 8 { expect_true_marks(game) }
  }

  serve(edit game, :ada)
  expect_true_marks(game)
}

test "the remark says what the stick has found" {
  var game = Supper.new(1)
  pass_ticks(edit game, 1000)
  spot = spot_of(game, :bo)
  probe(edit game, spot)
  (heart, ash) = (game.stick.heat / 1000, game.pit.heat_at(spot) / 1000)
  build = game.potato_of(:bo).build
  expect look(game).remark() == "Thunk! A {build} potato, {heart}° at its heart, in ash at {ash}°."

  (lumps, words) = each((0, "Just ash, here and"), (1, "Just ash, but you feel 1 lump in"))
  bare = all_spots.first_where(
    at => not game.places.has(:buried(at)) and potatoes_near(game, at) == lumps
  ) else panic("this fire has no such patch")
  probe(edit game, bare)
  expect look(game).remark().starts_with(words)
  game.act(:dig)
  expect look(game).remark().starts_with("Only ash")
}

// Heats the stick in the hot ash at the start, and then pushes it into the patch below.
fn probe_with_hot_stick(edit game: Supper) {
  game.act(:probe)
  pass_ticks(edit game, 20)
  game.act(:move(:down))
  game.act(:probe)
}

test "a brief probe with a hot stick uncovers a cold potato, but gives no heat for its heart" {
  var game = Supper.new(7)
  probe_with_hot_stick(edit game)
  pass_ticks(edit game, each(4, 0))
  (stick, ash) = (game.stick.heat / 1000, game.pit.heat_at(below_start) / 1000)
  expect stick > 80 and look(game).text(0, 63, 17) == "Stick {stick}°"
  expect look(game).remark()
    == "Thunk! A huge potato, in ash at {ash}°. The stick is still settling."

  game.act(:move(:up))
  expect look(game).mark(below_start) == "?"
}

test "a longer probe reads the heart, and a brief one leaves that reading alone" {
  var game = Supper.new(7)
  probe_with_hot_stick(edit game)
  pass_ticks(edit game, 4)
  for action in [Action.move(:up), :move(:down), :probe] { game.act(action) }
  pass_ticks(edit game, 40)
  expect look(game).remark().starts_with("Thunk! A huge potato, 15° at its heart, in ash at")
  expect look(game).mark(below_start) == "15°"

  game.act(:move(:up))
  probe_with_hot_stick(edit game)
  for _ in 0..4 {
    expect look(game).mark(below_start) == "15°"
    expect look(game).remark().ends_with("still settling.")
    game.tick()
  }

  game.act(:move(:up))
  expect look(game).mark(below_start) == "15°"
}

// Keeps the mark that each friend's potato should have, by watching the stick and the hearts.
type Marker { game: Supper, marks: List<Text> = List.filled(5, "") }

fn is_near_heart(game: Supper, friend: Friend) -> Bool {
  -2000 <= game.stick.heat - game.potato_of(friend).layers[4].heat <= 2000
}

fn Marker.probed_friend(self) -> Friend? {
  if @game.stick.pose is :probing { @game.owner_at(:buried(@game.stick.spot)) } else { none }
}

fn Marker.note(edit self) {
  friend = @probed_friend() else return
  if is_near_heart(@game, friend) {
    @marks[Int(friend)] = "{@game.stick.heat / 1000}°"
  } else if @marks[Int(friend)].is_empty() {
    @marks[Int(friend)] = "?"
  }
}

// Gets there between two ticks, so the stick keeps all its heat.
fn Marker.jab(edit self, spot: Spot) {
  while @game.stick.spot != spot { step_toward(edit @game, spot) }
  @game.act(:probe)
  @note()
}

fn Marker.pass_ticks(edit self, ticks: Int) {
  for _ in 0..ticks {
    @game.tick()
    @note()
  }
}

fn Marker.expect_true_screen(self) {
  screen = look(@game)
  expect Friend.all.map(friend => screen.mark(spot_of(@game, friend))) == @marks

  friend = @probed_friend() else return
  (stick, ash) = (@game.stick.heat / 1000, @game.pit.heat_at(@game.stick.spot) / 1000)
  build = @game.potato_of(friend).build
  expect screen.remark()
    == if is_near_heart(@game, friend) {
      "Thunk! A {build} potato, {stick}° at its heart, in ash at {ash}°."
    } else {
      "Thunk! A {build} potato, in ash at {ash}°. The stick is still settling."
    }
}

type Ticks = Int where 0 <= it <= 30
type Poke = potato(Friend, Ticks) | patch(Spot, Ticks) | linger(u8) | pull_out
type Pokes = List<Poke> where it.size <= 12

test "however the player probes, a heart's heat is shown just if it was read within 2°" (
  seed: u8,
  pokes: Pokes,
) {
  set_time_limit(120s)
  var marker = Marker { game: Supper.new(Int(seed)) }
  for poke in pokes {
    match poke {
      :potato(friend, ticks) => {
        marker.jab(spot_of(marker.game, friend))
        marker.pass_ticks(ticks)
      }
      :patch(spot, ticks) => {
        marker.jab(spot)
        marker.pass_ticks(ticks)
      }
      :linger(ticks) => marker.pass_ticks(Int(ticks))
      :pull_out => marker.game.act(:switch_rake)
    }

    if marker.game.is_over { break }
    marker.expect_true_screen()
  }
}

test "a reading counts from the very tick that the stick settles, from above or below" {
  var marker = Marker { game: Supper.new(7) }
  if each(true, false) { marker.jab(marker.game.stick.spot) }
  marker.pass_ticks(600)
  marker.jab(spot_of(marker.game, each(Friend.ada, :bo)))
  for _ in 0..20 {
    marker.expect_true_screen()
    marker.pass_ticks(1)
  }

  expect marker.marks.any(mark => mark.ends_with("°"))
}

test "the brackets are around the patch that the stick is in" {
  var game = Supper.new(1)
  spot = each(Spot { column: 0, row: 4 }, Spot { column: 7, row: 1 })
  go_to(edit game, spot)
  expect look(game).patch_text(spot, 0) == "┌─  ─┐"
}

test "embers glow just in the patches that have them" {
  game = Supper.new(each(0..4))
  screen = look(game)
  for spot in all_spots {
    // An ember is redder than the hottest ash.
    has_glow = screen.patch_pixels(spot).any(pixel => channels(pixel).0 > 0xb0)
    expect has_glow == (game.pit.embers_at(spot) > 0)
  }
}

test "much hotter ash is always redder" {
  var game = Supper.new(each(0..4))
  pass_ticks(edit game, 600)
  screen = look(game)
  bare = all_spots.filter(spot => game.pit.embers_at(spot) == 0 and spot != game.stick.spot)
  glows = bare.map(spot => {
    (red, green, _) = channels(screen.patch_pixel(spot, 2, 2))
    (game.pit.heat_at(spot) / 1000, red - green)
  })

  expect glows.any(hot => glows.any(cold => hot.0 > cold.0 + 50))
  expect glows.all(hot => glows.all(cold => hot.0 <= cold.0 + 50 or hot.1 > cold.1))
}

fn is_shade(char: Char) -> Bool { char is ' ' | '░' | '▒' | '▓' | '█' }

// Reads the whole pit without colors, where cooler ash is blank, hot ash is ░, the stones and a
// found potato are ▒, and embers are █.
fn expect_true_shades(game: Supper) {
  expect_true_shades_with(game, :ordinary)
  expect_true_shades_with(game, picky_7)
}

fn expect_true_shades_with(game: Supper, kind: Kind) {
  (screen, in_color) = (look(game, :shades, kind), look(game, :true_color, kind))
  stones = screen.stones()
  expect stones.all(char => char is '▒' | ' ') and stones.count(char => char == '▒') > 100

  for spot in all_spots {
    cells = screen.patch(spot)
    is_hot = game.pit.heat_at(spot) >= 140_000
    expect cells.has('░') == is_hot
    expect cells.has('█') == (game.pit.embers_at(spot) > 0) and not cells.has('▓')
    if spot != game.stick.spot {
      expect cells.has('▒') == (game.is_probed(spot) and game.places.has(:buried(spot)))
      if not game.is_probed(spot) { expect cells.has(' ') != is_hot }
    }

    // The stick and the marks are written just as in color, and a mark is on a clear strip.
    expect cells.filter(char => not is_shade(char))
      == in_color.patch(spot).filter(char => char is not ' ' | '▀')
    if game.is_probed(spot) {
      expect cells[7..11].all(char => char == ' ' or not is_shade(char))
    }
  }
}

type Chore = rake_to(Spot) | heap_on(Friend) | probe_at(Spot) | idle(u8)
type Chores = List<Chore> where it.size <= 8

fn do_chore(edit game: Supper, chore: Chore) {
  match chore {
    :rake_to(spot) => rake_to(edit game, spot)
    :heap_on(friend) => {
      rake_to(edit game, spot_of(game, friend))
      game.act(:probe)
    }
    :probe_at(spot) => probe(edit game, spot)
    :idle(ticks) => pass_ticks(edit game, Int(ticks))
  }
}

test "without colors, every patch shows its heat and its embers, whatever is on it" (
  seed: u8,
  chores: Chores,
) {
  set_time_limit(120s)
  var game = Supper.new(Int(seed))
  expect_true_shades(game)
  for chore in chores {
    do_chore(edit game, chore)
    expect_true_shades(game)
  }
}

test "without colors, a found potato shows through the embers that are raked onto it" {
  var game = Supper.new(0)
  rake_to(edit game, spot_of(game, :cleo))
  game.act(:probe)
  probe(edit game, Spot { column: 0, row: 0 })
  expect_true_shades(game)
}

test "with few colors or none, a full heap on a potato hides nothing, from first to last" {
  var game = Supper.new(7)
  spot = spot_of(game, :bo)
  for heap in all_spots.filter(at => game.pit.embers_at(at) > 0) {
    if game.pit.embers_at(spot) > full_heap * 99 / 100 { break }
    go_to(edit game, heap)
    rake_to(edit game, spot)
    game.act(:probe)
  }

  expect game.pit.embers_at(spot) > full_heap * 99 / 100
  while not game.is_over {
    expect_true_shades(game)
    expect_true_glow(game, picky_7)
    pass_ticks(edit game, 100)
  }
}

// Reads the whole pit as a terminal of 256 colors shows it.
fn expect_true_glow(game: Supper, kind: Kind) {
  screen = Screen.showing_in_256((edit picture) => draw(edit picture, game, :ansi256, kind))
  in_true_color = look(game, :true_color, kind)
  var cooking = List<Int>(), burning = List<Int>()
  for spot in all_spots {
    (pixels, heat) = (screen.patch_pixels(spot), game.pit.heat_at(spot))
    looks = pixels.map(look_of)
    is_found = game.is_probed(spot) and game.places.has(:buried(spot))
    expect not looks.has(:muddy) and looks.has(:ember) == (game.pit.embers_at(spot) > 0)
    expect if is_found { looks.count(it => it is :potato) >= 16 } else { not looks.has(:potato) }

    // Only the cell under a mark may be dark on a hot patch.
    grays = looks.count(it => it is :gray)
    expect looks.has(:glow) == (heat >= 140_000)
    expect if heat < 140_000 {
      grays > 0
    } else {
      grays <= if game.is_probed(spot) { 2 } else { 0 }
    }

    reds = pixels.filter(pixel => look_of(pixel) is :glow).map(pixel => channels(pixel).0)
    if heat >= 220_000 { burning.append(reds) } else { cooking.append(reds) }

    (letters, contrasts) = (screen.patch(spot), screen.patch_contrasts(spot))
    expect letters.filter(char => char is not ' ' | '▀')
      == in_true_color.patch(spot).filter(char => char is not ' ' | '▀')
    for i, char in letters {
      is_stick = spot == game.stick.spot and i / 6 != 1
      expect char is ' ' | '▀' or contrasts[i] >= if is_stick { 3.0 } else { 4.5 }
    }
  }

  expect (cooking.max() else 0) < (burning.min() else 256)
}

test "in 256 colors, every patch shows its heat, its embers and its marks, whatever is on it" (
  seed: u8,
  chores: Chores,
  is_picky: Bool,
) {
  set_time_limit(120s)
  var game = Supper.new(Int(seed))
  kind: Kind = if is_picky { picky_7 } else { :ordinary }
  expect_true_glow(game, kind)
  for chore in chores {
    do_chore(edit game, chore)
    expect_true_glow(game, kind)
  }
}

test "the fire's gauge runs down, and is empty only when the last ember is gone" {
  var game = Supper.new(1), lit = List<Int>()
  while not game.is_over {
    lit.push(look(game).text(0).count("■"))
    pass_ticks(edit game, 200)
  }

  expect lit.reversed().is_sorted() and lit[0] > 12 and lit.last() == 1
  expect look(game).text(0).count("■") == 0
}

test "the list of friends says who has been served" {
  var game = Supper.new(1)
  serve(edit game, :bo)
  dig_up(edit game, :dev)
  pass_ticks(edit game, 100)
  screen = look(game)
  expect List.filled_by(5, at => screen.text(14 + at, 63, 17))
    == ["Ada   hungry", "Bo    served", "Cleo  hungry", "Dev   dropped", "Esme  hungry"]
  expect screen.remark() == "Ow! Dev's potato rolls away into the dirt."
}

fn picky_look(game: Supper, palette: Palette = :true_color) -> Screen {
  look(game, palette, picky_7)
}

// The letters on a patch.
fn initials(screen: Screen, spot: Spot) -> List<Char> {
  screen.patch(spot).filter(char => char is 'A'..='Z')
}

test "however brief, a probe names the owner and the order, and leaves an initial" {
  palette = each(Palette.all)
  var game = Supper.new(7)
  probe_with_hot_stick(edit game)
  pass_ticks(edit game, each(4, 0))
  ash = game.pit.heat_at(below_start) / 1000
  probing = picky_look(game, palette)
  expect probing.remark() == "Thunk! A huge potato, in ash at {ash}°. The stick is still settling."
  expect probing.picky_remark() == "It's Ada's, ordered fluffy."
  expect look(game, palette).picky_remark() == ""

  game.act(:move(:up))
  screen = picky_look(game, palette)
  expect initials(screen, below_start) == ['A'] and screen.mark(below_start) == "?"
  game.act(:move(:down))
  expect picky_look(game, palette).picky_remark() == ""
}

test "just the probed potatoes that are still buried bear initials, at a picky supper alone" {
  palette = each(Palette.all)
  var game = Supper.new(7), expected = List.filled(all_spots.size, List<Char>())
  for at, friend in Friend.all {
    before = picky_look(game, palette)
    expect all_spots.map(spot => initials(before, spot)) == expected
    probe(edit game, spot_of(game, friend))
    expected[game.stick.spot.index()].push("ABCDE".char_list()[at])
    probe(edit game, start)
  }

  serve(edit game, :ada)
  game.act(:move(:up))
  expected[below_start.index()].clear()
  (picky, ordinary) = (picky_look(game, palette), look(game, palette))
  expect all_spots.map(spot => initials(picky, spot)) == expected
  expect all_spots.all(spot => initials(ordinary, spot).is_empty())
}

test "a probe that counts says how many layers are burnt right now" {
  var game = probe_bos_for(0)
  for (seconds, burnt) in [
    (30, "0 burnt layers"),
    (43, "0 burnt layers"),
    (44, "1 burnt layer"),
    (76, "1 burnt layer"),
    (78, "2 burnt layers"),
  ] {
    pass_ticks(edit game, seconds * 20 - game.ticks)
    expect picky_look(game).remark().contains("° at its heart")
    expect picky_look(game).picky_remark()
      == "It's Bo's, ordered charred. It has {burnt} right now."
  }
}

test "the picky list follows a plate as it turns hot, and as it cools again" {
  var game = probe_bos_until(58)
  serve(edit game, :bo)
  served_at = game.ticks
  for (seconds, word) in [
    (0, "not hot"),
    (2, "not hot"),
    (3, "hot"),
    (19, "hot"),
    (20, "not hot"),
  ] {
    pass_ticks(edit game, served_at + seconds * 20 - game.ticks)
    expect picky_look(game).friends() == "fluffy, {word}, crispy, fluffy, crispy"
    expect look(game).friends() == "hungry, served, hungry, hungry, hungry"
  }

  dig_up(edit game, :dev)
  pass_ticks(edit game, 100)
  expect picky_look(game).friends() == "fluffy, not hot, crispy, dropped, crispy"
}
