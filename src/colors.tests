// What the whole game sends to a terminal that has 256 colors, or none.
import ./pit { Spot }
import ./players { start }
import ./screens { Look, Screen, channels, look_of }
import ./sittings { play }
import ./terminals { Setup }

test "without colors, hot ash, cooler ash, embers and stones all look different" {
  screen = play(each(:no_color, :xterm), Setup {}, [], 600ms).screen_at(100ms)

  // The stick starts in column 4. Column 5 is at about 150°, and column 2 at about 87°.
  hot = Set.of(screen.patch(Spot { column: 5, row: 2 }))
  cool = Set.of(screen.patch(Spot { column: 2, row: 2 }))
  stones = Set.of(screen.stones())
  expect not hot.has_any(cool) and not hot.has_any(stones)

  heap = Set.of(screen.patch(Spot { column: 3, row: 2 }))
  expect not hot.union(cool).union(stones).has_all(heap)
}

// The pit in 256 colors, after a minute's wait and then these keys.
fn pit_after_a_minute(keys: Str) -> Screen {
  play(:ansi256, Setup {}, [(100ms, "{"w".repeat(12)}{keys}")], 600ms).screen_at(599ms)
}

fn from_start(right: Int, down: Int) -> Spot {
  Spot { column: start.column + right, row: start.row + down }
}

// How red each pixel is that looks like this, in the patch that's this far from the start.
fn reds(screen: Screen, right: Int, down: Int, look: Look) -> List<Int> {
  pixels = screen.patch_pixels(from_start(right, down))
  pixels.filter(pixel => look_of(pixel) == look).map(pixel => channels(pixel).0)
}

test "in 256 colors, ash that cooks well glows, cooler ash is gray, and burning ash is brighter" {
  screen = pit_after_a_minute("")
  for (right, down) in [(-1, 1), (-3, 2)] { expect reds(screen, right, down, :gray).size == 36 }

  var brightest = 0
  for (right, down) in [(-1, 2), (0, 0)] {
    glow = reds(screen, right, down, :glow)
    expect glow.size > 18 and glow.size + reds(screen, right, down, :ember).size == 36
    brightest = max(brightest, glow.max() else 0)
  }

  for (right, down) in [(2, 0), (4, -2)] {
    (glow, embers) = (reds(screen, right, down, :glow), reds(screen, right, down, :ember))
    expect glow.size > 18 and glow.all(red => red > brightest)
    expect not embers.is_empty() and glow.size + embers.size == 36
  }
}

test "in 256 colors, found potatoes stand out from the ash, hot or cool" {
  screen = pit_after_a_minute("\x1b[A \x1b[B\x1b[B ")
  for (down, ash) in [(-1, Look.glow), (1, :gray)] {
    expect reds(screen, 0, down, :potato).size >= 16 and not reds(screen, 0, down, ash).is_empty()
    expect screen.mark(from_start(0, down)) == "?"
  }
}
