import ./sessions { Player }

test "the first supper in README.md goes as shown, for a quick player or a slow one" {
  (ticks_to_read, nearly_full) = (each(0, 100), each(14, 19))
  var player = Player.new(7, :in_help)
  _ = player.press(" \x1b[A ")
  expect player.pass_ticks(20).contains("Thunk! A small potato, 15° at its heart")
  _ = player.pass_ticks(ticks_to_read)
  while player.app.game.stick.heat < 80_000 { _ = player.press("w") }
  _ = player.pass_ticks(ticks_to_read)

  expect player.press("\r").contains("This once, time waits for your first toss.")
  _ = player.press(" ")
  while player.pass_ticks(1).contains("Bo's potato\n") {
    if player.screen().gauge_under_potato() is some(gauge) and gauge.lit >= nearly_full {
      _ = player.press(" \x1b[A")
    }
  }

  expect player.screen().remark() == "On the plate! Bo will cut it open when supper ends."
  _ = player.call_supper()
  screen = player.screen()
  expect screen.seat_of("Bo").comment == `"Heavenly!"`
  expect screen.text(21)
    == "1 served, 0 dropped, 4 left in the ashes. Fluffy layers served: 5 of 25."
  expect screen.text(22) == "Everyone says they weren't that hungry anyway."
}
