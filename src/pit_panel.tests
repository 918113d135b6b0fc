import ./screens { Screen, channels }

test "the thermometer fills from the bottom, and reaches each mark at that heat" {
  (mark, meaning) = each((70, "cooks"), (90, "ready"), (160, "chars"))
  reading = each(mark - 1, mark)
  screen =
    Screen.showing(:true_color, (edit picture) => draw_thermometer(edit picture, reading * 1000))
  is_lit = List.filled_by(20, y => channels(screen.pixel(64, 4 + y)).0 > 0x60)
  expect is_lit.is_sorted() and is_lit.count(lit => lit) == reading / 10

  top = 4 + (is_lit.find(true) else panic("nothing is lit"))
  if reading == mark { expect screen.text(top / 2) == "─ {mark}° {meaning}" }
}
