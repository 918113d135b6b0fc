// The panel beside the pit: the stick's thermometer, and the list of friends.
import ./friends { Friend }
import ./heat { Heat, degrees }
import ./orders { Kind }
import ./picture { Picture, Rgb, alarm, cream, fraction, gold, gradient, muted }
import ./supper { Supper }

const panel_left = 63
const stick_colors: [Rgb] = [0x6f9fd0, 0x9fc8c0, 0xffe9a0, 0xffb040, 0xff6a30, 0xff3a30]

pub fn draw(edit picture: Picture, game: Supper, kind: Kind) {
  draw_thermometer(edit picture, game.stick.heat)
  draw_friends(edit picture, game, kind)
}

// Each pixel of the stick is ten degrees.
fn draw_thermometer(edit picture: Picture, reading: Heat) {
  picture.write(panel_left, 0, "Stick", muted)
  picture.write(panel_left + 6, 0, "{degrees(reading)}°", heat_color(degrees(reading)))
  picture.fill(panel_left, 4, (3, 20), (_, y) => {
    mark = 200 - 10 * y
    if degrees(reading) >= mark { heat_color(mark) } else { 0x33261e }
  })

  for (mark, meaning) in [(160, "chars"), (90, "ready"), (70, "cooks")] {
    picture.write(panel_left + 3, 2 + (200 - mark) / 20, "─ {mark}° {meaning}", heat_color(mark))
  }
}

fn heat_color(mark: Int) -> Rgb { gradient(stick_colors, fraction(mark, 220)) }

fn draw_friends(edit picture: Picture, game: Supper, kind: Kind) {
  for at, friend in Friend.all {
    (mood, color) = match game.place_of(friend) {
      :buried(_) | :in_hand if kind is :picky(orders) => (orders.order_of(friend).name, cream)
      :buried(_) | :in_hand => ("hungry", muted)
      :on_plate if kind is :ordinary => ("served", gold)
      :on_plate if game.has_hot_plate(friend) => ("hot", gold)
      :on_plate => ("not hot", muted)
      :in_dirt => ("dropped", alarm)
    }

    picture.write(panel_left, 14 + at, friend.title, friend.shirt)
    picture.write(panel_left + 6, 14 + at, mood, color)
  }
}
