// How to play. It's the first screen, and also the one for a pause.
import ./picture { Picture, cream, gold, mix, muted, night, speckle }
import ./pit_scene { ember_color, jacket }

const advice = [
  ("FIND", "Move with the arrows and probe with Space. A blue number"),
  ("", "counts the potatoes in the eight patches around it."),
  ("", "A ? is a potato with no reading: probe until the stick settles."),
  ("COOK", "Press r and move to rake embers on or off a potato. Ash near"),
  ("", "180° is just right. Probe again: the heart is ready near 90°."),
  ("", "A lifted potato goes on cooking until it has cooled."),
  ("JUGGLE", "Dig with Enter. You walk only while you hold the potato, so"),
  ("", "hang on, but toss with Space before the palm's gauge fills."),
  ("", "Every catch stings. Up blows on your free hand."),
]

pub fn draw(edit picture: Picture) {
  picture.center(40, 0, "H O T   P O T A T O   S U P P E R", gold)
  picture.oval(22, 9, (36, 7), (x, y, out) => {
    if speckle(x, y) > 0.3 + 0.6 * out {
      ember_color(x, y, 0)
    } else {
      mix(0x7e2f1c, night, out * 0.7)
    }
  })

  picture.oval(33, 3, (14, 9), (x, y, out) => {
    mix(jacket, night, 0.4 * out * out + if speckle(x, y, 5) < 0.1 { 0.3 } else { 0.0 })
  })

  picture.center(40, 8, "Five friends each buried a potato, and nobody remembers where.")
  picture.center(40, 9, "Get them to their plates, fluffy right through, before the fire dies.")
  var row = 10
  for (topic, line) in advice {
    if not topic.is_empty() { row += 1 }
    picture.write(5, row, topic, gold)
    picture.write(13, row, line, mix(cream, muted, 0.4))
    row += 1
  }
}
