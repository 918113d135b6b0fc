// How to play. It's the first screen, and also the one for a pause.
import ./picture { Picture, cream, gold, mix, muted, night, speckle }
import ./scenery { ember_color, jacket }

const title = "H O T   P O T A T O   S U P P E R"
const story = "Five friends each buried a potato, and nobody remembers where."

const advice = [
  ("FIND", "Move with the arrows and probe with Space. A blue number"),
  ("", "counts the potatoes in the eight patches around it."),
  ("", "A ? is a potato with no reading: probe until the stick settles."),
  ("COOK", "Press r and move to rake embers on or off a potato. Ash near"),
  ("", "180° is just right. Probe again: the heart is ready near 90°."),
  ("", "A lifted potato goes on cooking until it has cooled."),
  ("", "Press w to wait: five seconds pass at once."),
  ("JUGGLE", "Dig with Enter. You walk only while you hold the potato, so"),
  ("", "hang on, but toss with Space before the palm's gauge fills."),
  ("", "Every catch stings. Up blows on your free hand."),
]

const picky_advice = [
  ("ORDERS", "Fluffy is five fluffy layers. Crispy is a burnt skin, and"),
  ("", "charred is a burnt skin and outer layer, with the rest fluffy."),
  ("", "Ash above about 220° burns a skin in good time. A probe tells"),
  ("", "whose potato it is and, once settled, how many layers are burnt."),
  ("HOT", "A plate is hot while its potato's heart is at 80° or more."),
  ("", "What scores is whether it's hot at the moment when supper ends."),
  ("POINTS", "Only plates earn: 1 for each layer that's as ordered, 3 more"),
  ("", "if all five are, and 2 more if it's hot. The best score is 50."),
]

pub fn draw(edit picture: Picture) {
  picture.center(40, 0, title, gold)
  picture.oval(22, 9, (36, 7), (x, y, out) => {
    if speckle(x, y) > 0.3 + 0.6 * out {
      ember_color(x, y, 0)
    } else {
      mix(0x7e2f1c, night, out * 0.7)
    }
  })

  picture.oval(33, 3, (14, 9), (x, y, out) => {
    mix(jacket, night, 0.4 * out * out + if speckle(x, y, 5) < 0.1 { 0.3 } else { 0.0 })
  })

  picture.center(40, 8, story)
  picture.center(40, 9, "Get them to their plates, fluffy right through, before the fire dies.")
  var row = 10
  for (topic, line) in advice {
    if not topic.is_empty() { row += 1 }
    draw_advice(edit picture, row, topic, line)
    row += 1
  }
}

// This does without the picture and the gaps, to fit on one page.
pub fn draw_picky(edit picture: Picture) {
  picture.center(40, 0, title, gold)
  picture.center(40, 2, story)
  picture.center(40, 3, "They're picky: serve them cooked to order, and hot, before the fire dies.")
  var row = 5
  for (topic, line) in advice[..] + picky_advice[..] {
    draw_advice(edit picture, row, topic, line)
    row += 1
  }
}

fn draw_advice(edit picture: Picture, row: Int, topic: Str, line: Str) {
  picture.write(5, row, topic, gold)
  picture.write(13, row, line, mix(cream, muted, 0.4))
}
