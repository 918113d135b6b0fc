// Which scene the screen shows, and what each key does.
import extra/term_ui as ui
import extra/tui { Key }
import ./app { App }
import ./hands { Walk }
import ./picture { Picture }
import ./pit_scene
import ./supper { Action, ticks_per_second }
import ./walk_scene

const tick = 1s / ticks_per_second

const pit_keys: [(Key, Action)] = [
  (:left, :move(:left)),
  (:right, :move(:right)),
  (:up, :move(:up)),
  (:down, :move(:down)),
  (:char(' '), :probe),
  (:char('r'), :switch_rake),
  (:enter, :dig),
]

// An arrow tosses only toward the free hand.
fn walk_keys(walk: Walk) -> List<(Key, Action)> {
  [(:char(' '), :toss), (if walk.side is :left { :right } else { :left }, :toss), (:up, :blow)]
}

// This runs again after every key or timer, so the state changes only inside a handler.
pub fn show(edit app: App) {
  if ui.is_pressed(:char('q')) { ui.quit() }
  keys = if app.game.hands.walk is some(walk) { walk_keys(walk) } else { copy pit_keys }
  for (key, action) in keys {
    if ui.is_pressed(key) { app.game.act(action) }
  }

  if ui.every("tick", tick) { app.game.tick() }
  ui.canvas((edit frame) => scene(app).draw(edit frame, app.has_color))
}

fn scene(app: App) -> Picture {
  var picture = Picture.new()
  match app.game.hands.walk {
    some(walk) => walk_scene.draw(edit picture, app.game, walk)
    none => pit_scene.draw(edit picture, app.game)
  }

  picture.write_keys(23, [("q", "quit")])
  picture
}
