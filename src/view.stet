// Which scene the screen shows, and what each key does.
import extra/term_ui as ui
import extra/tui { Key }
import ./app { App }
import ./hands { Walk }
import ./picture { Picture, muted }
import ./pit_scene
import ./supper { Action, ticks_per_second }
import ./table_scene
import ./walk_scene

const tick = 1s / ticks_per_second

const pit_keys: [(Key, Action)] = [
  (:left, :move(:left)),
  (:right, :move(:right)),
  (:up, :move(:up)),
  (:down, :move(:down)),
  (:char(' '), :probe),
  (:char('r'), :switch_rake),
  (:enter, :dig),
  (:char('c'), :call_supper),
]

// An arrow tosses only toward the free hand.
fn walk_keys(walk: Walk) -> List<(Key, Action)> {
  [(:char(' '), :toss), (if walk.side is :left { :right } else { :left }, :toss), (:up, :blow)]
}

// This runs again after every key or timer, so the state changes only inside a handler.
pub fn show(edit app: App) {
  if ui.is_pressed(:char('q')) { ui.quit() }
  keys = if app.game.hands.walk is some(walk) { walk_keys(walk) } else { copy pit_keys }
  for (key, action) in keys {
    if ui.is_pressed(key) { app.game.act(action) }
  }

  if app.has_counted() {
    if ui.is_pressed(:char('n')) { app.light_another_fire() }
  } else if ui.every("tick", tick) {
    app.tick()
  }

  ui.canvas((edit frame) => scene(app).draw(edit frame, app.has_color))
}

fn scene(app: App) -> Picture {
  var picture = Picture.new()
  if app.game.is_over {
    table_scene.draw(edit picture, app.game, app.ticks_since_supper)
    if app.has_counted() { picture.write_keys(23, [("n", "new fire"), ("q", "quit")]) }
    picture.center(66, 23, "seed {app.seed}", muted)
  } else if app.game.hands.walk is some(walk) {
    walk_scene.draw(edit picture, app.game, walk)
    picture.write_keys(23, [("q", "quit")])
  } else {
    pit_scene.draw(edit picture, app.game)
    picture.write_keys(23, [("c", "call supper now"), ("q", "quit")])
  }

  picture
}
