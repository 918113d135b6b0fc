// Which scene the screen shows, and what each key does.
import extra/term_ui as ui
import extra/tui { Key }
import ./app { App }
import ./hands { Walk }
import ./help_scene
import ./pace { Mode }
import ./picture { Picture, gold, muted, screen_columns, screen_rows }
import ./pit_scene
import ./supper { Action }
import ./table_scene
import ./walk_scene

const pit_keys: [(Key, Action)] = [
  (:left, :move(:left)),
  (:right, :move(:right)),
  (:up, :move(:up)),
  (:down, :move(:down)),
  (:char(' '), :probe),
  (:char('r'), :switch_rake),
  (:enter, :dig),
  (:char('c'), :call_supper),
]

// An arrow tosses only toward the free hand.
fn walk_keys(walk: Walk) -> List<(Key, Action)> {
  [(:char(' '), :toss), (if walk.side is :left { :right } else { :left }, :toss), (:up, :blow)]
}

// This runs again after every key or timer, so the state changes only inside a handler.
pub fn show(edit app: App) {
  if ui.is_pressed(:char('q')) { ui.quit() }
  ui.with_size((columns, rows) => {
    mode = pace.mode(app, (columns, rows))
    handle_keys(edit app, mode)
    if mode is :playing { pace.run_clock(edit app) }
    pace.note_gauge(app, (columns, rows))
    if mode is :too_small {
      ui.text("Paused. Supper needs {screen_columns} columns and {screen_rows} rows. q quits.")
    } else {
      ui.canvas((edit frame) => scene(app).draw(edit frame, app.palette))
    }
  })
}

fn handle_keys(edit app: App, mode: Mode) {
  match mode {
    :too_small => {}
    :in_help => if ui.is_pressed(:char(' ')) or ui.is_pressed(:char('p')) { app.is_paused = false }
    :counted => {
      if ui.is_pressed(:char('n')) { app.light_another_fire() }
      if ui.is_pressed(:char('k')) { app.switch_kind() }
    }
    :playing => {
      keys = if app.game.hands.walk is some(walk) { walk_keys(walk) } else { copy pit_keys }
      for (key, action) in keys {
        if ui.is_pressed(key) { app.act(action) }
      }

      if ui.is_pressed(:char('w')) and pace.may_wait() { app.wait() }
      if ui.is_pressed(:char('p')) { app.is_paused = true }
    }
  }
}

fn scene(app: App) -> Picture {
  var picture = Picture.new()
  if app.is_paused {
    if app.is_picky { help_scene.draw_picky(edit picture) } else { help_scene.draw(edit picture) }
    picture.write_keys(23, [("Space", "play"), ("q", "quit")])
  } else if app.game.is_over {
    table_scene.draw(edit picture, app.game, app.ticks_since_supper, app.kind())
    if app.has_counted() {
      other_kind = if app.is_picky { "ordinary supper" } else { "picky supper" }
      picture.write_keys(23, [("n", "new fire"), ("k", other_kind), ("q", "quit")])
    }

    if app.is_picky {
      picture.center(63, 23, "picky seed {app.seed}", muted)
    } else {
      picture.center(66, 23, "seed {app.seed}", muted)
    }
  } else if app.game.hands.walk is some(walk) {
    walk_scene.draw(edit picture, app.game, walk, app.kind())
    if app.awaits_first_toss() {
      picture.center(40, 9, "Toss with Space before a gauge fills, and blow with Up.")
      picture.center(40, 10, "This once, time waits for your first toss.", gold)
    }

    picture.write_keys(23, [("p", "pause"), ("q", "quit")])
  } else {
    pit_scene.draw(edit picture, app.game, app.palette, app.kind())
    picture.write_keys(23, [("c", "call supper now"), ("p", "pause and help"), ("q", "quit")])
  }

  picture
}
