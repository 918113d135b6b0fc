// Freezes a real pseudo-terminal under the built program, PROGRAM, without colors. Its buffer then
// takes a whole walk's frames, so only the missing answers can stop the game.
import exec
import net
import tasks
import extra/tui

// Plays the program's output on `screen` and answers it, until that shows `text`. Returns when it
// first did.
fn wait_for(terminal: net.Conn, edit screen: tui.Pane, text: Str) -> MonotonicTime {
  loop {
    output = tasks.limit_waits(10s, () => terminal.next()) catch _ { none }
    answers = screen.push(output else panic("it didn't show {text}, but {screen.frame(0).text()}"))
    seen_at = Clock.monotonic()
    terminal.add(answers.bytes)
    if screen.frame(0).text().contains(text) { return seen_at }
  }
}

fn main() {
  program = Env.get("PROGRAM") else panic("PROGRAM isn't set")
  options = exec.Start {
    input: :terminal,
    output: :terminal,
    rows: 24,
    columns: 80,
    settings: [exec.EnvVar { name: "NO_COLOR", value: "1" }],
    input_permit: exec.any_input(),
  }

  :started(child) = exec.start("{program} --seed 7", options) else panic("it didn't start")
  terminal = Exec.stream(child, :input) else panic("it has no terminal")
  var screen = tui.Pane.new(80, 24, 0)
  _ = wait_for(terminal, edit screen, "nobody remembers where")
  terminal.add(" \x1b[A\r ".bytes)
  _ = wait_for(terminal, edit screen, "[■■■■■■■■■■■■■■■")
  _ = tasks.sleep(3s)
  warned_at = wait_for(terminal, edit screen, "OW! TOSS!")
  warning = wait_for(terminal, edit screen, "rolls away") - warned_at
  if warning < 450ms { panic("the gauge showed full for only {warning}") }
  terminal.add("q".bytes)

  // Read to the end, since it can't end while the terminal's buffer is full.
  while tasks.limit_waits(10s, () => terminal.next()) is not none {}
  if not exec.wait_for_end(child) is :exited(0) { panic("it didn't end cleanly") }
}
