import extra/tui

fn at(time: Duration) -> MonotonicTime { MonotonicTime.distant_past() + time }

// Asks a terminal, and returns the cell that it will answer with.
fn ask_at(edit questions: Questions, time: Duration) -> (Int, Int) {
  var pane = tui.Pane.new(80, 24, 0), input = tui.InputParser.new(256)
  input.push(pane.push(questions.ask(at(time))))
  some(:answer(column, row)) = input.next() else panic("that wasn't read as an answer")
  (column, row)
}

fn answered_in(round_trip: Duration) -> Questions {
  var questions = Questions.new()
  cell = ask_at(edit questions, 0s)
  _ = questions.note_answer(cell, at(round_trip))
  questions
}

test "a terminal that has never answered isn't frozen" {
  var questions = Questions.new()
  _ = ask_at(edit questions, 0s)
  expect not questions.is_frozen(at(1h))
}

test "a terminal is frozen once it's half a second slower than usual, until it answers" {
  usual = each(1ms, 200ms, 900ms)
  var questions = answered_in(usual)
  cell = ask_at(edit questions, 2s)
  expect not questions.is_frozen(at(2499ms + usual)) and questions.is_frozen(at(2500ms + usual))
  _ = questions.note_answer(cell, at(9s))
  expect not questions.is_frozen(at(9s))
}

test "however many answers are lost, the next one ends the freeze" {
  var questions = answered_in(1ms)
  lost = each(1, 399, 400, 1000)
  for second in 1..=lost { _ = ask_at(edit questions, 1s * second) }
  cell = ask_at(edit questions, 1h)
  expect questions.is_frozen(at(1h))
  _ = questions.note_answer(cell, at(1h + 1ms))
  expect not questions.is_frozen(at(2h))
}

test "an answer to no open question changes nothing" {
  var questions = answered_in(1ms)
  _ = ask_at(edit questions, 1s)
  before = copy questions
  _ = questions.note_answer(each((0, 1), (70, 20)), at(5s))
  expect questions == before
}
