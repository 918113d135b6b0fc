import ./players { dig_up, juggle, pass_ticks, serve }
import ./score { Score }
import ./supper { Action }

test "the count says where each potato ended, and only plates score" {
  var game = Supper.new(1)
  pass_ticks(edit game, 2000)
  serve(edit game, :dev)
  dig_up(edit game, :bo)
  pass_ticks(edit game, 100)
  game.act(:call_supper)
  tally = Tally.of(game)
  expect tally == Tally { on_plates: [:dev], in_dirt: [:bo], in_ashes: [:ada, :cleo, :esme] }
  expect Score.of(game, :ordinary).points == game.potato_of(:dev).count(:fluffy) > 0
}

type Step = act(Action) | pause(u8) | fetch(Friend) | juggle_on

test "any play ends with five potatoes, none of which has uncooked" (seed: u8, steps: List<Step>) {
  var game = Supper.new(Int(seed))
  for step in steps {
    if game.is_over { break }
    before = copy game
    match step {
      :act(action) => game.act(action)
      :pause(ticks) => pass_ticks(edit game, Int(ticks))
      :fetch(friend) => if game.hands.walk is none and game.place_of(friend) is :buried(_) {
        dig_up(edit game, friend)
      }
      :juggle_on => juggle(edit game)
    }

    for friend in Friend.all {
      expect game.potato_of(friend).count(:raw) <= before.potato_of(friend).count(:raw)
      expect game.potato_of(friend).count(:burnt) >= before.potato_of(friend).count(:burnt)
    }
  }

  juggle(edit game)
  game.act(:call_supper)
  expect Tally.of(game).everyone().map(friend => Int(friend)).sorted() == [0, 1, 2, 3, 4]
}
