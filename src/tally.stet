// The final count, of where each potato ended.
must only panic explicitly

import ./friends { Friend, friend_count }
import ./supper { Supper }

// The owners of the potatoes that ended in each place.
pub data Tally { on_plates: List<Friend>, in_dirt: List<Friend>, in_ashes: List<Friend> }

pub fn Tally.of(game: Supper) -> Tally {
  require game.is_over
  claim never panics

  // Every potato is counted exactly once, and where it really is.
  claim every friend: Friend { result.everyone().count(each => each == friend) == 1 }
  claim result.everyone().size == friend_count
  claim every friend in result.on_plates { game.place_of(friend) is :on_plate }
  claim every friend in result.in_dirt { game.place_of(friend) is :in_dirt }
  claim every friend in result.in_ashes { game.place_of(friend) is :buried(_) }

  var tally = Tally { on_plates: [], in_dirt: [], in_ashes: [] }
  for at, friend in Friend.all {
    invariant every other: Friend {
      tally.everyone().count(each => each == other) == if Int(other) < at { 1 } else { 0 }
    }

    invariant tally.everyone().size == at

    match game.place_of(friend) {
      :on_plate => tally.on_plates.push(friend)
      :in_dirt => tally.in_dirt.push(friend)
      :buried(_) => tally.in_ashes.push(friend)
      :in_hand => panic("supper never ends in the middle of a walk")
    }
  }

  tally
}

pub fn Tally.everyone(self) -> List<Friend> { @on_plates + @in_dirt + @in_ashes }
