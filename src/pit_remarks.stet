// The lines below the pit, which say what has just happened or what the stick has found.
import ./heat { degrees }
import ./orders { Kind, Orders }
import ./picture { Picture, alarm, cream }
import ./supper { Supper }

pub fn draw(edit picture: Picture, game: Supper, kind: Kind) {
  picture.write(2, 20, remark(game), if game.news is :fumbled(_) { alarm } else { cream })
  if kind is :picky(orders) { picture.write(2, 21, picky_remark(game, orders)) }
}

fn remark(game: Supper) -> Text {
  match game.news {
    :served(friend) => "On the plate! {friend.title} will cut it open when supper ends."
    :fumbled(friend) => "Ow! {friend.title}'s potato rolls away into the dirt."
    :empty_hole => "Only ash, and you've let some heat out."
    :quiet => match game.stick.pose {
      :raking => "The rake is down, and drags the embers wherever you move."
      :probing => probe_remark(game)
      :raised => "Still buried: {game.buried_count().with_noun("potato", "potatoes")}."
    }
  }
}

fn probe_remark(game: Supper) -> Text {
  spot = game.stick.spot
  if game.owner_at(:buried(spot)) is some(friend) {
    build = game.potato_of(friend).build
    ash = degrees(game.pit.heat_at(spot))
    return match game.live_reading() {
      some(heat) => "Thunk! A {build} potato, {degrees(heat)}° at its heart, in ash at {ash}°."
      none => "Thunk! A {build} potato, in ash at {ash}°. The stick is still settling."
    }
  }

  match game.lumps_around(spot) {
    0 => "Just ash, here and in the patches all around."
    lumps => "Just ash, but you feel {lumps.with_noun("lump", "lumps")} in the patches all around."
  }
}

// The second line of the remark, which is only for a probe in a potato.
fn picky_remark(game: Supper, orders: Orders) -> Text {
  if game.stick.pose is not :probing { return "" }
  friend = game.owner_at(:buried(game.stick.spot)) else return ""
  whose = "It's {friend.title}'s, ordered {orders.order_of(friend)}."
  if game.live_reading() is none { return whose }

  burnt = game.potato_of(friend).count(:burnt)
  "{whose} It has {burnt.with_noun("burnt layer", "burnt layers")} right now."
}
