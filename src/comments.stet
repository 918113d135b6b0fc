// What the friends say of their own potatoes, and of the whole supper.
import ./orders { Order }
import ./potato { Potato, layer_count }
import ./score { Score, best_picky_points }
import ./supper { Place }

// `order` is none at an ordinary supper, and `points` is what this friend gives.
pub fn comment(place: Place, cut: Potato, order: Order?, points: Int) -> Str {
  match place {
    :on_plate if order is some(wanted) => picky_comment(cut, wanted, points)
    :on_plate => ordinary_comment(cut)
    :in_dirt => "Gritty."
    :buried(_) => "There it is."
    :in_hand => panic("supper never ends in the middle of a walk")
  }
}

fn ordinary_comment(cut: Potato) -> Str {
  (raw, burnt) = (cut.count(:raw), cut.count(:burnt))
  if raw > 0 and burnt > 0 { return "Both? How?" }
  if raw >= 3 { return "Is it a rock?" }
  if raw > 0 { return "Crunchy..." }
  if burnt >= 3 { return "Nice coal." }
  if burnt > 0 { "Smoky!" } else { "Heavenly!" }
}

fn picky_comment(cut: Potato, order: Order, points: Int) -> Str {
  if points == best_picky_points { return "Heavenly!" }
  if order.layers_as_ordered(cut) == layer_count { return "Bit cold." }
  if cut.count(:raw) > 0 { return "Crunchy..." }
  if order.finds_too_burnt(cut) { "Too burnt!" } else { "Too pale!" }
}

// Every score is scaled to one out of 25, and rounded down.
pub fn verdict_on(score: Score) -> Str { verdict(score.points * 25 / score.best) }

pub table verdict(out_of_25: Int) -> Str {
  0       => "Who brought the emergency sandwiches?"
  1..=9   => "Everyone says they weren't that hungry anyway."
  10..=16 => "Nothing that a lot of butter won't hide."
  17..=21 => "A fine supper. Someone gets out a guitar."
  22..=24 => "They'll talk about these potatoes for years."
  else    => "Perfect. The fire itself is proud of you."
}
