// The sentences that the screen shows.
import ./family { Family, Refusal }

pub fn refusal(reason: Refusal) -> Text {
  match reason {
    :name_taken(name) => "The name {name} is already in the table."
    :over_budget(cousin, most) => "{cousin} has only {points(most)} to put here."
    :no_cousins => "There are no cousins to divide among."
    :points_unspent(cousin, left) => "{cousin} still has {points(left)} to spend."
  }
}

fn points(count: Int) -> Text { count.with_noun("point", "points") }

// A set goes by its first keepsake.
pub fn lot(family: Family, at: Size) -> Text {
  keepsakes = family.lots[at].keepsakes
  if keepsakes.size == 1 { return keepsakes[0].name }
  "{keepsakes[0].name} (set of {keepsakes.size})"
}
