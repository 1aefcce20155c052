// The sentences that the screen shows.
import ./family { Refusal }

pub fn refusal(reason: Refusal) -> Text {
  match reason {
    :name_taken(name) => "The name {name} is already in the table."
    :over_budget(cousin, most) => "{cousin} has only {points(most)} to put here."
    :no_cousins => "There are no cousins to divide among."
    :points_unspent(cousin, left) => "{cousin} still has {points(left)} to spend."
  }
}

fn points(count: Int) -> Text { count.with_noun("point", "points") }
