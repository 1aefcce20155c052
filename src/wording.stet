// Puts refusals, lots and envy into words.
import ./envy { Opinion }
import ./family { Family, Refusal }

pub fn refusal(reason: Refusal) -> Text {
  match reason {
    :name_taken(name) => "The name {name} is already in the table."
    :over_budget(cousin, most) => "{cousin} has only {points(most)} to put here."
    :no_cousins => "There are no cousins to divide among."
    :points_unspent(cousin, left) => "{cousin} still has {points(left)} to spend."
  }
}

fn points(count: Int) -> Text { count.with_noun("point", "points") }

// A set goes by its first keepsake.
pub fn lot(family: Family, at: Size) -> Text {
  keepsakes = family.lots[at].keepsakes
  if keepsakes.size == 1 { return keepsakes[0].name }
  "{keepsakes[0].name} (set of {keepsakes.size})"
}

pub fn destination(family: Family, at: Size) -> Text {
  holder = family.lots[at].holder else panic("the lots are divided")
  "{lot(family, at)} goes to {family.cousins[holder]}"
}

// One cousin's envy of another.
pub data Grievance { text: Text, breaks_promise: Bool }

// Describes all of the envy in a division, with whatever breaks the promise first.
pub fn grievances(family: Family, opinions: [List<Opinion>]) -> List<Grievance> {
  var found = List<Grievance>()
  for judge, row in opinions {
    for holder, opinion in row {
      (best, breaks_promise) = match opinion.envy {
        :content => continue
        :within_one_lot(best) => (best, false)
        :beyond_one_lot(best) => (best, true)
      }

      envies = "{family.cousins[judge]} envies {family.cousins[holder]}, {opinion.theirs} points to {opinion.own}"
      link = if breaks_promise { "and still would" } else { "but wouldn't" }
      rest = opinion.theirs - family.lots[best].points(judge)
      text = "{envies}, {link} without {lot(family, best)}, at {rest} to {opinion.own}."
      found.push(Grievance { text, breaks_promise })
    }
  }

  found.sorted_by(grievance => not grievance.breaks_promise)
}
