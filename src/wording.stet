// Puts refusals, unspent points, lots, envy and what came of a score sheet into words.
import ./envy { Opinion }
import ./family { Family, Refusal, points_spent }
import ./sheet { Reading, Refused }

pub fn refusal(reason: Refusal) -> Text {
  match reason {
    :name_taken(name) => "The name {name} is already in the table."
    :over_budget(cousin, most) => "{cousin} has only {points(most)} to put here."
    :no_cousins => "There are no cousins to divide among."
    :points_unspent(cousin, left) => "{cousin} still has {points(left)} to spend."
  }
}

fn points(count: Int) -> Text { count.with_noun("point", "points") }

// Returns a sentence for each cousin who has points left.
pub fn unspent(family: Family) -> List<Text> {
  claim result.is_empty()
    == every cousin in 0..family.cousins.size { points_spent(family.lots, cousin) == 100 }

  var sentences = List<Text>()
  for cousin, name in family.cousins {
    left = family.points_left(cousin)
    if left > 0 { sentences.push("{name} has {points(left)} left.") }
  }

  sentences
}

// A set goes by its first keepsake.
pub fn lot(family: Family, at: Size) -> Text {
  keepsakes = family.lots[at].keepsakes
  if keepsakes.size == 1 { return keepsakes[0].name }
  "{keepsakes[0].name} (set of {keepsakes.size})"
}

pub fn destination(family: Family, at: Size) -> Text {
  holder = family.lots[at].holder else panic("the lots are divided")
  "{lot(family, at)} goes to {family.cousins[holder]}"
}

// One cousin's envy of another.
pub data Grievance { judge: Size, holder: Size, text: Text, breaks_promise: Bool }

// There is such envy, and the grievance is right about whether it breaks the promise.
pub spec fn is_founded(grievance: Grievance, opinions: [List<Opinion>]) -> Bool {
  opinions.get(grievance.judge) is some(row)
    and row.get(grievance.holder) is some(opinion)
    and opinion.envy is not :content
    and grievance.breaks_promise == (opinion.envy is :beyond_one_lot(_))
}

// Describes all of the envy in a division, with whatever breaks the promise first.
pub fn grievances(family: Family, opinions: [List<Opinion>]) -> List<Grievance> {
  claim every each in result { is_founded(each, opinions) }
  claim every judge in 0..opinions.size {
    every holder in 0..opinions[judge].size {
      opinions[judge][holder].envy is :content
        or any each in result { each.judge == judge and each.holder == holder }
    }
  }

  var found = List<Grievance>()
  for judge, row in opinions {
    for holder, opinion in row {
      (best, breaks_promise) = match opinion.envy {
        :content => continue
        :within_one_lot(best) => (best, false)
        :beyond_one_lot(best) => (best, true)
      }

      envies = "{family.cousins[judge]} envies {family.cousins[holder]}, {opinion.theirs} points to {opinion.own}"
      link = if breaks_promise { "and still would" } else { "but wouldn't" }
      rest = opinion.theirs - family.lots[best].points(judge)
      text = "{envies}, {link} without {lot(family, best)}, at {rest} to {opinion.own}."
      found.push(Grievance { judge, holder, text, breaks_promise })
    }
  }

  found.sorted_by(grievance => not grievance.breaks_promise)
}

// Describes each way in which a division breaks the promise.
pub fn breaches(family: Family, opinions: [List<Opinion>]) -> List<Grievance> {
  claim every each in result { each.breaks_promise and is_founded(each, opinions) }
  claim every judge in 0..opinions.size {
    every holder in 0..opinions[judge].size {
      if opinions[judge][holder].envy is :beyond_one_lot(_) {
        any each in result { each.judge == judge and each.holder == holder }
      }
    }
  }

  grievances(family, opinions).filter(each => each.breaks_promise)
}

// A sentence, and any names that it leads up to.
pub data Remark { text: Text, names: List<Text> = [] }

pub fn Remark.as_sentence(self) -> Text {
  if @names.is_empty() { "{@text}." } else { "{@text}: {@names.join("; ")}." }
}

pub fn Remark.as_lines(self) -> List<Text> {
  var lines: List<Text> = [if @names.is_empty() { "{@text}." } else { "{@text}:" }]
  for name in @names { lines.push("  {name}") }
  lines
}

// Says nothing if there are no names.
fn listing(text: Str, names: [Text]) -> List<Remark> {
  if names.is_empty() { [] } else { [Remark { text, names }] }
}

pub fn no_sheet(cousin: Str, folder: Str, unreadable: [Text]) -> List<Remark> {
  [Remark { text: "There's no sheet for {cousin} in {folder}" }]
    + listing("Couldn't be read as text", unreadable)
}

pub fn rival_sheets(cousin: Str, folder: Str, files: [Text]) -> List<Remark> {
  listing("There's more than one sheet for {cousin} in {folder}, so none was read", files)
}

pub fn sheet_read(cousin: Str, file: Str, reading: Reading, has_changed: Bool) -> List<Remark> {
  outcome = if has_changed { "" } else { ", which changes nothing" }
  var remarks: List<Remark> = [Remark { text: "Read {cousin}'s sheet from {file}{outcome}" }]
  if reading.total != 100 {
    remarks.push(Remark { text: "Its numbers came to {reading.total}, and were scaled to 100" })
  }

  remarks
    + listing("Shrank to 0", reading.shrunk)
    + listing("Left out, so given 0", reading.left_out)
}

pub fn sheet_refused(file: Str, reason: Refused) -> Text {
  :bad_line(number, fault) =
    reason else return "Refused {file}: it's not filled in, since it has no number above 0."

  problem = match fault {
    :malformed => "a line needs brackets and then a keepsake's name, as in [30] Album"
    :bad_brackets =>
      `brackets can hold only a whole number from 0 to 100, and then "copy" or "no copy"`
    :unknown(name) => "{name} isn't in the table"
    :repeated(name) => "{name} is listed twice"
    :not_alone(name) => "{name} has something else beside it. Numbers go inside the brackets"
  }

  "Refused {file}, line {number}: {problem}."
}
