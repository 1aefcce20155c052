// The state of the interface, and what the user can do to it. This module knows nothing about the
// screen or the disk.
import cores
import unicode
import ./envy { Opinion }
import ./family {
  Family, Name, Place, Refusal, differs_only_for, is_most_wanted_first, keeps_equal_lots_in_order,
  points_spent,
}
import ./packing
import ./sheet { Reading }
import ./wording

// What a name is being asked for.
pub table Question | title: Str {
  new_keepsake     | "Add keepsakes"
  new_cousin       | "Add cousins"
  keepsake_name    | "Rename the keepsake"
  cousin_name      | "Rename the cousin"
}

// Text that's shown in place of the table. If it `can_undo`, it describes the latest change.
pub data Page {
  title: Text,
  paragraphs: List<Text>,
  is_printable: Bool = false,
  can_undo: Bool = false,
}

pub data Notice { text: Text = "", is_warning: Bool = false }

// A key that acts on two lots is pressed once on each. This is the first of them.
pub type Pick = tying(Size) | swapping(Size)

pub fn Pick.lot(self) -> Size {
  match self {
    :tying(lot) | :swapping(lot) => lot
  }
}

// Whether slow work ran to its end, even if that was a refusal, or a signal cut it short.
pub type Progress = finished | cut_short

// The table and the cursor as they were before a change.
data Step { family: Family, row: Size, column: Size }

pub type App {
  pub readonly family: Family,
  // How each cousin sees each share. It's empty until the lots are divided.
  pub readonly opinions: List<List<Opinion>>,
  // This goes up whenever the table changes.
  pub readonly revision: Int = 0,
  // The cursor, which is on a keepsake and a cousin whenever the table has any.
  pub readonly row: Size = 0,
  pub readonly column: Size = 0,
  // What has been typed into the cell, and not yet entered. It may not be a number.
  pub readonly entry: Text = "",
  pub readonly pick: Pick? = none,
  pub readonly question: Question? = none,
  pub page: Page? = none,
  pub answer: Text = "",
  pub notice: Notice = Notice {},
  past: List<Frozen<Step>> = [],
}
  // The envy that's shown is never out of date.
  claim @opinions == @family.opinions()

  // The table is saved whenever the revision moves on, so no change may leave that behind.
  claim every method {
    @revision > old @revision or (@revision == old @revision and @family == old @family)
  }

  // Every change can be undone, and doesn't cost an earlier one its turn.
  claim every method except [undo, adopt] {
    if @family == old @family {
      @past == old @past
    } else {
      @past.size == old @past.size + 1
        and @past[..@past.size - 1] == old @past
        and @past[@past.size - 1].family == old @family
    }
  }

pub fn App.new(take family: Family) -> App { App { opinions: family.opinions(), family } }

// Returns whether this run has made any change, even one that it then undid.
pub fn App.has_changed_table(self) -> Bool { @revision != 0 }

pub fn App.place(self) -> Place? { @family.places().get(@row) }

pub fn App.cousin(self) -> Size? {
  if @column < @family.cousins.size { @column } else { none }
}

pub fn App.tell(edit self, text: Str) { @notice = Notice { text } }

pub fn App.warn(edit self, text: Str) { @notice = Notice { text, is_warning: true } }

// The cursor stops at the table's edges.
pub fn App.move_by(edit self, rows: Int, columns: Int) {
  @row = (@row + rows).clamp(0, max(@family.places().size - 1, 0))
  @column = (@column + columns).clamp(0, max(@family.cousins.size - 1, 0))
}

// Every change to the table goes through here. If it's refused, this says why and returns false.
fn App.change(edit self, apply: fn(edit Family) fails Refusal) -> Bool {
  var changed = copy @family
  apply(edit changed) catch refusal {
    @warn(wording.refusal(refusal))
    return false
  }

  if changed == @family { return true }
  @past.push(Frozen.of(Step { family: @family, row: @row, column: @column }))
  @adopt(changed)
  true
}

fn App.adopt(edit self, take family: Family) {
  @opinions = family.opinions()
  @family = family
  @pick = none
  @revision += 1
  @move_by(0, 0)
}

pub fn App.undo(edit self) {
  claim if (old @past).last() is some(step) {
    @family == step.family and @past == (old @past)[..old @past.size - 1]
  } else {
    @family == old @family
  }

  step = @past.pop() else return @warn("There's nothing to undo.")
  (@row, @column) = (step.row, step.column)
  @adopt(step.family)
  @tell("Undone.")
}

pub fn App.type_in_cell(edit self, char: Char) {
  if @place() is none or @cousin() is none { return @warn("Add a cousin and a keepsake first.") }
  @entry.push_char(char)
}

pub fn App.cancel(edit self) {
  @entry.clear()
  @pick = none
}

// Puts any points that were typed into the cell, and returns false if they were refused.
pub fn App.enter_points(edit self) -> Bool {
  if @entry.is_empty() { return true }
  typed = replace(edit @entry, "")
  if typed.trim().parse_digits(10) is some(number) and Size.of(number) is some(points) {
    return @set_points(points)
  }

  @warn("Points are a whole number from 0 to 100, so {typed} wasn't entered.")
  false
}

// Takes back a key that was typed, or else clears the cell.
pub fn App.erase(edit self) {
  if @entry.pop() is none { _ = @set_points(0) }
}

pub fn App.nudge_points(edit self, step: Int) {
  mark = @family.keepsake(@place() else return).marks[@cousin() else return]
  if mark.points + step >= 0 { _ = @set_points(mark.points + step) }
}

fn App.set_points(edit self, points: Size) -> Bool {
  place = @place() else return false
  cousin = @cousin() else return false
  @change((edit family) => family.set_points(place, cousin, points))
}

pub fn App.remove_keepsake(edit self) {
  place = @place() else return
  @tell("Removed {@family.keepsake(place).name}. Press u to undo that.")
  _ = @change((edit family) => family.remove_keepsake(place))
}

pub fn App.remove_cousin(edit self) {
  cousin = @cousin() else return
  @tell("Removed {@family.cousins[cousin]}. Press u to undo that.")
  _ = @change((edit family) => family.remove_cousin(cousin))
}

pub fn App.ask(edit self, question: Question) {
  @answer = match question {
    :new_keepsake | :new_cousin => ""
    :keepsake_name => @family.keepsake(@place() else return).name
    :cousin_name => @family.cousins[@cousin() else return]
  }

  @question = question
}

pub fn App.stop_asking(edit self) {
  @question = none
  @notice = Notice {}
}

// New names are asked for one after another, until the answer is blank.
pub fn App.accept_answer(edit self) {
  question = @question else return
  typed: Text = unicode.trim(@answer)
  if typed.is_empty() { return @stop_asking() }
  name = Name.of(typed) else return @warn("A name can't hold tabs or other control characters.")

  (place, cousin) = (@place(), @column)
  is_accepted = @change((edit family) => match question {
    :new_keepsake => family.add_keepsake(name)
    :new_cousin => family.add_cousin(name)
    :keepsake_name => family.rename_keepsake(place else panic("its name was asked for"), name)
    :cousin_name => family.rename_cousin(cousin, name)
  })

  if not is_accepted { return }
  match question {
    :new_keepsake => @row = @family.places().size - 1
    :new_cousin => @column = @family.cousins.size - 1
    :keepsake_name | :cousin_name => return @stop_asking()
  }

  @answer.clear()
  @tell("Added {name}.")
}

pub fn App.tie(edit self) {
  place = @place() else return
  some(:tying(host)) = @pick else {
    @pick = :tying(place.lot)
    return
  }

  @pick = none
  if host == place.lot { return @tell("Nothing was tied, since that's the same lot.") }

  var set = host
  _ = @change((edit family) => set = family.tie(host, place.lot))
  @row = @family.places().find_last_where(each => each.lot == set) else panic("a lot isn't empty")
  @tell("Tied into one lot: {wording.lot(@family, set)}.")
}

pub fn App.untie(edit self) {
  place = @place() else return
  name = @family.keepsake(place).name
  if @family.lots[place.lot].keepsakes.size == 1 { return @warn("{name} isn't in a set.") }

  _ = @change((edit family) => family.untie(place))
  @row = @family.places().find(Place { lot: place.lot + 1, at: 0 }) else panic("it's just below")
  @tell("{name} is now a lot of its own.")
}

pub fn App.sort_by_total(edit self) {
  claim is_permutation(@family.lots, old @family.lots) and @family.cousins == old @family.cousins
  claim is_most_wanted_first(@family.lots)
  claim keeps_equal_lots_in_order(old @family.lots, @family.lots)

  // A pick names its lot by position, so one that outlasted a sort would act on the wrong lot.
  claim if is_most_wanted_first(old @family.lots) {
    @family == old @family
  } else {
    @pick is none and @row == 0
  }

  if @family.lots.is_empty() { return @warn("There's nothing to sort.") }
  before = @revision
  _ = @change((edit family) => family.sort_by_total())
  if @revision == before {
    return @tell("The table is already in that order, most wanted first.")
  }

  @row = 0
  @tell("The most wanted are now first. Press u to undo that.")
}

pub fn App.propose(edit self) -> Progress {
  claim result is :finished or @family == old @family

  // The search can take longer than a signal leaves, so it runs where one can interrupt it.
  before = copy @family
  outcome = cores.compute(() => divided(before)) catch refusal {
    @warn(wording.refusal(refusal))
    return :finished
  }

  proposed = outcome else return :cut_short
  _ = @change((edit family) => family = proposed)
  if before.is_divided() and before != @family {
    @tell("This is the program's proposal. Press u to get the last division back.")
  } else {
    @tell("This is the program's proposal.")
  }

  :finished
}

fn divided(take family: Family) -> Family {
  family.divide()
  family
}

const not_divided = "Nothing has been divided yet. Press p for a proposal."

// Gives the lot under the cursor to the cousin whose column it's in.
pub fn App.give(edit self) {
  if not @family.is_divided() { return @warn(not_divided) }
  lot = (@place() else return).lot
  cousin = @cousin() else return
  _ = @change((edit family) => family.give(lot, cousin))
  @tell("{wording.destination(@family, lot)}.")
}

pub fn App.swap(edit self) {
  if not @family.is_divided() { return @warn(not_divided) }
  second = (@place() else return).lot
  some(:swapping(first)) = @pick else {
    @pick = :swapping(second)
    return
  }

  @pick = none
  if @family.lots[first].holder == @family.lots[second].holder {
    return @warn("Nothing was swapped, since both go to the same cousin.")
  }

  _ = @change((edit family) => family.swap(first, second))
  @tell("{wording.destination(@family, first)}, and {wording.destination(@family, second)}.")
}

pub fn App.explain_envy(edit self) {
  if not @family.is_divided() { return @warn(not_divided) }
  paragraphs = wording.grievances(@family, @opinions).map(grievance => {
    "{if grievance.breaks_promise { "! Promise broken:" } else { "*" }} {grievance.text}"
  })

  if paragraphs.is_empty() {
    return @tell("Every cousin likes their own share at least as well as any other.")
  }

  @page = Page { title: "Who envies whom, by their own points", paragraphs }
}

pub fn App.toggle_copy(edit self) {
  place = @place() else return
  cousin = @cousin() else return
  (who, what) = (@family.cousins[cousin], @family.keepsake(place).name)
  if @family.lots[place.lot].holder == cousin { return @warn("{who} gets the original of {what}.") }

  is_wanted = not @family.keepsake(place).marks[cousin].is_copy_wanted()
  _ = @change((edit family) => family.choose_copy(place, cousin, is_wanted))
  @tell("{who} {if is_wanted { "wants a copy" } else { "wants no copy" }} of {what}.")
}

pub fn App.show_lists(edit self) {
  if not @family.is_divided() { return @warn(not_divided) }
  text = packing.pages(@family).join("\n\n")
  @page = Page {
    title: "Lists to print",
    paragraphs: text.lines().map(line => Text(line)),
    is_printable: true,
  }
}

// Replaces a cousin's marks with those in the text of their sheet, or fails if that's refused.
pub fn App.apply_sheet(edit self, cousin: Size, text: Str) -> Reading {
  require cousin < @family.cousins.size

  // It changes only that cousin's marks, and leaves them with exactly a hundred spent.
  claim if sheet.interpret returned _ {
    differs_only_for(cousin, old @family, @family) and points_spent(@family.lots, cousin) == 100
  } else {
    @family == old @family
  }

  reading = sheet.interpret(@family, cousin, text)
  _ = @change((edit family) => family.set_column(cousin, reading.marks))
  reading
}

// Describes the cell under the cursor, with its names in full, since the table may cut them short.
pub fn App.cell_description(self) -> Text? {
  (place, cousin) = (try @place(), try @cousin())
  (lot, keepsake) = (@family.lots[place.lot], @family.keepsake(place))
  values = "{@family.cousins[cousin]} values"
  holder = lot.holder else return "{values} {keepsake.name} at {keepsake.marks[cousin].points}."

  what = if lot.keepsakes.size == 1 { "it" } else { "its set" }
  "{keepsake.name} goes to {@family.cousins[holder]}. {values} {what} at {lot.points(cousin)}."
}

// Suggests the next step, if there is one.
pub fn App.hint(self) -> Text? {
  match @pick {
    some(:tying(lot)) => return "Press t on what belongs with {wording.lot(@family, lot)}, or Esc."
    some(:swapping(lot)) =>
      return "Press s on the lot to swap for {wording.lot(@family, lot)}, or Esc."
    none => {}
  }

  if @family.cousins.is_empty() { return "Press A to add the cousins." }
  if @family.lots.is_empty() {
    return "Press a to add the albums, portraits and photographs."
  }

  if @family.points_left(@column) > 0 {
    return "Type {@family.cousins[@column]}'s points down this column: more for what matters more."
  }

  for cousin, name in @family.cousins {
    if @family.points_left(cousin) > 0 { return "Move to {name}'s column, which has points left." }
  }

  if not @family.is_divided() { return "Everyone's points are in. Press p for a proposal." }
  none
}
