// The third step of a proposal. It eases what envy is left, by trades that keep the promise and
// leave no more cousins out.
part of proposal

// Each step leads to a better division, so this ends.
fn ease_envy(scores: Scores, edit holders: List<Size>) {
  proved require is_sound(scores, holders)
  claim is_sound(scores, holders)

  loop { holders = find_less_envy(scores, holders) else return }
}

// Looks for a better division in which an envious cousin takes one lot from the share that they
// envy, perhaps for one of their own.
fn find_less_envy(scores: Scores, holders: [Size]) -> List<Size>? {
  proved require is_division(scores, holders)
  claim if result is some(eased) {
    is_division(scores, eased) and keeps_promise(scores, eased) and wastes_nothing(scores, eased)
  }

  claim if result is some(eased) { served_count(scores, eased) >= served_count(scores, holders) }

  current = rate(scores, holders)
  for lot, holder in holders {
    for judge in 0..scores.cousin_count {
      if scores.lots[lot][judge] == 0 { continue }
      if opinion(scores, holders, judge, holder).envy is :content { continue }

      var taken = copy holders
      taken[lot] = judge
      if rate(scores, taken).is_better_than(current) and is_fair_without_waste(scores, taken) {
        return taken
      }

      for offered, owner in holders {
        if owner != judge or scores.lots[offered][holder] == 0 { continue }
        var swapped = copy taken
        swapped[offered] = holder
        if rate(scores, swapped).is_better_than(current)
            and is_fair_without_waste(scores, swapped) {
          return swapped
        }
      }
    }
  }

  none
}
