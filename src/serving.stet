// A cousin is served by a division that gives them a lot that they gave points to.
import ./envy { Scores, is_division, worth }

pub spec fn is_served(scores: Scores, holders: [Size], cousin: Int) -> Bool {
  worth(scores, holders, cousin, cousin) > 0
}

pub spec fn served_count(scores: Scores, holders: [Size]) -> Int {
  range_list(0, scores.cousin_count).count(cousin => is_served(scores, holders, cousin))
}

// No division at all serves more cousins, even one that breaks the promise.
pub spec fn serves_most(scores: Scores, holders: [Size]) -> Bool {
  every other: List<Size> {
    if is_division(scores, other) { served_count(scores, other) <= served_count(scores, holders) }
  }
}
