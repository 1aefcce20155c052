// The program's own division. It takes four steps, each of which has a file in proposal/, with its
// proofs below its code.
import random
import ./envy {
  Scores, is_division, is_fair_to, keeps_promise, opinion, own_values, part, score, share_value,
  worth,
}
import ./serving { is_served, serve_one_more, served_count, serves_most }

part proposal/rules, proposal/rating, proposal/unwanted
part proposal/search, proposal/settling, proposal/easing, proposal/free_trades

// Returns the cousin who gets each lot. The same scores always give the same division.
pub fn propose(scores: Scores) -> List<Size> {
  require scores.cousin_count > 0
  claim is_division(scores, result)
  claim keeps_promise(scores, result)
  claim wastes_nothing(scores, result)
  claim serves_most(scores, result)
  claim leaves_no_free_trade(scores, result)

  // The claims rest on the steps after the search, so the search is free to change.
  var holders = best_attempt(scores)
  settle_and_serve(scores, edit holders)
  ease_envy(scores, edit holders)
  make_free_trades(scores, edit holders)
  holders
}
