// Pairs the flags so that their total misfit is as small as it can be.
import ./lists { indexes_where }
import ./pairing { Pairing }
import ./reach { Target }

// A later flag that's inside an earlier flag's target.
data Candidate { later: Size, misfit: F64 }

// Calling a flag missing is as bad as finding it on the edge of its target.
const missing_misfit = 1.0

// This ends a tie between bidders. The total misfit is within this much a flag of the best.
const min_raise = 0.0001

pub fn pair_flags(edit pairing: Pairing, targets: [Target]) {
  claim only_flags_changed(old pairing, pairing)
  claim if is_within_reach(old pairing, targets) { is_within_reach(pairing, targets) }

  candidates =
    List.filled_by(targets.size, earlier => candidates_for(pairing, earlier, targets[earlier]))
  hold_auction(edit pairing, candidates)
}

pub spec fn only_flags_changed(was: Pairing, now: Pairing) -> Bool {
  now.before == was.before and now.after == was.after and every earlier, marker in was.before {
    marker.pole is none or now.partners[earlier] == was.partners[earlier]
  }
}

// Whether each paired flag was found inside its target.
pub spec fn is_within_reach(pairing: Pairing, targets: [Target]) -> Bool {
  every earlier, partner in pairing.partners {
    if partner is some(later) and pairing.before[earlier].pole is none {
      targets.get(earlier) is some(target) and target.misfit(pairing.after[later].at.vector()) < 1.0
    }
  }
}

fn candidates_for(pairing: Pairing, earlier: Size, target: Target) -> List<Candidate> {
  claim every choice in result {
    pairing.after.get(choice.later) is some(marker) and target.misfit(marker.at.vector()) < 1.0
  }

  var candidates = List<Candidate>()
  if not pairing.before[earlier].is_flag() { return candidates }
  for later, marker in pairing.after {
    misfit = target.misfit(marker.at.vector())
    if marker.is_flag() and misfit < missing_misfit { candidates.push(Candidate { later, misfit }) }
  }

  candidates
}

// This is Bertsekas's auction algorithm. Each unpaired flag takes the candidate whose misfit plus
// price is least, and raises that price until its second choice would do as well. Whoever it
// displaces bids again. Prices only rise, and nobody bids on one over 1, so the auction ends.
fn hold_auction(edit pairing: Pairing, candidates: [List<Candidate>]) {
  require candidates.size == pairing.before.size
  require every earlier, choices in candidates {
    choices.is_empty() or pairing.before[earlier].is_flag()
  }

  claim only_flags_changed(old pairing, pairing)
  claim only_candidates_joined(old pairing, pairing, candidates)

  var prices = List.filled(pairing.after.size, 0.0)
  var bidders = indexes_where(candidates, choices => not choices.is_empty())
  while bidders.pop() is some(bidder) {
    bid = best_bid(candidates[bidder], prices) else continue
    prices[bid.later] += bid.raise
    if pairing.join(bidder, bid.later) is some(displaced) { bidders.push(displaced) }
  }
}

spec fn only_candidates_joined(was: Pairing, now: Pairing, candidates: [List<Candidate>]) -> Bool {
  every earlier, partner in now.partners {
    if partner is some(later) and was.partners.get(earlier) != some(partner) {
      candidates.get(earlier) is some(choices) and any choice in choices { choice.later == later }
    }
  }
}

data Bid { later: Size, raise: F64 }

// Returns none if going missing is the best choice.
fn best_bid(choices: [Candidate], prices: [F64]) -> Bid? {
  claim if result is some(bid) {
    any choice in choices { choice.later == bid.later }
  }

  var best: Size? = none, best_cost = missing_misfit, second_cost = missing_misfit
  for choice in choices {
    cost = choice.misfit + prices[choice.later]
    second_cost = min(second_cost, max(cost, best_cost))
    if cost < best_cost {
      best = choice.later
      best_cost = cost
    }
  }

  Bid { later: try best, raise: second_cost - best_cost + min_raise }
}
