// Chooses which cuts have to be restarts, without trying every choice.
//
// This is Moore and Hodgson's rule for the fewest late jobs, run backward in time. The *slack* is
// the connections that are unused once every cut is made. It has to cover a redeploy's new total,
// and all that it and the later redeploys have yet to free. So this starts with the last cut, and
// works toward the first. Whenever one doesn't fit, a single restart is enough, and restarting the
// cut that frees the most leaves the most for the earlier ones.
import ./resize { Resize, max_pool, restart_order }
import ./service { max_services }

part proofs/restarts

pub data Choice { restarted: List<Resize>, redeployed: List<Resize> }

pub spec fn freed_by(cuts: [Resize]) -> Int { cuts.sum(cut => cut.freed()) }

// What's freed by the cuts whose new total is at least `total`.
pub spec fn freed_from(cuts: [Resize], total: Int) -> Int {
  cuts.sum(cut => if cut.new_total() >= total { cut.freed() } else { 0 })
}

// These can all be redeployed, smallest first, if every other cut is restarted.
pub spec fn all_fit(cuts: [Resize], slack: Int) -> Bool {
  every cut in cuts { freed_from(cuts, cut.new_total()) + cut.new_total() <= slack }
}

// `chosen` is some way to pick the redeploys from among `cuts`.
pub spec fn is_an_option(chosen: [Resize], cuts: [Resize], slack: Int) -> Bool {
  chosen.all_distinct(cut => cut) and chosen.all(cut => cuts.has(cut)) and all_fit(chosen, slack)
}

// `cuts` are in the order of their new totals.
pub fn choose_restarts(cuts: [Resize], slack: Int) -> Choice {
  proved require cuts.size <= max_services and every cut in cuts { cut.freed() > 0 }
  proved require every j in 0..cuts.size {
    every i in 0..j { cuts[i].new_total() <= cuts[j].new_total() }
  }

  claim never panics
  claim is_permutation(result.restarted + result.redeployed, cuts)
  claim all_fit(result.redeployed, slack)
  claim every other: [Resize] {
    if is_an_option(other, cuts, slack) { other.size <= result.redeployed.size }
  }

  // `redeployed` is kept in order, so that its last is the next to be restarted.
  var restarted = List<Resize>(), redeployed = List<Resize>(), yet_to_free = 0
  for at, cut in reverse cuts {
    invariant is_permutation(restarted + redeployed, cuts[at..])
    invariant yet_to_free == freed_by(redeployed) and frees_more_and_more(redeployed)
    invariant redeployed.is_empty() or at == 0 or yet_to_free + cuts[at - 1].new_total() <= slack
    invariant 0 <= yet_to_free <= (cuts.size - at) * max_pool

    // The redeploys so far are safe, and no other choice among these cuts does better.
    invariant all_fit(redeployed, slack)
    invariant is_unbeaten(redeployed, cuts[at..], slack)

    spec before = redeployed
    place = redeployed.partition_point(other => restart_order(cut) < restart_order(other))
    redeployed.insert(place, cut)
    yet_to_free += cut.freed()

    // These two steps only spare the prover a long search.
    prove before == before[..place] + before[place..]
    prove yet_to_free == freed_by(redeployed)

    if yet_to_free + cut.new_total() > slack {
      largest = redeployed.remove(redeployed.size - 1)
      yet_to_free -= largest.freed()
      restarted.push(largest)
    }

    prove redeployed == after_a_turn(before, place, cut, slack)
    proof a_turn_keeps_order(before, place, cut, slack)
    proof a_turn_keeps_the_fit(before, place, cut, slack)
    proof a_turn_stays_unbeaten(before, place, cuts[at..], slack)
  }

  Choice { restarted, redeployed }
}
