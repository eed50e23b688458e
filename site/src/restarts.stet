// Chooses which cuts have to be restarts, without trying every choice.
//
// This is Moore and Hodgson's rule for the fewest late jobs, run backward in time. A redeploy needs
// room for its new total, and for all that it and the later redeploys have yet to free. So it
// starts with the last cut, and works toward the first. Whenever one doesn't fit, a single restart
// is enough, and restarting the cut that frees the most leaves the most room for the earlier ones.
import ./change { Change, restart_order }

pub data Choice { restarted: List<Change>, redeployed: List<Change> }

// `cuts` are in the order of their new totals, and `room` is what's free once they're all made.
pub fn choose_restarts(cuts: [Change], room: Int) -> Choice {
  // `redeployed` is kept in order, so that its last is the next to be restarted.
  var restarted = List<Change>(), redeployed = List<Change>(), yet_to_free = 0
  for cut in reverse cuts {
    place = redeployed.partition_point(other => restart_order(cut) < restart_order(other))
    redeployed.insert(place, cut)
    yet_to_free += cut.freed()
    if yet_to_free + cut.new_total() > room {
      largest = redeployed.remove(redeployed.size - 1)
      yet_to_free -= largest.freed()
      restarted.push(largest)
    }
  }

  Choice { restarted, redeployed }
}
