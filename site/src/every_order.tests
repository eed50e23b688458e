// A slow model of the rollout, from the ticket's words. It finds the restarts by trying every order
// and kind of step, and calls none of the page's code. Its `shares` are in the services' order.
import ./service { Service }

// A restart has no peak.
pub data Move { name: Text, instances: Int, from: Int, to: Int, peak: Int? = none, after: Int = 0 }

fn Move.freed(self) -> Int { @instances * (@from - @to) }

fn Move.lower_name(self) -> Text { @name.lower_ascii() }

// This is none while any size is blank.
pub fn pools_today(services: [Service]) -> Int? {
  var total = 0
  for service in services { total += service.instances * try service.today }

  total
}

pub fn rollout(services: [Service], shares: [Int], limit: Int) -> List<Move> {
  var pools = pools_today(services) else return []
  moves = List
    .filled_by(shares.size, at => {
      Service { name, instances, today, .. } = services[at]
      Move { name, instances, from: today else panic("{name} is blank"), to: shares[at] }
    })
    .filter(move => move.from != move.to)

  restarts = safe_restarts(moves, pools, limit).min_by(chosen => {
    (chosen.size, -chosen.sum(move => move.freed()), chosen.map(it => it.lower_name()).sorted())
  }) else panic("no order is safe")

  var order = restarts.sorted_by(move => (-move.freed(), move.lower_name()))
  order += moves
    .filter(move => not restarts.has(move))
    .sorted_by(move => (move.to > move.from, move.instances * move.to, move.lower_name()))
  for edit move in order {
    if not restarts.has(move) { move.peak = pools + move.instances * move.to }
    pools -= move.freed()
    move.after = pools
  }

  order
}

type Fate = waiting | restarted | redeployed

// Gives the restarts of each safe order. Orders that have reached the same point are followed once.
fn safe_restarts(moves: [Move], at_first: Int, limit: Int) -> List<List<Move>> {
  positions = List.filled_by(moves.size, at => Int(at))
  var reached: List<List<Fate>> = [List.filled(moves.size, Fate.waiting)]
  for _ in moves {
    var next = Set<List<Fate>>()
    for fates in reached {
      pools = at_first - positions.filter(at => fates[at] != :waiting).sum(at => moves[at].freed())
      for at, move in moves {
        if fates[at] != :waiting { continue }
        if move.to < move.from { _ = next.add(with_fate(fates, at, :restarted)) }
        if pools + move.instances * move.to <= limit {
          _ = next.add(with_fate(fates, at, :redeployed))
        }
      }
    }

    reached = next.keys()
  }

  reached.map(fates => positions.filter(at => fates[at] == :restarted).map(at => moves[at]))
}

fn with_fate(fates: [Fate], changed: Int, fate: Fate) -> List<Fate> {
  List.filled_by(fates.size, at => if at == changed { fate } else { fates[at] })
}
