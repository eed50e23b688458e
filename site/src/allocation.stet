// Works out why the shares came out as they did, so that each can be defended.
import ./share { Share, in_use, peak, reserve }

// The raise that would have come next, and didn't fit. `running` is what the larger pools would
// use, and `held_back` is how much the reserve would have to grow.
pub data Turn { level: Int, takers: List<Share>, running: Int, held_back: Int }

// `next` is none if everyone has all that they would like.
pub data Allocation { shares: List<Share>, spare: Int, next: Turn? }

// What stopped a share from being larger.
pub type Cap = met | at_minimum(Turn) | ahead(Turn) | next_in_line(Turn) | waiting(Turn)

pub fn Turn.cost(self) -> Int { @running + @held_back }

pub fn Allocation.new(shares: [Share], limit: Int) -> Allocation {
  Allocation { shares, spare: limit - peak(shares), next: next_turn(shares) }
}

// The smallest share goes first, and then the one with the fewest instances.
fn place_in_line(share: Share) -> (Int, Int) { (share.per_instance, share.service.instances) }

fn next_turn(shares: [Share]) -> Turn? {
  hungry = shares.filter(share => share.is_hungry())
  front = try hungry.map(place_in_line).min()
  takers = hungry.filter(share => place_in_line(share) == front)
  raised = shares.map(share => {
    if takers.has(share) { Share { ..share, per_instance: share.per_instance + 1 } } else { share }
  })

  Turn {
    level: front.0,
    takers,
    running: in_use(raised) - in_use(shares),
    held_back: reserve(raised) - reserve(shares),
  }
}

// The number of connections per instance that every hungry service has reached.
pub fn Allocation.waterline(self) -> Int? { @next?.level }

pub fn Allocation.cap(self, share: Share) -> Cap {
  turn = @next else return :met
  if not share.is_hungry() { return :met }
  if turn.takers.has(share) { return :next_in_line(turn) }
  if share.per_instance == turn.level { return :waiting(turn) }
  if share.per_instance == share.service.minimum { :at_minimum(turn) } else { :ahead(turn) }
}
