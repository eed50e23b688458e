// Lemmas for the claims in allocation.stet.
part of allocation

// Whoever is next in line has no complaint about `share`, which leaves just one reason for its
// size.
proof fn cap_is_true(allocation: Allocation, turn: Turn, share: Share) {
  require allocation.next == some(turn) and is_next_turn(allocation.shares, turn)
  require turn.running + turn.held_back > allocation.spare >= 0
  require allocation.shares.has(share)
    and share.service.minimum <= share.per_instance <= share.service.wanted
  require has_no_complaint(turn.takers[0], share)
  claim is_true_of(allocation.cap(share), share, allocation)
}

// Somebody who wants more is at this place in line, and nobody who does is before it.
spec fn is_front(shares: [Share], front: (Int, Int)) -> Bool {
  (any share in shares { is_at(share, front) })
    and (every share in shares { not share.is_hungry() or not place_in_line(share) < front })
}

proof fn front_is_next(shares: [Share], front: (Int, Int)) {
  require is_front(shares, front)
  claim shares.filter(share => is_at(share, front))
    == shares.filter(share => is_next_in_line(shares, share))
}

proof fn raising_adds_instances(shares: [Share], front: (Int, Int)) {
  require shares.size <= max_services
  claim in_use(shares.map(share => raised_if_at(share, front)))
    == in_use(shares)
      + shares.filter(share => is_at(share, front)).sum(taker => taker.service.instances)

  if shares.size > 0 { raising_adds_instances(shares[..shares.size - 1], front) }
}

proof fn raising_is_exact(shares: [Share], front: (Int, Int), taker: Share) {
  require shares.size <= max_services and is_front(shares, front) and is_at(taker, front)
  claim raise_needs(shares, taker, peak(shares.map(share => raised_if_at(share, front))))

  sum_same(
    shares,
    share => raised_if_at(share, front).total(),
    share => total_if_raised(share, taker),
  )
}
