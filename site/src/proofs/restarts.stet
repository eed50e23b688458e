// Lemmas for the claims in restarts.stet. In each, `kept` is the cuts that are to be redeployed.
part of restarts

spec fn frees_more_and_more(kept: [Resize]) -> Bool {
  every j in 0..kept.size {
    kept[j].freed() > 0 and every i in 0..j { kept[i].freed() <= kept[j].freed() }
  }
}

// `kept` has at least as many redeploys as `other`, and that many of them free no more.
spec fn beats(kept: [Resize], other: [Resize]) -> Bool {
  other.size <= kept.size and freed_by(kept[..other.size]) <= freed_by(other)
}

spec fn is_unbeaten(kept: [Resize], cuts: [Resize], slack: Int) -> Bool {
  every other: [Resize] {
    if is_an_option(other, cuts, slack) { beats(kept, other) }
  }
}

spec fn belongs_at(kept: [Resize], place: Int, cut: Resize) -> Bool {
  frees_more_and_more(kept)
    and cut.freed() > 0
    and 0 <= place <= kept.size
    and (place == 0 or kept[place - 1].freed() <= cut.freed())
    and (place == kept.size or cut.freed() <= kept[place].freed())
}

spec fn inserted(kept: [Resize], place: Int, cut: Resize) -> [Resize] {
  kept[..place] + [cut] + kept[place..]
}

spec fn after_a_turn(kept: [Resize], place: Int, cut: Resize, slack: Int) -> [Resize] {
  longer = inserted(kept, place, cut)
  if freed_by(kept) + cut.freed() + cut.new_total() > slack { longer[..kept.size] } else { longer }
}

proof fn a_turn_keeps_order(kept: [Resize], place: Int, cut: Resize, slack: Int) {
  require belongs_at(kept, place, cut)
  claim frees_more_and_more(after_a_turn(kept, place, cut, slack))
}

// The first few free no more than they did, and one more adds no more than the new cut frees.
proof fn inserting_lowers_sums(kept: [Resize], place: Int, cut: Resize, count: Int) {
  require belongs_at(kept, place, cut) and 0 <= count <= kept.size

  spec longer = inserted(kept, place, cut)
  claim freed_by(longer[..count]) <= freed_by(kept[..count])
  claim freed_by(longer[..count + 1]) <= freed_by(kept[..count]) + cut.freed()

  prove freed_by(longer[..count + 1]) == freed_by(longer[..count]) + longer[count].freed()
  if count < place {
    prove longer[..count] == kept[..count]
  } else {
    prove longer[..count + 1] == kept[..place] + [cut] + kept[place..count]
    prove kept[..count] == kept[..place] + kept[place..count]
    prove freed_by(longer[..count + 1]) == freed_by(kept[..count]) + cut.freed()
    prove longer[count].freed() >= cut.freed()
  }
}

proof fn a_turn_keeps_the_fit(kept: [Resize], place: Int, cut: Resize, slack: Int) {
  require belongs_at(kept, place, cut) and all_fit(kept, slack)
  require kept.is_empty() or freed_by(kept) + cut.new_total() <= slack

  spec next = after_a_turn(kept, place, cut, slack)
  claim next.is_empty() or freed_by(next) + cut.new_total() <= slack
  claim all_fit(next, slack)

  inserting_lowers_sums(kept, place, cut, kept.size)
  a_turn_keeps_order(kept, place, cut, slack)
  prove next.is_empty() or freed_by(next) + cut.new_total() <= slack
  prove every other in next {
    freed_from(next, other.new_total()) + other.new_total() <= slack
  } by {
    total = other.new_total()
    if total <= cut.new_total() {
      sum_le(next, it => if it.new_total() >= total { it.freed() } else { 0 }, it => it.freed())
    } else {
      longer = inserted(kept, place, cut)
      prove kept.has(other)
      prove kept == kept[..place] + kept[place..]
      prove freed_from(longer, total) == freed_from(kept, total)
      prove freed_from(longer[..kept.size], total) <= freed_from(longer, total)
    }
  }
}

proof fn a_turn_stays_unbeaten(kept: [Resize], place: Int, cuts: [Resize], slack: Int) {
  require cuts.size > 0 and belongs_at(kept, place, cuts[0]) and is_unbeaten(kept, cuts[1..], slack)
  require every cut in cuts { cut.freed() > 0 and cut.new_total() >= cuts[0].new_total() }

  spec next = after_a_turn(kept, place, cuts[0], slack)
  claim is_unbeaten(next, cuts, slack)

  prove every other: [Resize] {
    if is_an_option(other, cuts, slack) { beats(next, other) }
  } by {
    if is_an_option(other, cuts, slack) { a_turn_beats(kept, place, cuts, slack, other) }
  }
}

// Without the new cut, `other` was an option before this turn, and so was beaten then.
proof fn a_turn_beats(kept: [Resize], place: Int, cuts: [Resize], slack: Int, other: [Resize]) {
  require cuts.size > 0 and belongs_at(kept, place, cuts[0]) and is_unbeaten(kept, cuts[1..], slack)
  require every cut in cuts { cut.freed() > 0 and cut.new_total() >= cuts[0].new_total() }
  require is_an_option(other, cuts, slack)
  claim beats(after_a_turn(kept, place, cuts[0], slack), other)

  newest = cuts[0]
  if other.find(newest) is some(at) {
    rest = other.without(at)
    fewer_still_fit(other, at, slack)
    distinct_without(other, at, cut => cut)
    prove is_an_option(rest, cuts[1..], slack)
    prove beats(kept, rest)
    sum_without(other, at, cut => cut.freed())
    sum_same(
      other,
      cut => if cut.new_total() >= newest.new_total() { cut.freed() } else { 0 },
      cut => cut.freed(),
    )
    prove freed_by(other) + newest.new_total() <= slack
    inserting_lowers_sums(kept, place, newest, rest.size)
  } else {
    prove is_an_option(other, cuts[1..], slack)
    inserting_lowers_sums(kept, place, newest, other.size)
  }
}

proof fn fewer_still_fit(cuts: [Resize], at: Int, slack: Int) {
  require 0 <= at < cuts.size and all_fit(cuts, slack) and every cut in cuts { cut.freed() > 0 }
  claim all_fit(cuts.without(at), slack)
}
