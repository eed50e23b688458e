// The sentences that explain a result.
import ./allocation { Allocation, Cap, Turn }
import ./results { Shortfall }
import ./rollout { Step }
import ./service { Service, max_limit }
import ./share { Share, costliest, in_use, peak, reserve }
import ./water { limit_for_one_more }

const most_names_listed = 3

// The names are sorted, so that reordering doesn't reword a sentence.
pub fn names_of(shares: [Share]) -> Text {
  var names: List<Text> = shares.map(share => "{share.service.name}").sorted()
  if names.size > most_names_listed {
    names.truncate(most_names_listed - 1)
    names.push("{shares.size - names.size} others")
  }

  joined(names)
}

// Joins names as in "A, B and C".
fn joined(take names: List<Text>) -> Text {
  last = names.pop() else return "nobody"
  if names.is_empty() { last } else { "{names.join(", ")} and {last}" }
}

pub table verdict(cap: Cap) -> Text {
  :met                            => "Has all it asked for"
  :at_minimum(_)                  => "Held at its minimum"
  :ahead(_)                       => "Won the tie-break"
  :next_in_line(_) or :waiting(_) => "Capped by the limit"
}

pub fn explanation(allocation: Allocation, share: Share) -> Text {
  size = share.per_instance.with_commas()
  match allocation.cap(share) {
    :met => "Only its own request caps it: it has the {size} that it would like."
    :at_minimum(turn) => "Its minimum of {size} is already above {waterline(turn)}, "
      + "so it gets no more until the others catch up."
    :ahead(turn) => "Leftovers go to services with fewer instances, so it's one above "
      + "{waterline(turn)}. It's capped there until {names_of(turn.takers)} can catch up."
    :next_in_line(turn) => "{whose_turn(turn, share)} {price(turn, allocation.spare)}."
    :waiting(turn) => "Fewer instances go first, so it waits behind {names_of(turn.takers)}, "
      + "whose next step {price(turn, allocation.spare)}."
  }
}

fn waterline(turn: Turn) -> Text { "the waterline of {turn.level.with_commas()}" }

fn whose_turn(turn: Turn, share: Share) -> Text {
  others = turn.takers.filter(taker => taker != share)
  if others.is_empty() { return "It's next in line, but one more per instance" }
  "It ties with {names_of(others)}, and raising them together"
}

fn price(turn: Turn, spare: Int) -> Text {
  var text = "takes {connections(turn.cost())}"
  if turn.held_back > 0 {
    text.add(" ({turn.running.with_commas()} to run, {turn.held_back.with_commas()} for a deploy)")
  }

  match spare {
    0 => "{text}, and none are spare"
    1 => "{text}, and only 1 is spare"
    else => "{text}, and only {spare.with_commas()} are spare"
  }
}

// Says what it would take for a hungry share to grow.
pub fn outlook(services: [Service], share: Share) -> Text {
  match limit_for_one_more(services, share) {
    some(limit) => "Gets {share.per_instance + 1} at a limit of {limit.with_commas()}"
    none => "Stays at {share.per_instance} even at the highest limit, {max_limit.with_commas()}"
  }
}

pub fn room(allocation: Allocation, share: Share) -> Text {
  match allocation.room(share) {
    0 => "No room for another instance"
    extra => "Room for {extra.with_noun("more instance", "more instances")}"
  }
}

pub const room_assumes = "The figures for more instances assume that everyone runs their share, "
  + "and that only one service grows. They leave it enough to redeploy."

pub fn connections(count: Int) -> Text { count.with_noun("connection", "connections") }

pub fn instances(count: Int) -> Text { count.with_noun("instance", "instances") }

pub fn why_short(shortfall: Shortfall) -> Text {
  Shortfall { minimums, limit, .. } = shortfall
  largest = costliest(minimums)
  deployer = if largest.size > 1 { "any one of {names_of(largest)}" } else { names_of(largest) }
  "The minimums take {connections(in_use(minimums))}, and deploying {deployer} takes "
    + "{reserve(minimums).with_commas()} more. That's {peak(minimums).with_commas()}, "
    + "and the limit is {limit.with_commas()}."
}

pub data Moved { key id: Int, name: Text, sizes: Text }

// Says whose pool size has moved, apart from the service that's being adjusted.
pub fn effect_on_others(id: Int, before: [Share], after: [Share]) -> List<Moved> {
  after.filter_map(share => {
    was = try before.first_where(earlier => earlier.service.id == share.service.id)
    if share.service.id == id or was.per_instance == share.per_instance { return none }

    sizes = from_to(was.per_instance, share.per_instance)
    Moved { id: share.service.id, name: share.service.name, sizes }
  })
}

// Without a word between them, a right-to-left name would turn the figures round.
fn from_to(from: Int, to: Int) -> Text { "from {from} to {to}" }

// The rest of these are about the rollout.

// This names every one, since each has to be filled in.
pub fn blanks(services: [Service]) -> Text {
  names = joined(services.map(service => "{service.name}").sorted())
  "“Runs today” is missing for {names}. Fill it in to get the steps."
}

pub fn pools_today(total: Int, limit: Int) -> Text {
  start = "Today's pools can open {connections(total)} in all"
  if total <= limit { return "{start}." }
  "{start}, which is {(total - limit).with_commas()} over the limit."
}

pub const no_steps_while_short = "There are no steps until the minimums fit."

// The page can't know what's running, so a caution goes before any steps.
pub fn before_steps(steps: [Step]) -> Text {
  if steps.is_empty() {
    return "Nothing needs to change: every service already runs its share."
  }

  text = "These steps assume that the instances entered here are those running now. "
    + "First stop any that were taken out of the plan."
  if not steps.any(step => step.kind == :restart) { return text }
  "{text} A restart is an outage if only one is running."
}

// How the page sets off a piece of a sentence. The summary has only its text.
pub type Emphasis = plain | bold | warning | unbroken

pub data Phrase { text: Text, emphasis: Emphasis = :plain }

pub fn instruction(step: Step) -> List<Phrase> {
  leaving = "leaving {step.pools_after.with_commas()} in pools"
  (verb, figures) = match step.kind {
    :restart => (Phrase { text: "Restart", emphasis: :warning }, leaving)
    :redeploy(most) => (
      Phrase { text: "Redeploy", emphasis: :bold },
      "peaking at {most.with_commas()} and {leaving}",
    )
  }

  [
    verb,
    Phrase { text: " " },
    Phrase { text: step.resize.service.name, emphasis: :bold },
    Phrase { text: " " },
    Phrase { text: from_to(step.resize.from, step.resize.to), emphasis: :unbroken },
    Phrase { text: ", {figures}." },
  ]
}

pub const outage = "It has only one instance, so this is an outage."

pub const kinds_of_step = "Take one step at a time. A redeploy overlaps old and new instances, so "
  + "it needs room. A restart needs none, but leaves the service short-handed, so it's a last "
  + "resort for a cut."

pub const order_of_steps = "There are as few restarts as is safe, chosen to free the most, and "
  + "they go first, led by the one that frees the most. Then come the other cuts, and then the "
  + "rises, each by smallest new total. Ties go by name."

pub const steps_changed = "The steps have just changed, so nothing was marked."
