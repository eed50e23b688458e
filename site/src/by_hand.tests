// A slow model, which follows the rules as the page words them, a turn at a time. It calls none of
// the page's code, so that one slip can't change both. Its `sizes` are in the services' order.
import ./service { Service }

pub const highest_limit = 999_999

pub fn totals(services: [Service], sizes: [Int]) -> List<Int> {
  List.filled_by(sizes.size, i => sizes[i] * services[i].instances)
}

// The most connections that are open during any one deployment.
pub fn peak(services: [Service], sizes: [Int]) -> Int {
  pools = totals(services, sizes)
  running = pools.sum()
  pools.map(doubled => running + doubled).max() else 0
}

pub fn minimums(services: [Service]) -> List<Int> { services.map(service => Int(service.minimum)) }

// Gives the positions of the services whose turn it is.
fn next_up(services: [Service], sizes: [Int]) -> List<Int> {
  hungry = List.filled_by(sizes.size, i => Int(i)).filter(i => sizes[i] < services[i].wanted)
  turn = hungry.map(i => (sizes[i], services[i].instances)).min() else return []
  hungry.filter(i => (sizes[i], services[i].instances) == turn)
}

fn after_one_turn(services: [Service], sizes: [Int]) -> List<Int> {
  takers = next_up(services, sizes)
  List.filled_by(sizes.size, i => if takers.has(i) { sizes[i] + 1 } else { sizes[i] })
}

pub fn pool_sizes(services: [Service], limit: Int) -> List<Int>? {
  var sizes = minimums(services)
  if peak(services, sizes) > limit { return none }

  loop {
    raised = after_one_turn(services, sizes)
    if raised == sizes or peak(services, raised) > limit { return sizes }
    sizes = raised
  }
}

// Goes on taking turns until the hungry service at `at` has had one.
pub fn outlook(services: [Service], sizes: [Int], at: Int) -> Text {
  var later = after_one_turn(services, sizes)
  while peak(services, later) <= highest_limit {
    if later[at] > sizes[at] {
      return "Gets {later[at]} at a limit of {peak(services, later).with_commas()}"
    }

    later = after_one_turn(services, later)
  }

  "Stays at {sizes[at]} even at the highest limit, 999,999"
}

// Adds one instance at a time to the service at `at`, for as long as every deployment fits.
pub fn room(services: [Service], sizes: [Int], limit: Int, at: Int) -> Int {
  var pools = totals(services, sizes), added = 0
  while services[at].instances + added < 9_999 {
    pools[at] += sizes[at]
    running = pools.sum()
    if pools.any(doubled => running + doubled > limit) { break }
    added += 1
  }

  added
}

pub data Reason { verdict: Text, sentence: Text }

pub fn reason(services: [Service], sizes: [Int], limit: Int, at: Int) -> Reason {
  size = sizes[at].with_commas()
  if sizes[at] == services[at].wanted {
    sentence = "Only its own request caps it: it has the {size} that it would like."
    return Reason { verdict: "Has all it asked for", sentence }
  }

  takers = next_up(services, sizes)
  others = names(services, takers.filter(i => i != at))
  level = sizes[takers[0]]
  if sizes[at] == level {
    step = if not takers.has(at) {
      "Fewer instances go first, so it waits behind {others}, whose next step"
    } else if takers.size > 1 {
      "It ties with {others}, and raising them together"
    } else {
      "It's next in line, but one more per instance"
    }

    sentence = "{step} takes {cost(services, sizes)}, and {spare(services, sizes, limit)} spare."
    return Reason { verdict: "Capped by the limit", sentence }
  }

  if sizes[at] == services[at].minimum {
    sentence = "Its minimum of {size} is already above the waterline of {level.with_commas()}, "
      + "so it gets no more until the others catch up."
    return Reason { verdict: "Held at its minimum", sentence }
  }

  sentence = "Leftovers go to services with fewer instances, so it's one above the waterline of "
    + "{level.with_commas()}. It's capped there until {others} can catch up."
  Reason { verdict: "Won the tie-break", sentence }
}

fn cost(services: [Service], sizes: [Int]) -> Text {
  in_all = peak(services, after_one_turn(services, sizes)) - peak(services, sizes)
  to_run = next_up(services, sizes).sum(i => services[i].instances)
  if to_run == in_all { return in_all.with_noun("connection") }
  "{in_all.with_noun("connection")} ({to_run.with_commas()} to run, "
    + "{(in_all - to_run).with_commas()} for a deploy)"
}

fn spare(services: [Service], sizes: [Int], limit: Int) -> Text {
  match limit - peak(services, sizes) {
    0 => "none are"
    1 => "only 1 is"
    left => "only {left.with_commas()} are"
  }
}

pub fn names(services: [Service], positions: [Int]) -> Text {
  match positions.map(i => "{services[i].name}").sorted() {
    [] => ""
    [only] => only
    [first, second] => "{first} and {second}"
    [first, second, third] => "{first}, {second} and {third}"
    [first, second, ..] => "{first}, {second} and {positions.size - 2} others"
  }
}

// Gives the positions of the services that cost the most to deploy.
pub fn costliest(services: [Service], sizes: [Int]) -> List<Int> {
  pools = totals(services, sizes)
  List.filled_by(pools.size, i => Int(i)).filter(i => pools.all(pool => pool <= pools[i]))
}

pub fn shortfall(services: [Service], limit: Int) -> Text {
  sizes = minimums(services)
  pools = totals(services, sizes)
  deployers = costliest(services, sizes)
  "The minimums take {pools.sum().with_noun("connection")}, and deploying "
    + "{if deployers.size > 1 { "any one of " } else { "" }}{names(services, deployers)} takes "
    + "{pools[deployers[0]].with_commas()} more. That's {peak(services, sizes).with_commas()}, "
    + "and the limit is {limit.with_commas()}."
}
