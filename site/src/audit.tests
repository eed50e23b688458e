// Reads back the screen and the summary, and holds them to the rules and to the model's answers.
import test_tabs { BrowserTab, css }
import ./by_hand
import ./every_order { ModelStep }
import ./helpers { least_limit }
import ./plan { Plan }
import ./service { Service }

const assumptions = "The figures for more instances assume that everyone runs their share, "
  + "and that only one service grows. They leave it enough to redeploy."

pub fn audit_screen(tab: BrowserTab, plan: Plan) {
  expect tab.texts(css(".pool h3")) == plan.services.map(service => as_shown(service.name))
  expect tab.texts(css(".asked")) == plan.services.map(asked)
  expect tab.texts(css(".pool .today")) == plan.services.map(runs_today)
  full = by_hand.peak(plan.services, plan.services.map(service => Int(service.wanted)))
  marks: List<Text> = [
    "Minimums fit {mark(least_limit(plan.services))}",
    "Everyone is full {mark(full)}",
  ]
  expect tab.texts(css(".marks small")) == (if plan.services.is_empty() { [] } else { marks })

  audit_fields(tab, plan)
  audit_rollout(tab, plan)
  if least_limit(plan.services) > plan.limit {
    audit_shortfall(tab, plan)
    return
  }

  sizes = tab.texts(css(".pool .size strong")).map(number_in)
  audit_sizes(sizes, plan)
  audit_cards(tab, plan, sizes)
  audit_totals(tab, plan, sizes)
  expect tab.count(css(".shortfall, .no-size")) == 0
}

// A field shows the number that the results are for, or else says that it doesn't.
fn audit_fields(tab: BrowserTab, plan: Plan) {
  var fields: List<(Text, Text)> = [("Connection limit", "{plan.limit}")]
  if open_place(tab, plan) is some(open) {
    service = plan.services[open]
    fields.push(("Instances", "{service.instances}"))
    fields.push(("Needs at least", "{service.minimum}"))
    fields.push(("Would like", "{service.wanted}"))
    fields.push(("Runs today", service.today.map(size => "{size}") else ""))
  }

  expect tab.texts(css(".stepper small")).map(hint => hint == "Not entered")
    == fields.map(((label, entry)) => tab.value(label) != entry)
}

// Gives the position of the service whose sheet is open.
fn open_place(tab: BrowserTab, plan: Plan) -> Int? {
  if tab.count(css(".editor")) == 0 { return none }
  title = tab.name_of(css(".editor"))
  plan.services.find_where(service => title == as_shown("Adjusting {service.name}"))
    else panic("{title}, which isn't in the plan")
}

fn audit_sizes(sizes: [Int], plan: Plan) {
  expect sizes.size == plan.services.size
  expect by_hand.peak(plan.services, sizes) <= plan.limit
  expect by_hand.pool_sizes(plan.services, plan.limit) == some(sizes)
}

fn audit_cards(tab: BrowserTab, plan: Plan, sizes: [Int]) {
  Plan { limit, services } = plan
  positions = List.filled_by(sizes.size, at => at)
  reasons = positions.map(at => by_hand.reason(services, sizes, limit, at))
  hungry = positions.filter(at => sizes[at] < services[at].wanted)
  expect tab.texts(css(".pool .verdict")) == reasons.map(reason => reason.verdict)
  expect tab.texts(css(".pool .reason")) == reasons.map(reason => as_shown(reason.sentence))
  expect tab.texts(css(".pool .outlook")) == hungry.map(at => by_hand.outlook(services, sizes, at))
  expect tab.texts(css(".pool .room")) == positions.map(at => room_line(plan, sizes, at))
  expect tab.texts(css(".assumes")) == List.filled(min(sizes.size, 1), "{assumptions}")
  expect tab.texts(css(".pool .total"))
    == by_hand.totals(services, sizes).map(pool => "{pool.with_noun("connection")} in all")
  expect tab.texts(css(".vessel .figure"))
    == positions.map(at => "{sizes[at]} ×{services[at].instances}")

  // An open sheet says just what its service's card does.
  open = open_place(tab, plan) else return
  expect tab.texts(css(".editor .result")) == [tab.texts(css(".pool .result"))[open]]
}

fn room_line(plan: Plan, sizes: [Int], at: Int) -> Text {
  match by_hand.room(plan.services, sizes, plan.limit, at) {
    0 => "No room for another instance"
    1 => "Room for 1 more instance"
    several => "Room for {several.with_commas()} more instances"
  }
}

fn audit_totals(tab: BrowserTab, plan: Plan, sizes: [Int]) {
  pools = by_hand.totals(plan.services, sizes)
  peaks = List.filled_by(pools.size, at => {
    (
      as_shown(plan.services[at].name),
      "peaks at {(pools.sum() + pools[at]).with_commas()} of {plan.limit.with_commas()}",
    )
  })

  (deployers, shown) = (tab.texts(css(".deployments b")), tab.texts(css(".deployments span")))
  expect List.filled_by(shown.size, at => (deployers[at], shown[at])).sorted() == peaks.sorted()
  expect tab.texts(css(".budget li")) == budget(plan, sizes)

  held = pools.max() else return
  costliest = as_shown(by_hand.names(plan.services, by_hand.costliest(plan.services, sizes)))
  expect tab.has_text(
    css(".deployments p"),
    "It costs the most for {costliest}, so the plan holds back {held.with_noun("connection")}.",
  )
}

fn audit_rollout(tab: BrowserTab, plan: Plan) {
  var lines = rollout_lines(plan)
  blank = plan.services.filter(it => it.today is none).map(it => "{it.name}").sorted()
  if blank.last() is some(last) {
    others = if blank.size > 1 { "{blank[..blank.size - 1].join(", ")} and " } else { "" }
    lines.push("“Runs today” is missing for {others}{last}. Fill it in to get the steps.")
  } else if least_limit(plan.services) > plan.limit {
    lines.push("There are no steps until the minimums fit.")
  }

  shown = tab.texts(css(".rollout > p, .rollout .number, .rollout li p"))
  expect shown.join(" ") == as_shown(lines.join(" "))

  steps = tab.count(css(".step"))
  expect tab.texts(css(".to-rollout"))
    == List.filled(min(steps, 1), "Rollout: {steps.with_noun("step")}")
}

// What both the page and the summary should say of the rollout.
fn rollout_lines(plan: Plan) -> List<Text> {
  Plan { limit, services } = plan
  if services.is_empty() { return [] }

  total = every_order.pools_today(services) else return []
  over = if total > limit {
    ", which is {(total - limit).with_commas()} over the limit"
  } else {
    ""
  }

  var lines: List<Text> = ["Today's pools can open {total.with_noun("connection")} in all{over}."]
  shares = by_hand.pool_sizes(services, limit) else return lines
  steps = every_order.rollout(services, shares, limit)
  if steps.is_empty() {
    lines.push("Nothing needs to change: every service already runs its share.")
  }

  if not steps.is_empty() { lines.push(caution(steps)) }
  for at, step in steps { lines.push("{at + 1}. {instruction(step)}") }

  lines
}

// The page can't know what's running, so no step may be given without this.
fn caution(steps: [ModelStep]) -> Text {
  text = "These steps assume that the instances entered here are those running now. "
    + "First stop any that were taken out of the plan."
  if steps.all(step => step.peak is not none) { return text }
  "{text} A restart is an outage if only one is running."
}

fn instruction(step: ModelStep) -> Text {
  resize = "{step.name} from {step.from} to {step.to}"
  leaving = "leaving {step.after.with_commas()} in pools."
  match step.peak {
    some(peak) => "Redeploy {resize}, peaking at {peak.with_commas()} and {leaving}"
    none if step.instances > 1 => "Restart {resize}, {leaving}"
    none => "Restart {resize}, {leaving} It has only one instance, so this is an outage."
  }
}

fn audit_shortfall(tab: BrowserTab, plan: Plan) {
  needed = least_limit(plan.services)
  missing = (needed - plan.limit).with_noun("connection")
  var notice: List<Text> = [
    "Short by {missing}",
    as_shown(by_hand.shortfall(plan.services, plan.limit)),
    "No pool sizes are safe. Raise the limit, run fewer instances or lower a minimum.",
  ]
  if needed <= by_hand.highest_limit { notice.push("Raise the limit to {needed.with_commas()}") }
  expect tab.texts(css(".shortfall > *")) == notice

  places = plan.services.size + tab.count(css(".editor"))
  expect tab.texts(css(".no-size"))
    == List.filled(places, "No pool size: the limit is {missing} short.")

  // Every digit on the page is in a part that was read back above, or in a notice about an entry or
  // a move. So there's no pool size anywhere, even in a view that's added later.
  accounted_for = ".pool h3, .asked, .pool .today, .marks small, .shortfall > *, .no-size, "
    + ".pools-today, .remark, .toast, .pools [aria-live]"
  expect digits_in(tab, "body") == digits_in(tab, accounted_for)
  expect tab.count(css(".vessel, .bar, .room, .assumes")) == 0
}

// Copies the summary, so no dialog may be open.
pub fn audit_summary(tab: BrowserTab, plan: Plan) {
  Plan { limit, services } = plan
  if services.is_empty() { return }

  tab.click("Copy summary")
  summary = tab.copied() else panic("nothing was copied")
  lines = rollout_lines(plan)
  rollout = if lines.is_empty() { "" } else { "\n\n{lines.join("\n")}" }
  missing = least_limit(services) - limit
  if missing > 0 {
    expect summary
      == "No pool sizes are safe: the limit is {missing.with_noun("connection")} short. "
        + by_hand.shortfall(services, limit)
        + rollout
    return
  }

  sizes = summary.lines().filter_map(size_in_headline)
  audit_sizes(sizes, plan)
  entries = List.filled_by(sizes.size, at => {
    "{services[at].name}: {sizes[at]} per instance, on {services[at].instances.with_noun("instance")}.\n"
      + by_hand.reason(services, sizes, limit, at).sentence
      + "\n{room_line(plan, sizes, at)}."
  })

  expect summary
    == "Of the database's {limit.with_noun("connection")}: {budget(plan, sizes).join(", ")}.\n\n"
      + "{entries.join("\n\n")}\n\n{assumptions}{rollout}\n\nPlease deploy one service at a time."
}

fn size_in_headline(line: Str) -> Int? {
  (start, some(_)) = line.cut_last_text(" per instance, on ") else return none
  number_in(try start.cut_last(' ').1)
}

fn budget(plan: Plan, sizes: [Int]) -> List<Text> {
  pools = by_hand.totals(plan.services, sizes)
  largest = pools.max() else return []
  [
    "{pools.sum().with_commas()} in pools",
    "{largest.with_commas()} for a deploy",
    "{(plan.limit - pools.sum() - largest).with_commas()} spare",
  ]
}

fn asked(service: Service) -> Text {
  "{service.instances.with_noun("instance")} · needs {service.minimum.with_commas()} · "
    + "would like {service.wanted.with_commas()}"
}

fn runs_today(service: Service) -> Text {
  size = service.today else return "Runs today: blank"
  "Runs today: {size.with_commas()} per instance"
}

fn mark(needed: Int) -> Text {
  if needed <= by_hand.highest_limit { "at {needed.with_commas()}" } else { "above 999,999" }
}

// A browser shows each run of spaces as one.
fn as_shown(text: Str) -> Text { text.words().list().join(" ") }

fn number_in(text: Str) -> Int { text.to_int() else panic("{text} isn't a whole number") }

fn digits_in(tab: BrowserTab, selector: Str) -> Text {
  tab.texts(css(selector)).join("").bytes.filter(byte => byte.is_digit()).utf8_lossy()
}
