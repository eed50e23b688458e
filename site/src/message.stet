// What the administrator sends to the teams: the result in words, or a link to the whole plan.
import codec
import json
import ./allocation { Allocation }
import ./names { has_distinct_names }
import ./plan { Plan, WrittenPlan }
import ./results { Results, Shortfall }
import ./rollout { Rollout, Step }
import ./share { Share, in_use, reserve }
import ./wording

pub const link_prefix = "plan="

// The plan goes in a link's fragment, which a browser never sends to a server.
pub fn link_fragment(plan: Plan) -> Text {
  link_prefix + codec.base64_url(json.encode(plan.written()))
}

pub fn read_fragment(fragment: Str) -> Plan? {
  bytes = try codec.from_base64(try fragment.strip_prefix(link_prefix))
  written = try json.try_decode<WrittenPlan>(try bytes.utf8())
  if has_distinct_names(written.services) { written.mended() } else { none }
}

pub fn summary(results: Results) -> Text {
  rollout = rollout_summary(results.rollout, results.limit())
  match results.sharing {
    :shared(allocation) =>
      "{allocation_summary(allocation)}{rollout}\n\nPlease deploy one service at a time."
    :short(shortfall) => "{shortfall_summary(shortfall)}{rollout}"
  }
}

fn shortfall_summary(shortfall: Shortfall) -> Text {
  "No pool sizes are safe: the limit is {wording.connections(shortfall.missing)} short. "
    + wording.why_short(shortfall)
}

fn allocation_summary(allocation: Allocation) -> Text {
  Allocation { shares, limit, spare, .. } = allocation
  var text = "Of the database's {wording.connections(limit)}: {in_use(shares).with_commas()} in "
    + "pools, {reserve(shares).with_commas()} for a deploy, {spare.with_commas()} spare."
  for share in shares {
    text.add("\n\n{headline(share)}\n{wording.explanation(allocation, share)}")
    text.add("\n{wording.room(allocation, share)}.")
  }

  "{text}\n\n{wording.room_assumes}"
}

fn headline(share: Share) -> Text {
  "{share.service.name}: {share.per_instance} per instance, "
    + "on {wording.instances(share.service.instances)}."
}

fn rollout_summary(rollout: Rollout, limit: Int) -> Text {
  match rollout {
    :unknown(_) => ""
    :short(pools_today) => "\n\n{wording.pools_today(pools_today, limit)}"
    :planned(pools_today, steps) => {
      var text = "\n\n{wording.pools_today(pools_today, limit)}\n{wording.before_steps(steps)}"
      for at, step in steps { text.add("\n{at + 1}. {step_summary(step)}") }

      text
    }
  }
}

fn step_summary(step: Step) -> Text {
  text = wording.instruction(step).map(phrase => phrase.text).join("")
  if step.is_outage() { "{text} {wording.outage}" } else { text }
}
