fn plan_at(limit: Int) -> Plan { Plan { limit, services: [] } }

test "past a thousand snapshots the oldest is forgotten, unless it's kept" {
  var history = History(), limits = List<Int>()
  for limit in 1..=1_004 { history.record(plan_at(limit), is_kept: limit == 2) }
  while history.undo(plan_at(1)) is some(plan) { limits.push(plan.limit) }
  expect limits == List.filled_by(1_000, back => 1_004 - back) + [2]
}
