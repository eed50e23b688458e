fn numbers(plan: Plan, id: Int) -> (Int, Int, Int)? {
  plan.find(id).map(it => (Int(it.instances), Int(it.minimum), Int(it.wanted)))
}

test "a setting changes one service, and leaves the rest" {
  var plan = sample()
  plan.adjust(3, :instances(7))
  expect numbers(plan, 3) == some((7, 1, 5))
  expect plan.services.filter(it => it.id != 3) == sample().services.filter(it => it.id != 3)
}

test "a minimum pushes up what's wanted, but is never pulled down by it" {
  var plan = sample()
  plan.adjust(3, :minimum(9))
  expect numbers(plan, 3) == some((4, 9, 9))
  plan.adjust(3, :wanted(2))
  expect numbers(plan, 3) == some((4, 9, 9))
}

test "adjusting or removing a service that has gone does nothing" {
  var plan = sample()
  plan.adjust(99, :instances(1))
  plan.remove(99)
  expect plan == sample()
}

test "a new service gets an id and a name that no other has" {
  var plan = Plan { limit: 10, services: [] }
  first = plan.add()
  _ = plan.add()
  plan.remove(first)
  _ = plan.add()
  expect plan.services.map(it => "{it.id} {it.name}") == ["1 Service 2", "0 Service 3"]
}

test "a service can take any name but another's" {
  var plan = sample()
  plan.adjust(3, :name("search"))
  expect plan == sample()
  plan.adjust(3, :name("MAILER"))
  expect plan.find(3)?.name == some("MAILER")
}

expect sample().owner_of(" SEARCH ") == some(2)
expect sample().owner_of("Searching") is none

test "a plan reads back from JSON, unless it has been damaged" {
  text = json.encode(sample().written())
  expect json.try_decode<WrittenPlan>(text) == some(sample().written())
  for (good, bad) in [
    (`"id":1`, `"id":0`),
    (`"limit":400`, `"limit":0`),
    (`"instances":8`, `"instances":0`),
    (`"minimum":4`, `"minimum":21`),
    (`"today":15`, `"today":-1`),
    (`"today":15`, `"today":10000`),
    (`"Search"`, `" "`),
  ] {
    expect json.try_decode<WrittenPlan>(text.replace(good, bad)) is none
  }
}
