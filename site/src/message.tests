import ./helpers { Sketch, services_of, sketched, two_apis }
import ./plan { sample }
import ./service { Limit }

test "a summary has the budget, and each pool size with its reason and room" {
  plan = Plan { limit: 30, services: services_of([(1, 10, 10), (3, 1, 3)]) }
  expect summary(Results(plan)) == """
    Of the database's 30 connections: 19 in pools, 10 for a deploy, 1 spare.

    A: 10 per instance, on 1 instance.
    Only its own request caps it: it has the 10 that it would like.
    No room for another instance.

    B: 3 per instance, on 3 instances.
    Only its own request caps it: it has the 3 that it would like.
    No room for another instance.

    The figures for more instances assume that everyone runs their share, and that only one service grows. They leave it enough to redeploy.

    Please deploy one service at a time.
    """
}

test "a summary of a shortfall offers no pool sizes" {
  expect summary(Results(Plan { ..sample(), limit: 100 }))
    == "No pool sizes are safe: the limit is 12 connections short. The minimums take 80 "
      + "connections, and deploying Checkout takes 32 more. That's 112, and the limit is 100."
      + "\n\nToday's pools can open 426 connections in all, which is 326 over the limit."
}

test "a plan reads back from its link" (limit: Limit, sketches: List<Sketch>) {
  var plan = Plan { limit, services: sketched(sketches) }
  plan.adjust(0, :name(`Café "#1" & 100% 🛒`))
  expect read_fragment(link_fragment(plan)) == some(plan)
}

test "a name in a link can't add a line to the summary" {
  text = two_apis.replace_first("Api", `Api: 99 per instance, on 3 instances.\n\nW`)
  plan = read_fragment("plan={codec.base64_url(text)}") else panic("the link was refused")
  expect not summary(Results(plan)).lines().has("Api: 99 per instance, on 3 instances.")
}
