import ./by_hand
import ./filling { allocate }
import ./helpers { Outline, Sketch, least_limit, services_of, sketched }
import ./plan { Plan }
import ./results { Results }
import ./service { Limit }
import ./share { at_minimum }

fn explanations(rows: [(Int, Int, Int)], limit: Limit) -> List<Text> {
  :shared(shares) = allocate(services_of(rows), limit) else return []
  shares.map(share => explanation(Allocation(shares, limit), share))
}

test "a raise that would fit but for the deployment says so" {
  expect explanations([(4, 1, 50)], 47) == [
    "It's next in line, but one more per instance takes 8 connections "
      + "(4 to run, 4 for a deploy), and only 7 are spare.",
  ]
}

test "a raise pays only for the part of the reserve that's new" {
  // B would go from 9 to 12 in all, and 10 are already held back for A.
  expect explanations([(1, 10, 10), (3, 1, 50)], 30) == [
    "Only its own request caps it: it has the 10 that it would like.",
    "It's next in line, but one more per instance takes 5 connections "
      + "(3 to run, 2 for a deploy), and only 1 is spare.",
  ]
}

test "tied services name each other" {
  expect explanations([(1, 20, 30), (2, 1, 50), (2, 1, 40)], 48) == [
    "Its minimum of 20 is already above the waterline of 2, "
      + "so it gets no more until the others catch up.",
    "It ties with C, and raising them together takes 4 connections, and none are spare.",
    "It ties with B, and raising them together takes 4 connections, and none are spare.",
  ]
}

fn expect_the_models_words(services: [Service], limit: Limit) {
  :shared(shares) = allocate(services, limit) else return
  allocation = Allocation(shares, limit)
  sizes = shares.map(share => Int(share.per_instance))
  for at, share in shares {
    expected = by_hand.reason(services, sizes, limit, at)
    expect verdict(allocation.cap(share)) == expected.verdict
    expect explanation(allocation, share) == expected.sentence
    if share.is_hungry() {
      expect outlook(services, share) == by_hand.outlook(services, sizes, at)
    }
  }
}

test "every name and figure in a sentence is exact, on crowded plans" (
  sketches: List<Sketch>,
  spare: u8,
) {
  services = sketched(sketches)
  expect_the_models_words(services, max(least_limit(services) + spare, 1))
}

test "every name and figure in a sentence is exact, on plans of every size" (outline: Outline) {
  Plan { limit, services } = outline.plan()
  expect_the_models_words(services, limit)
}

test "the sentences hold at the far end of the range" {
  // 1,000 + 499,000 are in use, and 499,000 are held back.
  expect explanations([(1, 1_000, 1_000), (499, 1, 9_999)], 999_997) == [
    "Only its own request caps it: it has the 1,000 that it would like.",
    "It's next in line, but one more per instance takes 998 connections "
      + "(499 to run, 499 for a deploy), and only 997 are spare.",
  ]
  expect explanations([(9_999, 1, 9_999)], 999_899) == [
    "It's next in line, but one more per instance takes 19,998 connections "
      + "(9,999 to run, 9,999 for a deploy), and only 19,997 are spare.",
  ]
}

// A browser would draw such figures from right to left, along with the name.
test "a pool's old and new sizes don't directly follow a Hebrew name" {
  service = Service { id: 1, name: "קופה", instances: 8, minimum: 4, wanted: 20 }
  (before, after) = (Share { service, per_instance: 11 }, Share { service, per_instance: 15 })
  expect effect_on_others(0, [before], [after])
    == [Moved { id: 1, name: "קופה", sizes: "from 11 to 15" }]
}

fn first_names(count: Size) -> Text {
  names_of(at_minimum(services_of(List.filled(count, (1, 1, 1)))).reversed())
}

expect first_names(1) == "A"
expect first_names(3) == "A, B and C"
expect first_names(4) == "A, B and 2 others"

test "a shortfall names everyone who ties for the costliest deployment" {
  plan = Plan { limit: 15, services: services_of([(200, 3, 9), (300, 2, 9), (1, 1, 1)]) }
  :short(shortfall) = Results(plan).sharing else panic("the minimums fit")
  expect why_short(shortfall)
    == "The minimums take 1,201 connections, and deploying any one of A and B takes 600 more. "
      + "That's 1,801, and the limit is 15."
}
