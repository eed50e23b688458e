import ./filling { allocate }
import ./helpers { services_of }
import ./service { Limit }
import ./share { at_minimum }

fn explanations(rows: [(Int, Int, Int)], limit: Limit) -> List<Text> {
  :shared(shares) = allocate(services_of(rows), limit) else return []
  shares.map(share => explanation(Allocation(shares, limit), share))
}

test "a raise that would fit but for the deployment says so" {
  expect explanations([(4, 1, 50)], 47) == [
    "It's next in line, but one more per instance takes 8 connections "
      + "(4 to run, 4 for a deploy), and only 7 are spare.",
  ]
}

test "a raise pays only for the part of the reserve that's new" {
  // B would go from 9 to 12 in all, and 10 are already held back for A.
  expect explanations([(1, 10, 10), (3, 1, 50)], 30) == [
    "Only its own request caps it: it has the 10 that it would like.",
    "It's next in line, but one more per instance takes 5 connections "
      + "(3 to run, 2 for a deploy), and only 1 is spare.",
  ]
}

test "tied services name each other" {
  expect explanations([(1, 20, 30), (2, 1, 50), (2, 1, 40)], 48) == [
    "Its minimum of 20 is already above the waterline of 2, "
      + "so it gets no more until the others catch up.",
    "It ties with C, and raising them together takes 4 connections, and none are spare.",
    "It ties with B, and raising them together takes 4 connections, and none are spare.",
  ]
}

fn first_names(count: Size) -> Text {
  names_of(at_minimum(services_of(List.filled(count, (1, 1, 1)))).reversed())
}

expect first_names(1) == "A"
expect first_names(3) == "A, B and C"
expect first_names(4) == "A, B and 2 others"

expect shortfall(at_minimum(services_of([(200, 3, 9), (300, 2, 9), (1, 1, 1)])), 15)
  == "The minimums take 1,201 connections, and deploying any one of A and B takes 600 more. "
    + "That's 1,801, and the limit is 15."
