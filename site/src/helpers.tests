import ./by_hand
import ./plan { Plan }
import ./service { Count, Service, max_count, max_limit }

// Small numbers make ties and near misses common.
type Few = Int where 1 <= it <= 4
type Appetite = Int where 0 <= it <= 9

pub data Sketch { instances: Few, minimum: Few, appetite: Appetite }

// A save, or what's in a link, with two services that have one name.
pub const two_apis = `{"limit":40,"services":[`
  + `{"id":0,"name":"Api","instances":2,"minimum":1,"wanted":9},`
  + `{"id":1,"name":"Api","instances":3,"minimum":1,"wanted":9}]}`

// The same with a name for each, so that it opens. It's from before "Runs today" was added.
pub const web_and_api = two_apis.replace_first("Api", "Web")

// Makes services named "A" to "Z", and then "AA" and so on, from (instances, minimum, wanted).
pub fn services_of(rows: [(Int, Int, Int)]) -> List<Service> {
  List.filled_by(rows.size, id => {
    (instances, minimum, wanted) = rows[id]
    Service { id, name: "{Char(u8(65 + id % 26))}".repeat(id / 26 + 1), instances, minimum, wanted }
  })
}

pub fn sketched(sketches: [Sketch]) -> List<Service> {
  services_of(sketches.map(it => (Int(it.instances), Int(it.minimum), it.minimum + it.appetite)))
}

type Dozens = Int where 5 <= it <= 200
type Percent = Int where 0 <= it <= 100

// A number from anywhere in the range that the page accepts.
pub type Amount = few(Few) | dozens(Dozens) | anything(Count) | near_the_most(Few)

pub table amount_of(amount: Amount) -> Int {
  :few(count)           => count
  :dozens(count)        => count
  :anything(count)      => count
  :near_the_most(place) => max_count + 1 - place
}

pub data Row { instances: Amount, minimum: Amount, appetite: Amount, copies: Few }
pub type LimitChoice = past_the_minimums(Amount) | toward_full(Percent) | all_there_is
type Rows = List<Row> where 1 <= it.size <= 5

// A plan with numbers of every size.
pub data Outline { rows: Rows, limit: LimitChoice }

// Most large plans would only be a shortfall, so this leaves out each service that fits no limit,
// and counts the limit up from what the minimums need.
pub fn Outline.plan(self) -> Plan {
  var rows = List<(Int, Int, Int)>()
  for row in @rows {
    minimum = amount_of(row.minimum)
    wanted = min(minimum + amount_of(row.appetite) - 1, max_count)
    for _ in 0..row.copies {
      rows.push((amount_of(row.instances), minimum, wanted))
      if least_limit(services_of(rows)) > max_limit { _ = rows.pop() }
    }
  }

  services = services_of(rows)
  least = least_limit(services)
  full = min(by_hand.peak(services, rows.map(row => row.2)), max_limit)
  limit = match @limit {
    :past_the_minimums(amount) => least + amount_of(amount) - 1
    :toward_full(percent) => least + (full - least) * percent / 100
    :all_there_is => max_limit
  }

  Plan { limit: limit.clamp(1, max_limit), services }
}

pub fn least_limit(services: [Service]) -> Int {
  by_hand.peak(services, by_hand.minimums(services))
}

// Makes services from (name, instances, share, today). Each needs just what it would like.
pub fn running(rows: [(Str, Int, Int, Int)]) -> List<Service> {
  List.filled_by(rows.size, id => {
    (name, instances, share, today) = rows[id]
    Service { id, name, instances, minimum: share, wanted: share, today }
  })
}
