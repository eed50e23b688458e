import ./service { Count, Service }

// Small numbers make ties and near misses common.
type Few = Int where 1 <= it <= 4
type Appetite = Int where 0 <= it <= 9

pub data Sketch { instances: Few, minimum: Few, appetite: Appetite }

// Makes services named "A", "B" and so on, from (instances, minimum, wanted).
pub fn services_of(rows: [(Int, Int, Int)]) -> List<Service> {
  List.filled_by(rows.size, id => {
    (instances, minimum, wanted) = rows[id]
    Service { id, name: "{Char(u8(65 + id % 26))}", instances, minimum, wanted }
  })
}

pub fn sketched(sketches: [Sketch]) -> List<Service> {
  services_of(sketches.map(it => (Int(it.instances), Int(it.minimum), it.minimum + it.appetite)))
}
