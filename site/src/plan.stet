// Everything that the administrator enters, and the ways in which she can change it.
import json { Json }
import ./names { PlainName, as_read, has_distinct_names, has_plain_names, named_apart, numbered }
import ./service { Count, Limit, Service, Today }

// This makes each function here prove that it keeps a Plan's `where`.
must only panic explicitly

pub data Plan { limit: Limit, services: List<Service> }
  where has_distinct_ids(services) and has_distinct_names(services) and has_plain_names(services)

// A plan as it's written in a save or a link. Its names needn't be plain or distinct.
pub data WrittenPlan { limit: Limit, services: List<Service> } where has_distinct_ids(services)

pub WrittenPlan is Json

pub type Setting =
  | name(PlainName)
  | instances(Count)
  | minimum(Count)
  | wanted(Count)
  | today(Today?)

// Between them, these show each of the things that can cap a share.
pub const written_sample = WrittenPlan {
  limit: 400,
  services: [
    Service { id: 0, name: "Checkout", instances: 8, minimum: 4, wanted: 20, today: 15 },
    Service { id: 1, name: "Storefront", instances: 12, minimum: 2, wanted: 16, today: 20 },
    Service { id: 2, name: "Search", instances: 3, minimum: 2, wanted: 18, today: 8 },
    Service { id: 3, name: "Mailer", instances: 4, minimum: 1, wanted: 5, today: 5 },
    Service { id: 4, name: "Reports", instances: 1, minimum: 14, wanted: 22, today: 22 },
  ],
}

pub fn sample() -> Plan { written_sample.mended() }

fn has_distinct_ids(services: [Service]) -> Bool {
  Set.of(services.map(service => service.id)).size == services.size
}

pub fn Plan.written(self) -> WrittenPlan { WrittenPlan { limit: @limit, services: @services } }

// This renames a service whose name is taken or isn't plain, rather than lose someone's plan.
pub fn WrittenPlan.mended(self) -> Plan { Plan { limit: @limit, services: named_apart(@services) } }

pub fn Plan.find(self, id: Int) -> Service? { @services.first_where(service => service.id == id) }

// Gives the id of the service that has this name, or one that reads the same.
pub fn Plan.owner_of(self, name: Str) -> Int? {
  wanted = as_read(name)
  @services.first_where(service => as_read(service.name) == wanted)?.id
}

// Adds a small service to the end of the list, and returns its id.
pub fn Plan.add(edit self) -> Int {
  var id = 0, number = @services.size + 1
  while @find(id) is not none { id += 1 }
  var name = numbered("Service", number)
  while @owner_of(name) is not none {
    number += 1
    name = numbered("Service", number)
  }

  @services.push(Service { id, name, instances: 2, minimum: 1, wanted: 10 })
  id
}

pub fn Plan.remove(edit self, id: Int) { @services.retain(service => service.id != id) }

// This does nothing if the service has gone, or the name is another's.
pub fn Plan.adjust(edit self, id: Int, setting: Setting) {
  if setting is :name(name) and @owner_of(name) is some(owner) and owner != id { return }

  at = @services.find_where(service => service.id == id) else return
  service = @services[at]
  @services[at] = match setting {
    :name(name) => Service { ..service, name }
    :instances(instances) => Service { ..service, instances }
    :minimum(minimum) => service.with_minimum(minimum)
    :wanted(wanted) => service.with_wanted(wanted)
    :today(today) => Service { ..service, today }
  }
}
