// Everything that the administrator enters, and the ways in which she can change it.
import json { Json }
import unicode
import ./service { Count, Limit, Name, Service }

pub data Plan { limit: Limit, services: List<Service> } where has_distinct_ids(services)

pub Plan is Json

pub type Setting = name(Name) | instances(Count) | minimum(Count) | wanted(Count)

// Between them, these show each of the things that can cap a share.
pub const sample = Plan {
  limit: 400,
  services: [
    Service { id: 0, name: "Checkout", instances: 8, minimum: 4, wanted: 20 },
    Service { id: 1, name: "Storefront", instances: 12, minimum: 2, wanted: 16 },
    Service { id: 2, name: "Search", instances: 3, minimum: 2, wanted: 18 },
    Service { id: 3, name: "Mailer", instances: 4, minimum: 1, wanted: 5 },
    Service { id: 4, name: "Reports", instances: 1, minimum: 14, wanted: 22 },
  ],
}

fn has_distinct_ids(services: [Service]) -> Bool {
  Set.of(services.map(service => service.id)).size == services.size
}

pub fn Plan.find(self, id: Int) -> Service? { @services.first_where(service => service.id == id) }

// Gives the id of the service that has this name, in any case.
pub fn Plan.owner_of(self, name: Str) -> Int? {
  wanted = unicode.name_key(name)
  @services.first_where(service => unicode.name_key(service.name) == wanted)?.id
}

// Adds a small service to the end of the list, and returns its id.
pub fn Plan.add(edit self) -> Int {
  var id = 0, number = @services.size + 1
  while @find(id) is not none { id += 1 }
  while @owner_of("Service {number}") is not none { number += 1 }

  @services.push(Service { id, name: "Service {number}", instances: 2, minimum: 1, wanted: 10 })
  id
}

pub fn Plan.remove(edit self, id: Int) { @services.retain(service => service.id != id) }

pub fn Plan.adjust(edit self, id: Int, setting: Setting) {
  at = @services.find_where(service => service.id == id) else return
  service = @services[at]
  @services[at] = match setting {
    :name(name) => Service { ..service, name }
    :instances(instances) => Service { ..service, instances }
    :minimum(minimum) => service.with_minimum(minimum)
    :wanted(wanted) => service.with_wanted(wanted)
  }
}
