// The file's `services`.
import ../line { Service, Station, can_run }
import ../mistake { mistake }
import ../names { Name, name_key, names_differ }
import ./stations { StationIndex, is_called }

pub data ServiceEntry { name: Name, stops: List<Name> }

// It has the entry's name, and stops at the stations that the entry names, in that order.
spec fn is_service_of(service: Service, entry: ServiceEntry, stations: [Station]) -> Bool {
  can_run(service, stations.size)
    and service.name == entry.name
    and service.stops.size == entry.stops.size
    and every at, stop in service.stops { is_called(stations, stop, entry.stops[at]) }
}

pub spec fn are_services_of(
  services: [Service],
  entries: [ServiceEntry],
  stations: [Station],
) -> Bool {
  services.size == entries.size
    and every at, service in services { is_service_of(service, entries[at], stations) }
}

pub fn read_services(entries: [ServiceEntry], index: StationIndex) -> List<Service> {
  claim if succeeds and index.matches_names() {
    result.size >= 1 and are_services_of(result, entries, index.stations)
  }

  claim if succeeds { names_differ(result.map(service => service.name)) }

  if entries.is_empty() { fail mistake("a line needs at least one service") }
  var services = List<Service>(), names = Set<Text>()
  for entry in entries {
    // Each name so far is in `names`, so one that isn't there differs from them all.
    invariant every service in services { names.has(name_key(service.name)) }
    invariant names_differ(services.map(service => service.name))

    if names.has(name_key(entry.name)) { fail mistake("two services are called {entry.name}") }
    names.add(name_key(entry.name))
    services.push(read_service(entry, index))
  }

  services
}

fn read_service(entry: ServiceEntry, index: StationIndex) -> Service {
  claim if succeeds and index.matches_names() { is_service_of(result, entry, index.stations) }

  label = "service {entry.name}"
  if entry.stops.size < 2 { fail mistake("{label}: it needs at least two stops") }
  stops = entry.stops.map(name => index.find(name, label))
  is_outbound = stops[0] < stops[1]
  for at in 1..stops.size {
    if stops[at] == stops[at - 1] or (stops[at - 1] < stops[at]) != is_outbound {
      order = "{entry.stops[at]} can't follow {entry.stops[at - 1]}"
      fail mistake("{label}: {order}, since a service runs one way along the line")
    }
  }

  Service { name: entry.name, stops }
}
