// Finds a router's way from one version to another.
import ./models { Images, Version, Upgrades }

// The versions that a router runs in turn, beginning with the one that it has now.
pub type Route = List<Version>

pub spec fn permits(upgrades: Upgrades, from: Version, to: Version) -> Bool {
  upgrades.get(from) is some(choices) and choices.has(to)
}

// Whether `route` leads from `start` to `target` by permitted upgrades, whatever images there are.
pub spec fn is_route(
  route: [Version],
  upgrades: Upgrades,
  start: Version,
  target: Version,
) -> Bool {
  route.size > 0
    and route[0] == start
    and route[route.size - 1] == target
    and every i in 1..route.size { permits(upgrades, route[i - 1], route[i]) }
}

// A router is already running the first version of its route, so it needs no image of that one.
pub spec fn has_images(route: [Version], available: Images) -> Bool {
  every i in 1..route.size { available.has(route[i]) }
}

// A version that the search has reached, and the position of the visit that it came from.
data Visit { version: Version, previous: Size }

// Returns a route with the fewest upgrades, among those that need only the available images.
pub fn find(upgrades: Upgrades, available: Images, start: Version, target: Version) -> Route? {
  claim if result is some(route) {
    is_route(route, upgrades, start, target) and has_images(route, available)
  }

  claim if result is none {
    every route: [Version] {
      not (is_route(route, upgrades, start, target) and has_images(route, available))
    }
  }

  var visits: List<Visit> = [Visit { version: start, previous: 0 }]
  var seen = Set.of([start]), at = 0
  while at < visits.size {
    invariant 0 <= at <= visits.size and is_search(visits, upgrades, available, start)
    invariant seen.has(start)
    invariant every version in seen {
      any visit in visits { visit.version == version }
    }

    invariant every i in 0..at {
      visits[i].version != target and leads_only_to(seen, visits[i].version, upgrades, available)
    }

    version = visits[at].version
    if version == target { return route_to(visits, at) }
    if upgrades.get(version) is some(choices) {
      spec seen_before = seen
      for done, next in choices {
        invariant every earlier in seen_before { seen.has(earlier) }
        invariant every i in 0..done {
          if available.has(choices[i]) { seen.has(choices[i]) }
        }

        if available.has(next) and not seen.has(next) {
          seen.add(next)
          visits.push(Visit { version: next, previous: at })
        }
      }
    }

    prove leads_only_to(seen, visits[at].version, upgrades, available)
    at += 1
  }

  proof no_way_out(seen, upgrades, available, start, target)
  none
}

fn route_to(visits: [Visit], last: Size) -> Route {
  require last < visits.size
  proved require every i in 1..visits.size { visits[i].previous < i }
  claim result.size > 0 and result[0] == visits[0].version
  claim result[result.size - 1] == visits[last].version
  claim every i in 1..result.size { was_followed(visits, result[i - 1], result[i]) }

  var route: Route = [visits[last].version], at = last
  while at > 0 {
    invariant at < visits.size and route.size > 0 and route[0] == visits[at].version

    at = visits[at].previous
    route.insert(0, visits[at].version)
  }

  route
}

spec fn was_followed(visits: [Visit], from: Version, to: Version) -> Bool {
  any i in 1..visits.size {
    visits[i].previous < i
      and visits[visits[i].previous].version == from
      and visits[i].version == to
  }
}

// Each visit but the first is one possible upgrade away from an earlier one.
spec fn is_search(visits: [Visit], upgrades: Upgrades, available: Images, start: Version) -> Bool {
  visits.size > 0 and visits[0].version == start and every i in 1..visits.size {
    visits[i].previous < i
      and available.has(visits[i].version)
      and permits(upgrades, visits[visits[i].previous].version, visits[i].version)
  }
}

spec fn leads_only_to(
  seen: Set<Version>,
  from: Version,
  upgrades: Upgrades,
  available: Images,
) -> Bool {
  every to: Version {
    if permits(upgrades, from, to) and available.has(to) { seen.has(to) }
  }
}

// No route leaves a set of versions that no single upgrade leaves.
proof fn no_way_out(
  seen: Set<Version>,
  upgrades: Upgrades,
  available: Images,
  start: Version,
  target: Version,
) {
  require seen.has(start) and not seen.has(target)
  require every version in seen { leads_only_to(seen, version, upgrades, available) }
  claim every route: [Version] {
    not (is_route(route, upgrades, start, target) and has_images(route, available))
  }
}
