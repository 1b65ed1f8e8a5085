// Decides which of a model's images come back from cold storage. Only this module can make a
// Return, so the rules on that type hold for every one that's shown or carried out.
import ../models { Images, Model, Router, Version }
import ../routes { has_images, is_route }
import ../sharing

// `stored` has the model's images in cold storage, and `fetched` has those that come back.
pub type Return {
  pub readonly model: Model,
  pub readonly stored: Images,
  pub readonly fetched: Images,
  pub readonly is_smallest: Bool,  // False if the search stopped before it could be sure.
}
  // Only cold storage's images come back, and none of a version that the mirror has.
  claim every version, image in @fetched {
    @stored.get(version) == image and not @model.images.has(version)
  }

  // Each router ends up with its installed image, if either place has it.
  claim every router in @model.routers {
    if router.installed is some(version) and @stored.has(version) {
      @model.images.has(version) or @fetched.has(version)
    }
  }

  // It ends up with a route, if the two places together give it one.
  claim every router in @model.routers {
    if can_upgrade_with(@model, router, @stored) { can_upgrade_with(@model, router, @fetched) }
  }

spec fn can_upgrade_with(model: Model, router: Router, more: Images) -> Bool {
  router.installed is some(start) and any route: [Version] {
    is_route(route, model.upgrades, start, router.target)
      and every i in 1..route.size { model.images.has(route[i]) or more.has(route[i]) }
  }
}

// The mirror's images, and those of `more` whose versions it lacks.
fn together(mirrored: Images, more: Images) -> Images {
  claim every version: Version {
    result.has(version) == (mirrored.has(version) or more.has(version))
  }

  var images = copy more
  for version, image in mirrored { images[version] = image }
  images
}

// Returns the images that the routes should keep to, so that the fewest bytes come back.
fn proposal_for(both: Model, mirrored: Images, effort: Int) -> sharing.Proposal {
  var free = Set.of(mirrored.keys()), trips = List<sharing.Trip>()
  for router in both.routers {
    start = router.installed else continue
    free.add(start)
    trips.push(sharing.Trip { start, target: router.target })
  }

  sharing.propose(both, free, trips, effort)
}

spec fn is_enough(needed: [Version], model: Model, router: Router, available: Images) -> Bool {
  start = router.installed else return true
  needed.has(start)
    and ((is_route(needed, model.upgrades, start, router.target) and has_images(needed, available))
      or every route: [Version] {
        not (is_route(route, model.upgrades, start, router.target) and has_images(route, available))
      })
}

// The router's route or, if it can have none, just its installed version. A version that nothing
// names has no image and no upgrade, so nothing comes back for it.
fn needs_of(model: Model, router: Router, preferred: Images, available: Images) -> List<Version> {
  proved require every version, _ in preferred { available.has(version) }
  claim is_enough(result, model, router, available)

  start = router.installed else return []

  // The proposal isn't trusted to show that a router has no route.
  routes.find(model.upgrades, preferred, start, router.target)
    else routes.find(model.upgrades, available, start, router.target)
    else [start]
}

pub fn choose(
  take model: Model,
  take stored: Images,
  effort: Int = sharing.usual_effort,
) -> Return {
  claim identical(result.model, old model) and identical(result.stored, old stored)

  available = together(model.images, stored)
  proposal = proposal_for(Model { ..model, images: available }, model.images, effort)
  preferred = available.filter((version, _) => proposal.versions.has(version))

  needs = model.routers.map(router => needs_of(model, router, preferred, available))
  var fetched = stored
  fetched.retain(
    (version, _) => not model.images.has(version) and needs.any(needed => needed.has(version))
  )
  prove every i, router in model.routers {
    if can_upgrade_with(model, router, stored) { can_upgrade_with(model, router, fetched) }
  } by {
    needs_cover_a_route(model, router, needs[i], stored, available, fetched)
  }

  Return { model, stored, fetched, is_smallest: proposal.is_smallest }
}

proof fn needs_cover_a_route(
  model: Model,
  router: Router,
  needed: [Version],
  stored: Images,
  available: Images,
  fetched: Images,
) {
  require is_enough(needed, model, router, available)
  require every version: Version {
    available.has(version) == (model.images.has(version) or stored.has(version))
  }

  require every version in needed {
    if stored.has(version) { model.images.has(version) or fetched.has(version) }
  }

  claim if can_upgrade_with(model, router, stored) { can_upgrade_with(model, router, fetched) }
}
