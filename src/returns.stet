// Decides which of a model's images come back from cold storage.
import ./models { Images, Model, Version }
import ./routes
import ./sharing

// `stored` has the model's images in cold storage, and `fetched` has those that come back.
pub type Return {
  pub readonly model: Model,
  pub readonly stored: Images,
  pub readonly fetched: Images,
  pub readonly is_smallest: Bool,  // False if the search stopped before it could be sure.
}

// The mirror's images, and those of `more` whose versions it lacks.
fn together(mirrored: Images, more: Images) -> Images {
  var images = copy more
  for version, image in mirrored { images[version] = image }
  images
}

// Returns the images that the routes should keep to, so that the fewest bytes come back.
fn proposal_for(both: Model, mirrored: Images, effort: Int) -> sharing.Proposal {
  var free = Set.of(mirrored.keys()), trips = List<sharing.Trip>()
  for router in both.routers {
    start = router.installed else continue
    free.add(start)
    trips.push(sharing.Trip { start, target: router.target })
  }

  sharing.propose(both, free, trips, effort)
}

// A version that nothing names has no image and no upgrade, so its router asks for nothing.
pub fn choose(
  take model: Model,
  take stored: Images,
  effort: Int = sharing.usual_effort,
) -> Return {
  available = together(model.images, stored)
  proposal = proposal_for(Model { ..model, images: available }, model.images, effort)
  preferred = available.filter((version, _) => proposal.versions.has(version))

  var needed = Set<Version>()
  for router in model.routers {
    start = router.installed else continue
    needed.add(start)

    // The proposal isn't trusted to show that a router has no route.
    route = routes.find(model.upgrades, preferred, start, router.target)
      else routes.find(model.upgrades, available, start, router.target)
      else continue
    needed.extend(route)
  }

  fetched = stored.filter((version, _) => needed.has(version) and not model.images.has(version))
  Return { model, stored, fetched, is_smallest: proposal.is_smallest }
}
