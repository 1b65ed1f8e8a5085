// Judges a run on a drawn network by the words of the spec. It calls nothing of the program's.
import ./networks { Image, Network, Router, model_names }

fn has_image(images: [Image], model: Str, version: Str) -> Bool {
  images.any(image => image.model == model and image.version == version)
}

// Returns none if the version is unknown.
fn known_version(network: Network, router: Router) -> Text? {
  version = try router.installed
  is_in_table = network.upgrades.any(
    upgrade => upgrade.model == router.model and (upgrade.from == version or upgrade.to == version)
  )
  if is_in_table or has_image(network.images, router.model, version) { version } else { none }
}

fn reaches_target(network: Network, router: Router, images: [Image]) -> Bool {
  var reached: List<Text> = [router.installed else return false], at = 0
  while at < reached.size {
    for upgrade in network.upgrades {
      if upgrade.model == router.model
          and upgrade.from == reached[at]
          and has_image(images, upgrade.model, upgrade.to) {
        reached.push_unique(upgrade.to)
      }
    }

    at += 1
  }

  reached.has(router.target)
}

// Whether a mirror with just these images keeps the spec's three promises, and breaks no link.
pub fn is_safe(network: Network, kept: [Image]) -> Bool {
  gone = network.images.filter(image => not kept.has(image))
  network.links.all(link => not gone.has(link.image) and not gone.has(link.leads_to))
    and network.routers.all(router => {
      version =
        known_version(network, router) else return gone.all(image => image.model != router.model)
      not has_image(gone, router.model, version)
        and (reaches_target(network, router, kept)
          or not reaches_target(network, router, network.images))
    })
}

pub fn has_spare(network: Network, kept: [Image]) -> Bool {
  kept.any(spare => is_safe(network, kept.filter(image => image != spare)))
}
