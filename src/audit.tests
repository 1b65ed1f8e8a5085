// Judges a run on a drawn network by the words of the spec. It calls nothing of the program's.
import ./networks { Image, Network, Router, Upgrade, model_names }

fn has_image(images: [Image], model: Str, version: Str) -> Bool {
  images.any(image => image.model == model and image.version == version)
}

// Returns none if the version is unknown.
fn known_version(network: Network, router: Router) -> Text? {
  version = try router.installed
  is_in_table = network.upgrades.any(
    upgrade => upgrade.model == router.model and (upgrade.from == version or upgrade.to == version)
  )
  if is_in_table or has_image(network.images, router.model, version) { version } else { none }
}

fn reaches_target(network: Network, router: Router, images: [Image]) -> Bool {
  var reached: List<Text> = [router.installed else return false], at = 0
  while at < reached.size {
    for upgrade in network.upgrades {
      if upgrade.model == router.model
          and upgrade.from == reached[at]
          and has_image(images, upgrade.model, upgrade.to) {
        reached.push_unique(upgrade.to)
      }
    }

    at += 1
  }

  reached.has(router.target)
}

// Whether a mirror with just these images keeps all that each router is promised, and breaks no
// link.
pub fn is_safe(network: Network, kept: [Image]) -> Bool {
  gone = network.images.filter(image => not kept.has(image))
  network.links.all(link => not gone.has(link.image) and not gone.has(link.leads_to))
    and network.routers.all(router => {
      if known_version(network, router) is some(version)
          and reaches_target(network, router, network.images) {
        not has_image(gone, router.model, version) and reaches_target(network, router, kept)
      } else {
        gone.all(image => image.model != router.model)
      }
    })
}

pub fn has_spare(network: Network, kept: [Image]) -> Bool {
  kept.any(spare => is_safe(network, kept.filter(image => image != spare)))
}

// Whether a mirror with these images gives each router all that a restore promises. `network` has
// the images of both places.
pub fn is_restored(network: Network, images: [Image]) -> Bool {
  network.routers.all(router => {
    version = known_version(network, router) else return true
    has_image(images, router.model, version) == has_image(network.images, router.model, version)
      and reaches_target(network, router, images) == reaches_target(network, router, network.images)
  })
}

// What a refusal has to say of each model that has routers in service, but no folder.
pub fn missing_folders(network: Network) -> Map<Text, Text> {
  paths = network.images.map(image => image.path()) + network.others.keys()
  var missing = Map<Text, Text>()
  for model in model_names {
    routers = network.routers.filter(router => router.model == model)
    if not routers.is_empty()
        and not paths.any(path => path.lower_ascii().starts_with("{model}/")) {
      missing[model] = "the mirror has no folder for this model, for {names_of(routers)}"
    }
  }

  missing
}

// What follows checks that a preview is true. The program is free to choose the routes, so those
// are read from it and checked. Everything else that it says follows from them and from the
// network.

// The versions that each router will run in turn, by the router's name.
type Routes = Map<Text, List<Text>>

// Expects every line of the preview to be true, and none to be missing.
pub fn check_preview(network: Network, preview: Str) {
  routes = routes_in(preview)
  for router in network.routers { check_route(network, router, routes.get(router.name)) }
  expect statements_in(preview).sorted() == true_statements(network, routes).sorted()
}

// What a run with --model is about. Every link is kept, since one may lead to this model's image.
pub fn part_for(network: Network, model: Str) -> Network {
  Network {
    ..network,
    images: network.images.filter(image => image.model == model),
    others: network.others.filter((path, _) => path.lower_ascii().starts_with("{model}/")),
    routers: network.routers.filter(router => router.model == model),
  }
}

fn routes_in(preview: Str) -> Routes {
  var routes: Routes = Map()
  for line in preview.lines() {
    (route, some(names)) = (line.strip_prefix("  route  ") else continue).cut_text(" for ")
      else panic("a route is for some routers")
    for name in names.split_text(", ") {
      routes[name] = route.split_text(" > ").map(version => "{version}")
    }
  }

  routes
}

fn check_route(network: Network, router: Router, printed: List<Text>?) {
  expect (printed is not none)
    == (known_version(network, router) is some(version)
      and version != router.target
      and reaches_target(network, router, network.images))

  route = printed else return
  expect route.first() == router.installed and route.last() == router.target
  for i in 1..route.size {
    expect network.upgrades.has(Upgrade { model: router.model, from: route[i - 1], to: route[i] })
    expect has_image(network.images, router.model, route[i])
  }
}

// Puts each line after the ones that it's indented under, so that their order doesn't matter.
fn statements_in(preview: Str) -> List<Text> {
  var statements = List<Text>(), above = List<Text>()
  for line in preview.lines() {
    if line.is_empty() { continue }
    above.truncate(if line.starts_with("   ") { 2 } else if line.starts_with(" ") { 1 } else { 0 })
    above.push(line.trim())
    statements.push(above.join(" / "))
  }

  statements
}

// A heading is only printed if there's something under it.
fn under(heading: Str, lines: [Text]) -> List<Text> {
  if lines.is_empty() { [] } else { ["{heading}"] + lines.map(line => "{heading} / {line}") }
}

fn true_statements(network: Network, routes: Routes) -> List<Text> {
  var statements = List<Text>(), warnings = List<Text>()
  for model in model_names {
    images = network.images.filter(image => image.model == model)
    routers = network.routers.filter(router => router.model == model)
    lines =
      images.flat_map(image => image_lines(network, routes, image)) + route_lines(routers, routes)
    statements += under(model, lines)
    if images.is_empty() and not routers.is_empty() {
      warnings.push("{model}: the mirror has no images of this model, for {names_of(routers)}")
    } else {
      warnings += routers
        .flat_map(router => warnings_for(network, router))
        .map(warning => "{model}: {warning}")
    }
  }

  staying = network.images.filter(image => not reasons(network, routes, image).is_empty())
  leaving = network.images.filter(image => not staying.has(image))
  statements
    + under("Not images, so left alone", network.others.keys())
    + under("Warnings", warnings)
    + ["Staying: {total(staying)}. Leaving: {total(leaving)}."]
}

fn image_lines(network: Network, routes: Routes, image: Image) -> List<Text> {
  described = "{image.path()} ({image.contents.size} B)"
  why = reasons(network, routes, image)
  if why.is_empty() { ["leave  {described}"] } else { under("keep   {described}", why) }
}

fn reasons(network: Network, routes: Routes, image: Image) -> List<Text> {
  var names = Map<Text, List<Text>>()
  for router in network.routers {
    if router.model != image.model { continue }
    reason = reason_for(network, routes, router, image.version) else continue
    names.get_or_insert(reason, []).push(router.name)
  }

  // A link and the image that it leads to are one file.
  file = network.links.first_where(link => link.image == image)?.leads_to else image
  links = network.links.filter(link => link.leads_to == file).map(link => {
    if link.image == image {
      "a link, and links never move"
    } else {
      "linked as {link.image.path()}"
    }
  })

  links + names.map((reason, routers) => "{reason} {routers.join(", ")}")
}

fn reason_for(network: Network, routes: Routes, router: Router, version: Text) -> Text? {
  installed = known_version(network, router) else return "protected by the unknown version of"
  if version == installed { return "installed on" }
  if not reaches_target(network, router, network.images) {
    return "protected by the missing route of"
  }

  if not (try routes.get(router.name)).has(version) { return none }
  if version == router.target { "target of" } else { "stepping stone for" }
}

fn route_lines(routers: [Router], routes: Routes) -> List<Text> {
  var names = Map<Text, List<Text>>()
  for router in routers {
    route = routes.get(router.name) else continue
    names.get_or_insert(route.join(" > "), []).push(router.name)
  }

  names.map((route, travelers) => "route  {route} for {travelers.join(", ")}")
}

fn warnings_for(network: Network, router: Router) -> List<Text> {
  version = router.installed else return ["{router.name} has an unknown version"]
  if known_version(network, router) is none {
    return ["{router.name} runs {version}, which is in neither the mirror nor the upgrade table"]
  }

  var warnings = List<Text>()
  if not has_image(network.images, router.model, version) {
    warnings.push("{router.name} runs {version}, and the mirror has no image to recover it with")
  }

  if not reaches_target(network, router, network.images) {
    warnings.push("{router.name} already can't get from {version} to {router.target}")
  }

  warnings
}

fn names_of(routers: [Router]) -> Text { routers.map(router => router.name).join(", ") }

// A drawn network's images add up to less than 1 kB.
pub fn total(images: [Image]) -> Text {
  "{images.size.with_noun("image", "images")}, {images.sum(image => image.contents.size)} B"
}
