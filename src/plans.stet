// Decides which of a model's images stay. Only this module can make a Plan, so the rules on that
// type hold for every plan that's shown or carried out.
import ./models { Image, Images, Model, Models, Router, Version }
import ./routes { Route, has_images, is_route }
import ./sharing

pub type Outlook =
  | unknown_version
  | routed(Route)
  | stranded  // It can't reach its target even with the whole mirror.

// Why a router needs an image. The report gives the reasons in this order.
pub type Role = installed | step | target | unknown_version | missing_route

// `outlooks` has one entry for each of the model's routers, in the same order.
pub type Plan {
  pub readonly model: Model,
  pub readonly outlooks: List<Outlook>,
  pub readonly kept: Images,
  pub readonly is_smallest: Bool,  // False if the search stopped before it could be sure.
}
  claim @outlooks.size == @model.routers.size

  // A router that could reach its target before pruning still can afterward.
  claim every router in @model.routers {
    if can_upgrade(@model, router, @model.images) { can_upgrade(@model, router, @kept) }
  }

  // A router's installed image stays, if the mirror has it.
  claim every router in @model.routers {
    if router.installed is some(version) and @model.images.has(version) { @kept.has(version) }
  }

  // A router with an unknown version protects all the images for its model.
  claim every router in @model.routers {
    if is_unknown(@model, router) {
      every version, _ in @model.images { @kept.has(version) }
    }
  }

  // So does one that can't reach its target, since the tables don't show which images it needs.
  claim every router in @model.routers {
    if not can_upgrade(@model, router, @model.images) {
      every version, _ in @model.images { @kept.has(version) }
    }
  }

  // Moving an image mustn't break a link, through which another model may get its own image.
  claim every version, image in @model.images {
    if not image.links.is_empty() { @kept.has(version) }
  }

  // What's said about each router is true.
  claim every i, router in @model.routers { is_true(@outlooks[i], @model, router) }

  // The images that stay are just those that a link leads to, or in which some router has a role.
  claim every version, image in @kept { @model.images.get(version) == image }
  claim every version, image in @model.images {
    @kept.has(version)
      == (not image.links.is_empty()
        or any i, router in @model.routers { role(router, @outlooks[i], version) is not none })
  }

spec fn can_upgrade(model: Model, router: Router, available: Images) -> Bool {
  router.installed is some(start) and any route: [Version] {
    is_route(route, model.upgrades, start, router.target) and has_images(route, available)
  }
}

// A version that neither the mirror nor the upgrade table names may be a typing mistake.
spec fn is_unknown(model: Model, router: Router) -> Bool {
  version = router.installed else return true
  not model.images.has(version)
    and not model.upgrades.has(version)
    and every _, choices in model.upgrades { not choices.has(version) }
}

spec fn is_true(outlook: Outlook, model: Model, router: Router) -> Bool {
  match outlook {
    :unknown_version => is_unknown(model, router)
    :routed(route) => not is_unknown(model, router)
      and router.installed is some(start)
      and is_route(route, model.upgrades, start, router.target)
      and has_images(route, model.images)
    :stranded => not is_unknown(model, router) and not can_upgrade(model, router, model.images)
  }
}

pub fn Plan.leaving(self) -> List<Image> {
  claim every image in result { @lets_go(image) }
  claim every version, image in @model.images { @kept.has(version) or result.has(image) }

  @model.images.filter((version, _) => not @kept.has(version)).values()
}

pub spec fn Plan.lets_go(self, image: Image) -> Bool {
  any version, mirrored in @model.images { mirrored == image and not @kept.has(version) }
}

// The part that the image of `version` plays for this router, if any.
pub fn role(router: Router, outlook: Outlook, version: Version) -> Role? {
  claim match result {
    some(:installed) => router.installed == version
    some(:step) => outlook is :routed(route) and route.has(version) and version != router.target
    some(:target) => outlook is :routed(_) and version == router.target
    some(:unknown_version) => outlook is :unknown_version
    some(:missing_route) => outlook is :stranded and router.installed != version
    none => router.installed != version and outlook is :routed(route) and not route.has(version)
  }

  if outlook is :unknown_version { return :unknown_version }
  if router.installed == version { return :installed }
  if outlook is :stranded { return :missing_route }
  if outlook is :routed(route) and route.has(version) {
    return if version == router.target { :target } else { :step }
  }

  none
}

fn is_needed(routers: [Router], outlooks: [Outlook], version: Version) -> Bool {
  require routers.size == outlooks.size

  any i in 0..routers.size { role(routers[i], outlooks[i], version) is not none }
}

fn known_version(model: Model, router: Router) -> Version? {
  claim result == if is_unknown(model, router) { none } else { router.installed }

  version = try router.installed
  is_named = model.images.has(version)
    or model.upgrades.has(version)
    or model.upgrades.any((_, choices) => choices.has(version))
  if is_named { version } else { none }
}

// Returns the images that the routes should keep to, so that they share as much as they can.
fn proposal_for(model: Model, effort: Int) -> sharing.Proposal {
  var staying = Set.of(model.images.filter((_, image) => not image.links.is_empty()).keys())
  var trips = List<sharing.Trip>()
  for router in model.routers {
    start = known_version(model, router)
      else return sharing.Proposal { versions: Set.of(model.images.keys()), is_smallest: true }

    staying.add(start)
    trips.push(sharing.Trip { start, target: router.target })
  }

  sharing.propose(model, staying, trips, effort)
}

fn outlook_for(model: Model, router: Router, preferred: Images) -> Outlook {
  proved require every version, _ in preferred { model.images.has(version) }
  claim is_true(result, model, router)

  start = known_version(model, router) else return :unknown_version
  if routes.find(model.upgrades, preferred, start, router.target) is some(route) {
    return :routed(route)
  }

  // The proposal isn't trusted to show that a router is stranded. Only the whole mirror can.
  :routed(routes.find(model.upgrades, model.images, start, router.target) else return :stranded)
}

pub fn make(take model: Model, effort: Int = sharing.usual_effort) -> Plan {
  claim identical(result.model, old model)

  proposal = proposal_for(model, effort)
  var preferred = copy model.images
  preferred.retain((version, _) => proposal.versions.has(version))

  outlooks = model.routers.map(router => outlook_for(model, router, preferred))
  var kept = model.images
  kept.retain(
    (version, image) => not image.links.is_empty() or is_needed(model.routers, outlooks, version)
  )
  prove every i, router in model.routers {
    if can_upgrade(model, router, model.images) { can_upgrade(model, router, kept) }
  } by {
    roles_cover_a_route(model, router, outlooks[i], kept)
  }

  Plan { model, outlooks, kept, is_smallest: proposal.is_smallest }
}

pub fn make_all(chosen: Models) -> Map<Text, Plan> {
  claim every name, _ in result { chosen.has(name) }
  claim every name, model in chosen {
    result.get(name) is some(plan) and identical(plan.model, model)
  }

  var all_plans = Map<Text, Plan>()
  for name, model in chosen { all_plans[name] = make(model) }
  all_plans
}

proof fn roles_cover_a_route(model: Model, router: Router, outlook: Outlook, kept: Images) {
  require is_true(outlook, model, router)
  require every version, _ in model.images {
    if role(router, outlook, version) is not none { kept.has(version) }
  }

  claim if can_upgrade(model, router, model.images) { can_upgrade(model, router, kept) }

  if outlook is :routed(route) { prove has_images(route, kept) }
}
