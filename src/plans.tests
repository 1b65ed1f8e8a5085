import random
import ./examples { Few, model, numbered_model, versions }
import ./models { Image }

fn survivors(images: Str, steps: Str, routers: Str) -> Text {
  make(model(images, steps, routers)).kept.keys().sorted().join(" ")
}

test "a router keeps its installed image, its stepping stones and its target" {
  expect survivors("0 1 2 3 4 5", "0>1 1>2 1>3 2>3 3>4 4>5", "1>4") == "1 3 4"
}

test "a router whose installed image is already gone still keeps its route" {
  expect survivors("0 2 3", "1>2 2>3", "1>3") == "2 3"
}

test "a router at its target keeps only that image" {
  expect survivors("1 2 3", "1>2 2>3", "2>2") == "2"
}

test "a version that's missing, or that nothing names, protects every image" {
  expect survivors("1 2 3", "1>2", each("?>2", "7>2", "7>7", "1>2 ?>2")) == "1 2 3"
}

test "a version that only ends an upgrade is known" { expect survivors("1 2", "1>3", "3>3") == "" }

test "a stranded router protects every image" {
  plan = make(model("0 1 3", "1>2 2>3", "1>3"))
  expect plan.outlooks == [:stranded] and plan.kept.keys() == versions("0 1 3")
}

test "a model with no routers keeps nothing" { expect survivors("1 2", "1>2", "") == "" }

test "each image on a route has its own role" {
  router = Router { name: "a", installed: "1", target: "3" }
  roles = versions("1 2 3 4").map(version => role(router, :routed(versions("1 2 3")), version))
  expect roles == [:installed, :step, :target, none]
}

test "two routers share one stepping stone, though each has a smaller one of its own" {
  expect survivors("x:6 y:6 both:10 9", "1>x 2>y 1>both 2>both x>9 y>9 both>9", "1>9 2>9")
    == "9 both"
}

test "they don't share one that's larger than both of theirs together" {
  expect survivors("x:6 y:6 both:13 9", "1>x 2>y 1>both 2>both x>9 y>9 both>9", "1>9 2>9")
    == "9 x y"
}

test "a longer route is chosen if its images stay anyway" {
  expect survivors("1 2 3 x:1 9", "1>x x>9 1>2 2>3 3>9", "1>9 2>2 3>3") == "1 2 3 9"
}

test "a search that runs out of effort says so" {
  plan =
    make(model("x:6 y:6 both:10 9", "1>x 2>y 1>both 2>both x>9 y>9 both>9", "1>9 2>9"), effort: 0)
  expect plan.kept.keys() == versions("x y 9") and not plan.is_smallest
}

test "an image that a link leads to stays, so routes prefer it" {
  var network = model("x:1 9", "1>x 1>y x>9 y>9", "1>9")
  network.images["y"] = Image { file: "m/y.bin", bytes: 50, links: ["m/stable"] }
  expect make(network).kept.keys() == versions("9 y")
}

// What follows is a slow model, written from the spec's words. It calls nothing of the planner's.

fn reaches(network: Model, router: Router, images: [Version]) -> Bool {
  var reached: List<Version> = [router.installed else return false]
  for _ in images {
    for from, choices in network.upgrades {
      for to in choices {
        if reached.has(from) and images.has(to) { reached.push_unique(to) }
      }
    }
  }

  reached.has(router.target)
}

fn is_safe(network: Model, images: [Version]) -> Bool {
  mirror = network.images.keys()
  named = mirror + network.upgrades.keys() + network.upgrades.values().flat_map(choices => choices)
  network.routers.all(router => {
    if router.installed is some(version)
        and named.has(version)
        and reaches(network, router, mirror) {
      (images.has(version) or not mirror.has(version)) and reaches(network, router, images)
    } else {
      images.size == mirror.size
    }
  })
}

fn bytes_of(network: Model, images: [Version]) -> Int {
  network.images.filter((version, _) => images.has(version)).values().sum(image => image.bytes)
}

fn fewest_safe_bytes(network: Model) -> Int {
  var subsets: List<List<Version>> = [[]]
  for version, _ in network.images { subsets += subsets.map(subset => subset + [version]) }
  subsets.filter(subset => is_safe(network, subset)).map(subset => bytes_of(network, subset)).min()
    else panic("keeping everything is safe")
}

fn check_against_every_subset(network: Model) {
  plan = make(network)
  expect plan.is_smallest and is_safe(network, plan.kept.keys())
  expect bytes_of(network, plan.kept.keys()) == fewest_safe_bytes(network)

  // However soon the search stops, no image can be spared, and a second run would move nothing.
  for effort in [0, 100, sharing.usual_effort] {
    kept = make(network, effort).kept
    expect is_safe(network, kept.keys())
    expect kept.all((spare, _) => not is_safe(network, kept.keys().filter(other => other != spare)))
    expect make(Model { ..network, images: kept }, effort).kept == kept
  }
}

// One router with no route protects every image, which would leave the search untested.
fn check_with_and_without_protection(network: Model) {
  check_against_every_subset(network)
  routers = network.routers.filter(router => reaches(network, router, network.images.keys()))
  if routers != network.routers { check_against_every_subset(Model { ..network, routers }) }
}

test "any small model keeps the fewest bytes that are safe" (
  sizes: List<(Few, Few)>,
  steps: List<(Few, Few)>,
  routers: List<(Few?, Few)>,
) {
  check_with_and_without_protection(numbered_model(sizes, steps, routers))
}

// Generated models seldom leave a real choice of stepping stones, so these are built to.
test "a model with many routes keeps the fewest bytes that are safe" {
  var rng = random.new(each(0..60))
  var network = model("y z", "", "a>y b>y c>z d>z a>z")
  stones = versions("1 2 3 4 5 6 7")
  for stone in stones {
    network.images[stone] = Image { file: stone, bytes: 1 + rng.below(9) }
    for from in versions("a b c d") + stones {
      if rng.below(3) == 0 { network.upgrades.get_or_insert(from, []).push(stone) }
    }

    for to in versions("y z") {
      if rng.below(3) == 0 { network.upgrades.get_or_insert(stone, []).push(to) }
    }
  }

  check_with_and_without_protection(network)
}
