import random
import ../examples { Few, images, model, numbered_images, numbered_model, versions }
import ../models { Image, Router }
import ../plans

fn fetched(mirrored: Str, stored: Str, steps: Str, routers: Str) -> Text {
  choose(model(mirrored, steps, routers), images(stored)).fetched.keys().sorted().join(" ")
}

test "a router gets back its installed image, its stepping stones and its target" {
  expect fetched("", "0 1 2 3 4 5", "0>1 1>2 1>3 2>3 3>4 4>5", "1>4") == "1 3 4"
}

test "a router with no route gets back only its installed image" {
  expect fetched("", "1 2 4", "1>2 2>3 3>4", "1>4") == "1"
}

test "a version that only cold storage names is known" {
  expect fetched("2", "1 3", "", "1>2") == "1"
}

test "a router whose version is unknown asks for nothing, and doesn't stop the others" {
  expect fetched("", "1 2 3 4", "1>2 3>4", "{each("?", "7")}>4 1>2") == "1 2"
}

test "the mirror's images cost nothing, even those that could leave" {
  expect fetched("1 big:90 9", "x:1 y:2 9", "1>x x>y y>9 1>big big>y", "1>9") == "y"
}

test "nor does an installed image that comes back anyway" {
  expect fetched("1 9", "big:90 x:1", "1>x x>9 1>big big>9", "1>9 big>big") == "big"
}

test "routers share a stepping stone, unless the search runs out of effort and says so" {
  network = model("9", "1>x 2>y 1>both 2>both x>9 y>9 both>9", "1>9 2>9")
  (effort, expected) = each((sharing.usual_effort, "both"), (0, "x y"))
  chosen = choose(network, images("x:6 y:6 both:10"), effort)
  expect chosen.fetched.keys() == versions(expected) and chosen.is_smallest == (effort > 0)
}

// What follows is a slow model of README.md's rules for a restore. It calls nothing of `choose`'s.

fn reaches(network: Model, router: Router, brought: [Version]) -> Bool {
  usable = network.images.keys() + brought
  var reached: List<Version> = [router.installed else return false]
  for _ in usable {
    for from, choices in network.upgrades {
      for to in choices {
        if reached.has(from) and usable.has(to) { reached.push_unique(to) }
      }
    }
  }

  reached.has(router.target)
}

fn is_enough(network: Model, stored: Images, brought: [Version]) -> Bool {
  network.routers.all(router => {
    version = router.installed else return true
    (network.images.has(version) or brought.has(version) or not stored.has(version))
      and reaches(network, router, brought) == reaches(network, router, stored.keys())
  })
}

fn bytes_of(stored: Images, brought: [Version]) -> Int {
  stored.filter((version, _) => brought.has(version)).values().sum(image => image.bytes)
}

fn check_against_every_subset(network: Model, stored: Images) {
  var subsets: List<List<Version>> = [[]]
  for version, _ in stored { subsets += subsets.map(subset => subset + [version]) }
  enough = subsets.filter(subset => is_enough(network, stored, subset))
  best = choose(network, stored)
  expect best.is_smallest
  expect bytes_of(stored, best.fetched.keys())
    == enough.map(some_of => bytes_of(stored, some_of)).min()

  // However soon either search stops, no image can be spared, and pruning sends none away again.
  for effort in [0, 100, sharing.usual_effort] {
    chosen = choose(network, stored, effort).fetched
    brought = chosen.keys()
    expect is_enough(network, stored, brought)
    expect brought.all(
      spare => not is_enough(network, stored, brought.filter(other => other != spare))
    )

    var after = network
    for version, image in chosen { after.images[version] = image }
    kept = plans.make(after, effort).kept
    expect brought.all(version => kept.has(version))
    expect choose(after, stored, effort).fetched.is_empty()
  }
}

test "any small model gets back the fewest bytes that are enough" (
  mirrored: List<(Few, Few)>,
  stored: List<(Few, Few)>,
  steps: List<(Few, Few)>,
  routers: List<(Few?, Few)>,
) {
  check_against_every_subset(numbered_model(mirrored, steps, routers), numbered_images(stored))
}

// Generated models seldom leave a real choice of stepping stones, so these are built to.
test "a model with many routes gets back the fewest bytes that are enough" {
  var rng = random.new(each(0..60))
  var network = model("y", "", "a>y b>y c>z d>z a>z"), stored = images("a z")
  stones = versions("1 2 3 4 5 6 7")
  for stone in stones {
    edit place = if rng.chance(0.2) { network.images } else { stored }
    place[stone] = Image { file: stone, bytes: 1 + rng.below(9) }
    for from in versions("a b c d") + stones {
      if rng.below(3) == 0 { network.upgrades.get_or_insert(from, []).push(stone) }
    }

    for to in versions("a y z") {
      if rng.below(3) == 0 { network.upgrades.get_or_insert(stone, []).push(to) }
    }
  }

  check_against_every_subset(network, stored)
}
