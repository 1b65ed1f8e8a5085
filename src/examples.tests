// Short ways to write, or to generate, the models that tests use.
import random { Rng }
import ./models { Image, Images, Model, Router, Upgrades, Version }

pub fn versions(names: Str) -> List<Version> { names.words().map(name => "{name}") }

// Reads upgrades such as "1>2 2>3".
pub fn upgrades(steps: Str) -> Upgrades {
  var permitted: Upgrades = Map()
  for step in steps.words() {
    (from, some(to)) = step.cut('>') else panic("an upgrade is written as FROM>TO")
    permitted.get_or_insert(from, []).push(to)
  }

  permitted
}

// Reads images such as "1 2:50", where 50 is a size.
pub fn images(sized: Str) -> Images {
  var found: Images = Map()
  for image in sized.words() {
    (version, size) = image.cut(':')
    bytes = (size else "10").to_int() else panic("a size is a number")
    found[version] = Image { file: "m/{version}.bin", bytes }
  }

  found
}

// Reads routers such as "1>3 ?>3", each with its installed version and its target.
pub fn model(sized: Str, steps: Str, routers: Str) -> Model {
  var built = Model { images: images(sized), upgrades: upgrades(steps) }
  for router in routers.words() {
    (version, some(target)) = router.cut('>') else panic("a router is written as VERSION>TARGET")
    installed: Version? = if version == "?" { none } else { version }
    built.routers.push(Router { name: router, installed, target })
  }

  built
}

pub fn one_of(edit rng: Rng, choices: [Text]) -> Text { choices[rng.below(choices.size)] }

// With so few numbers, the parts of a generated model often name the same version.
pub type Few = Int where 0 <= it <= 5

// Makes an image of each version and size.
pub fn numbered_images(sizes: [(Few, Few)]) -> Images { images(sized_versions(sizes)) }

pub fn numbered_model(sizes: [(Few, Few)], steps: [(Few, Few)], routers: [(Few?, Few)]) -> Model {
  model(
    sized_versions(sizes),
    steps.map(((from, to)) => "{from}>{to}").join(" "),
    routers
      .map(((version, target)) => "{version.map(known => "{known}") else "?"}>{target}")
      .join(" "),
  )
}

fn sized_versions(sizes: [(Few, Few)]) -> Text {
  sizes.map(((version, size)) => "{version}:{size + 1}").join(" ")
}
