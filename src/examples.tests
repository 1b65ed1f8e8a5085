// Short ways to write the models that tests use.
import ./models { Image, Images, Model, Router, Upgrades, Version }

pub fn versions(names: Str) -> List<Version> { names.words().map(name => "{name}") }

// Reads upgrades such as "1>2 2>3".
pub fn upgrades(steps: Str) -> Upgrades {
  var permitted: Upgrades = Map()
  for step in steps.words() {
    (from, some(to)) = step.cut('>') else panic("an upgrade is written as FROM>TO")
    permitted.get_or_insert(from, []).push(to)
  }

  permitted
}

// Reads images such as "1 2:50", where 50 is a size.
pub fn images(sized: Str) -> Images {
  var found: Images = Map()
  for image in sized.words() {
    (version, size) = image.cut(':')
    bytes = (size else "10").to_int() else panic("a size is a number")
    found[version] = Image { file: "m/{version}.bin", bytes }
  }

  found
}

// Reads routers such as "1>3 ?>3", each with its installed version and its target.
pub fn model(sized: Str, steps: Str, routers: Str) -> Model {
  var built = Model { images: images(sized), upgrades: upgrades(steps) }
  for router in routers.words() {
    (version, some(target)) = router.cut('>') else panic("a router is written as VERSION>TARGET")
    installed: Version? = if version == "?" { none } else { version }
    built.routers.push(Router { name: router, installed, target })
  }

  built
}
