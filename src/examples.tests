// Short ways to write the models that tests use.
import ./models { Upgrades, Version }

pub fn versions(names: Str) -> List<Version> { names.words().map(name => "{name}") }

// Reads upgrades such as "1>2 2>3".
pub fn upgrades(steps: Str) -> Upgrades {
  var permitted: Upgrades = Map()
  for step in steps.words() {
    (from, some(to)) = step.cut('>') else panic("an upgrade is written as FROM>TO")
    permitted.get_or_insert(from, []).push(to)
  }

  permitted
}
