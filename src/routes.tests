import ./examples { versions }

fn from_1_to_4(steps: Str, images: Str) -> Route? {
  find(examples.upgrades(steps), examples.images(images), "1", "4")
}

test "a route takes the fewest upgrades" {
  expect from_1_to_4("1>2 2>3 3>4 1>3", "2 3 4") == versions("1 3 4")
}

test "a route goes around a missing image" {
  expect from_1_to_4("1>2 2>4 1>3 3>4", "3 4") == versions("1 3 4")
}

test "there's no route without every image after the first" {
  expect from_1_to_4("1>2 2>4", each("1 2", "1 4")) is none
}

test "an upgrade only goes one way, and a cycle ends the search" {
  expect from_1_to_4("1>1 1>2 2>1 4>2", "1 2 4") is none
}

test "a router at its target needs no image" {
  expect find(Map(), Map(), "1", "1") == versions("1")
}
