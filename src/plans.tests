import ./examples { model, versions }

fn survivors(images: Str, steps: Str, routers: Str) -> Text {
  make(model(images, steps, routers)).kept.keys().sorted().join(" ")
}

test "a router keeps its installed image, its stepping stones and its target" {
  expect survivors("0 1 2 3 4 5", "0>1 1>2 1>3 2>3 3>4 4>5", "1>4") == "1 3 4"
}

test "a router whose installed image is already gone still keeps its route" {
  expect survivors("0 2 3", "1>2 2>3", "1>3") == "2 3"
}

test "a router at its target keeps only that image" {
  expect survivors("1 2 3", "1>2 2>3", "2>2") == "2"
}

test "a version that's missing, or that nothing names, protects every image" {
  expect survivors("1 2 3", "1>2", each("?>2", "7>2", "7>7", "1>2 ?>2")) == "1 2 3"
}

test "a version that only ends an upgrade is known" { expect survivors("1 2", "1>3", "3>3") == "" }

test "a stranded router keeps only its installed image" {
  plan = make(model("1 3", "1>2 2>3", "1>3"))
  expect plan.outlooks == [:stranded] and plan.kept.keys() == versions("1")
}

test "a model with no routers keeps nothing" { expect survivors("1 2", "1>2", "") == "" }

test "each image on a route has its own role" {
  router = Router { name: "a", installed: "1", target: "3" }
  roles = versions("1 2 3 4").map(version => role(router, :routed(versions("1 2 3")), version))
  expect roles == [:installed, :step, :target, none]
}
