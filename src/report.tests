import ./examples { images, model }

// The plan for the mirror afterward has a search of its own, which may or may not finish.
test "a restore whose search stopped early gets the usual warning, once" {
  network = model("9", "1>x 2>y 1>both 2>both x>9 y>9 both>9", "1>9 2>9")
  chosen = chooser.choose(network, images("x:6 y:6 both:10"), effort: 0)
  plan = plans.make(models.Model { ..network, images: images("9 x:6 y:6") }, effort: each(0, 1000))
  shown = preview(Map.of_pairs([("m", plan)]), [], Map.of_pairs([("m", chosen)]))
  expect shown.count("m: there were too many routes to try them all") == 1
}
