// Looks for the fewest bytes of images that give every router a route.
//
// That's a hard problem in general (it includes set cover), so this is a branch-and-bound search
// with a limit on its work. Its answer is only a proposal: a mistake here could waste room, but
// plans.stet is proved to keep every route whatever it's given.
import ./models { Model, Version }

// How many upgrades the search may look at for one model. That takes about a tenth of a second.
// Counting work rather than time makes a preview and a later move agree.
pub const usual_effort = 10_000_000

// The way that some router has to go.
pub data Trip { start: Version, target: Version }

// If `is_smallest` is false, the search ran out of effort. Even then, no single image can be
// spared.
pub data Proposal { versions: Set<Version>, is_smallest: Bool }

// The search numbers the versions. `earlier` lists those that can be upgraded to this one.
data Node { version: Version, bytes: Int, earlier: List<Size> = [] }

// `starts` has the starts of the trips to each target, so that one pass can serve them all.
data Graph { nodes: List<Node> = [], starts: Map<Size, Set<Size>> = Map() }

type Choice = kept | undecided | excluded

// The first upgrade of the cheapest way to a target, and the bytes that the whole way would add.
data Way { next: Size, bytes: Int }

// The trip whose cheapest way adds the most bytes, and the largest undecided image on that way.
type Survey = all_served | impossible | dearest(bytes: Int, image: Size)

// `staying` has the images that stay anyway, and so cost nothing. Impossible trips are ignored.
pub fn propose(model: Model, staying: Set<Version>, trips: [Trip], effort: Int) -> Proposal {
  var graph = Graph {}, numbers = Map<Version, Size>(), choices = List<Choice>()
  for version in model.images.keys() + trips.map(trip => trip.start) {
    if numbers.has(version) { continue }
    numbers[version] = graph.nodes.size
    if model.images.get(version) is some(image) {
      graph.nodes.push(Node { version, bytes: image.bytes })
      choices.push(if staying.has(version) { :kept } else { :undecided })
    } else {
      graph.nodes.push(Node { version, bytes: 0 })
      choices.push(:excluded)
    }
  }

  for version, from in numbers {
    for next in model.upgrades.get(version) else continue {
      if numbers.get(next) is some(to) { graph.nodes[to].earlier.push(from) }
    }
  }

  for trip in trips {
    target = numbers.get(trip.target) else continue
    start = numbers.get(trip.start) else panic("every start was numbered")
    if start != target { graph.starts.get_or_insert(target, Set()).add(start) }
  }

  graph.drop_impossible_trips(choices)
  for target, _ in graph.starts { choices[target] = :kept }

  (best, is_smallest) = graph.search(choices, effort)
  needed = graph.without_spares(best, choices)
  numbers.retain((_, number) => needed[number] == :kept)
  Proposal { versions: Set.of(numbers.keys()), is_smallest }
}

fn Graph.drop_impossible_trips(edit self, choices: [Choice]) {
  var possible = Map<Size, Set<Size>>()
  for target, starts in @starts {
    ways = @ways_to(target, choices)
    served = starts.filter(start => ways[start] is not none)
    if not served.is_empty() { possible[target] = served }
  }

  @starts = possible
}

// Runs Dijkstra's algorithm backward from the target. Only undecided images add bytes.
fn Graph.ways_to(self, target: Size, choices: [Choice]) -> List<Way?> {
  var ways = List<Way?>.filled(@nodes.size, none), queue = Heap<(Int, Size)>()
  ways[target] = Way { next: target, bytes: 0 }
  queue.push((0, target), (a, b) => a < b)
  while queue.pop((a, b) => a < b) is some((bytes_after, next)) {
    bytes = match choices[next] {
      :kept => bytes_after
      :undecided => bytes_after + @nodes[next].bytes
      :excluded => continue
    }

    if ways[next] is some(way) and way.bytes < bytes_after { continue }

    for from in @nodes[next].earlier {
      if ways[from] is some(known) and known.bytes <= bytes { continue }
      ways[from] = Way { next, bytes }
      queue.push((bytes, from), (a, b) => a < b)
    }
  }

  ways
}

fn Graph.survey(self, choices: [Choice]) -> Survey {
  var survey: Survey = :all_served, most_bytes = 0
  for target, starts in @starts {
    ways = @ways_to(target, choices)
    for start in starts {
      way = ways[start] else return :impossible
      if way.bytes > most_bytes {
        most_bytes = way.bytes
        survey = :dearest(way.bytes, @largest_undecided(ways, start, target, choices))
      }
    }
  }

  survey
}

fn Graph.largest_undecided(
  self,
  ways: [Way?],
  start: Size,
  target: Size,
  choices: [Choice],
) -> Size {
  var undecided = List<Size>(), at = start
  while at != target {
    at = ways[at]?.next else panic("a way leads on to its target")
    if choices[at] == :undecided { undecided.push(at) }
  }

  undecided.max_by(image => @nodes[image].bytes) else panic("a way that adds bytes adds an image")
}

// Tries keeping each image that a survey names, and then excluding it. It gives up on a branch
// where the dearest trip alone would cost as much as the best answer so far. Returns that answer,
// and whether the search finished. It finds a first answer however little effort it's allowed.
fn Graph.search(self, fixed: [Choice], effort: Int) -> (List<Choice>, Bool) {
  survey_effort = @starts.size * @nodes.sum(node => 1 + node.earlier.size)
  var choices = copy fixed, decided = List<Size>(), effort_left = effort
  var best = copy fixed, best_bytes: Int? = none
  while best_bytes is none or effort_left > 0 {
    effort_left -= survey_effort
    spent = decided.filter(image => choices[image] == :kept).sum(image => @nodes[image].bytes)
    match @survey(choices) {
      :all_served if beats(spent, best_bytes) => {
        best = choices
        best_bytes = spent
      }
      :dearest(bytes, image) if beats(spent + bytes, best_bytes) => {
        choices[image] = :kept
        decided.push(image)
        continue
      }
      :all_served | :dearest(_, _) | :impossible => {}
    }

    // Go back to the latest image that hasn't been tried both ways.
    while decided.last() is some(image) and choices[image] == :excluded {
      choices[image] = :undecided
      _ = decided.pop()
    }

    choices[decided.last() else return (best, true)] = :excluded
  }

  (best, false)
}

fn beats(bytes: Int, best_bytes: Int?) -> Bool { bytes < (best_bytes else return true) }

// An unfinished search may have kept an image that its later choices made needless.
fn Graph.without_spares(self, best: [Choice], fixed: [Choice]) -> List<Choice> {
  var choices = best.map(choice => if choice == :kept { Choice.kept } else { Choice.excluded })
  var added = List<Size>()
  for image, choice in best {
    if choice == :kept and fixed[image] == :undecided { added.push(image) }
  }

  for image in added.sorted_by(at => -@nodes[at].bytes) {
    choices[image] = :excluded
    if @survey(choices) is :impossible { choices[image] = :kept }
  }

  choices
}
