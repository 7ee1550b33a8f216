// Which screens a customer can get to, and by which taps.
import ./orders { Graph }

pub spec fn links_to(graph: Graph, from: Int, to: Int) -> Bool {
  0 <= from < graph.screens.size and any link in graph.screens[from].links { link.to == to }
}

// How a screen is reached: after how many screens, and from which. A start isn't reached from any.
pub data Arrival { depth: Size, via: Size? }

// The arrivals include every offered start and every offered link of a screen that's reached.
pub spec fn misses_nothing(
  graph: Graph,
  offered: [Bool],
  starts: [Size],
  arrivals: [Arrival?],
) -> Bool {
  arrivals.size == graph.screens.size
    and offered.size == arrivals.size
    and (every at in starts {
      at < offered.size and (not offered[at] or arrivals[at] is not none)
    })
    and every at in 0..arrivals.size { is_followed(graph, offered, arrivals, at) }
}

spec fn is_followed(graph: Graph, offered: [Bool], arrivals: [Arrival?], at: Int) -> Bool {
  if not (0 <= at < arrivals.size == graph.screens.size) { return false }
  arrivals[at] is none or every link in graph.screens[at].links {
    offered.get(link.to) != true or arrivals[link.to] is not none
  }
}

// Each arrival is at an offered screen, which is a start or is linked from a screen that's reached.
pub spec fn invents_nothing(
  graph: Graph,
  offered: [Bool],
  starts: [Size],
  arrivals: [Arrival?],
) -> Bool {
  every at in 0..arrivals.size {
    if arrivals[at] is some(arrival) {
      offered.get(at) == true
        and if arrival.via is some(from) {
          at < from < arrivals.size and arrivals[from] is not none and links_to(graph, from, at)
        } else {
          starts.has(at)
        }
    }
  }
}

// Returns the shortest way to each screen, or none if a customer can't get there.
pub fn explore(graph: Graph, offered: [Bool], starts: [Size]) -> List<Arrival?> {
  require offered.size == graph.screens.size, every at in starts { at < offered.size }
  claim misses_nothing(graph, offered, starts, result)
  claim invents_nothing(graph, offered, starts, result)

  var arrivals = List<Arrival?>.filled(offered.size, none)
  for done, at in starts {
    invariant every i in 0..done { not offered[starts[i]] or arrivals[starts[i]] is not none }

    if offered[at] { arrivals[at] = Arrival { depth: 0, via: none } }
  }

  // Every screen that links to this one is later, so its arrival is final by now.
  for at in reverse 0..offered.size {
    // The later screens have had all of their links followed.
    invariant every later in at..offered.size { is_followed(graph, offered, arrivals, later) }

    depth = (arrivals[at] else continue).depth + 1
    links = graph.screens[at].links
    spec before = arrivals
    for done, link in links {
      invariant every i in 0..offered.size { before[i] is none or arrivals[i] is not none }
      invariant every i in 0..done {
        not offered[links[i].to] or arrivals[links[i].to] is not none
      }

      if not offered[link.to] { continue }
      if arrivals[link.to] is some(known) and known.depth <= depth { continue }
      arrivals[link.to] = Arrival { depth, via: at }
    }
  }

  arrivals
}

// Returns the screens that lead from a start to `to`, including both.
pub fn path_to(arrivals: [Arrival?], to: Size) -> List<Size> {
  claim result.size > 0 and result[result.size - 1] == to
  claim arrivals.get(result[0]) is some(some(first)) and first.via is none
  claim every i in 1..result.size {
    arrivals.get(result[i]) is some(some(next)) and next.via == result[i - 1]
  }

  var path: List<Size> = [to], at = to
  while (arrivals[at] else panic("only a screen that's reached has a path")).via is some(from) {
    invariant path.size > 0 and path[0] == to and path[path.size - 1] == at
    invariant every i in 1..path.size {
      arrivals.get(path[i - 1]) is some(some(next)) and next.via == path[i]
    }

    path.push(from)
    at = from
  }

  path.reversed()
}
