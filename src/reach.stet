// Follows links between names, which may go round in a circle.
import graph

// What each name leads to. One that has no entry leads nowhere.
pub type Links = Map<Text, List<Text>>

// `names` has all the starts, and no link leads out of it.
pub spec fn is_closed(starts: [Text], links: Links, names: Set<Text>) -> Bool {
  (every start in starts { names.has(start) }) and every from, targets in links {
    if names.has(from) {
      every target in targets { names.has(target) }
    }
  }
}

// Returns the starts and all that they lead to, which is the smallest closed set.
pub fn follow(starts: [Text], links: Links) -> Set<Text> {
  claim is_closed(starts, links, result)
  claim every names: Set<Text> {
    if is_closed(starts, links, names) {
      every name in result { names.has(name) }
    }
  }

  found = graph.reachable<Text>(starts, name => links.get(name) else [])
  prove every names: Set<Text> {
    if is_closed(starts, links, names) {
      every at in 0..found.size { names.has(found.keys()[at]) }
    }
  } by {
    search_stays_inside(found.keys(), starts, links, names)
  }

  found
}

proof fn search_stays_inside(found: [Text], starts: [Text], links: Links, names: Set<Text>) {
  require is_closed(starts, links, names)
  require every at, name in found {
    starts.has(name) or any earlier in 0..at {
      links.get(found[earlier]) is some(targets) and targets.has(name)
    }
  }

  claim every name in found { names.has(name) }

  if not found.is_empty() {
    search_stays_inside(found[..found.size - 1], starts, links, names)
  }
}
