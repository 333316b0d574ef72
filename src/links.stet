// A graph that's built a few edges at a time.
import graph

// For each node, those that it leads to.
pub data Links<T: Key + Copy + Owned> { next: Map<T, List<T>> = Map() }

pub fn Links.add(edit self, from: [T], to: [T]) {
  for each in from { @next.get_or_insert(each, []).extend(to) }
}

pub fn Links.reached_from(self, starts: [T]) -> Set<T> {
  graph.reachable(starts, each => @next.get(each) else [])
}
