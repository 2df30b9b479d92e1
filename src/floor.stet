// The floor plan, which every robot is given and which never changes.

pub type Floor { neighbors: Map<Text, List<Text>> = Map() }

pub fn Floor.new() -> Floor { Floor {} }

pub fn Floor.add_place(edit self, place: Str) { _ = @neighbors.get_or_insert(place, []) }

pub fn Floor.connect(edit self, one: Str, other: Str) {
  @neighbors.get_or_insert(one, []).push_unique(other)
  @neighbors.get_or_insert(other, []).push_unique(one)
}

pub fn Floor.has(self, place: Str) -> Bool { @neighbors.has(place) }

pub fn Floor.next_to(self, place: Str) -> [Text] {
  @neighbors.get(place) else panic("places are checked where they come in")
}

pub data Route { first_stop: Text, length: Int }

// Returns a shortest route between two different places that enters none of `avoided`, or none if
// there's no such route. Among equal routes, the earlier path wins.
pub fn Floor.route(self, from: Str, to: Str, avoided: Set<Text>) -> Route? {
  var reached = Set<Text>(), frontier = Deque<(Str, Str, Int)>()
  reached.add(from)
  for stop in @next_to(from) { frontier.push_back((stop, stop, 1)) }

  while frontier.pop_front() is some((place, first_stop, length)) {
    if reached.has(place) or avoided.has(place) { continue }
    if place == to { return Route { first_stop, length } }
    reached.add(place)
    for further in @next_to(place) { frontier.push_back((further, first_stop, length + 1)) }
  }

  none
}

pub fn Floor.first_stop(self, from: Str, to: Str, avoided: Set<Text>) -> Text? {
  @route(from, to, avoided)?.first_stop
}
