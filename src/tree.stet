// A robot's goals, each below the goal that it serves. A goal's id is its position, so a subgoal's
// is always larger than its parent's, and no id is used twice.

pub data Link { parent: Int?, is_open: Bool }

// `open` and `subgoals` spare a search through every goal that there has ever been, and `roots`
// spares a climb up a long chain of them.
pub type Tree<T> {
  pub readonly links: List<Link> = [],
  goals: List<T> = [],
  open: Set<Int> = Set(),
  subgoals: List<List<Int>> = [],
  roots: List<Int> = [],
}
  claim has_earlier_parents(@links)
  claim @goals.size == @links.size
  claim lists_subgoals(@subgoals, @links)
  claim lists_roots(@roots, @links)
  claim every id: Int {
    @open.has(id) == (0 <= id < @links.size and @links[id].is_open)
  }

  // No subgoal outlives the goal that it serves.
  claim every link in @links {
    if link.is_open and link.parent is some(parent) { @links[parent].is_open }
  }

spec fn has_earlier_parents(links: [Link]) -> Bool {
  every id, link in links {
    if link.parent is some(parent) { 0 <= parent < id }
  }
}

spec fn lists_subgoals(subgoals: [List<Int>], links: [Link]) -> Bool {
  subgoals.size == links.size and every parent in 0..links.size {
    every id: Int {
      subgoals[parent].has(id) == (0 <= id < links.size and links[id].parent == parent)
    }
  }
}

spec fn lists_roots(roots: [Int], links: [Link]) -> Bool {
  roots.size == links.size and every id, link in links {
    roots.get(id) == if link.parent is some(parent) { roots.get(parent) } else { id }
  }
}

// Whether `id` is a subgoal of `top`, at any depth.
pub spec fn is_below(links: [Link], id: Int, top: Int) -> Bool {
  decreases max(id, 0)
  claim if result { top < id }

  parent = links.get(id)?.parent else return false
  0 <= parent < id and (parent == top or is_below(links, parent, top))
}

// The goal that `id` serves in the end, which is itself if it serves no other.
pub spec fn root_of(links: [Link], id: Int) -> Int {
  decreases max(id, 0)
  claim result == id or 0 <= result < id

  parent = links.get(id)?.parent else return id
  if 0 <= parent < id { root_of(links, parent) } else { id }
}

pub fn Tree.new<T>() -> Tree<T> { Tree {} }

pub fn Tree.is_open(self, id: Int) -> Bool { @links[id].is_open }
pub fn Tree.parent(self, id: Int) -> Int? { @links[id].parent }
pub fn Tree.goal(self, id: Int) -> edit T { @goals[id] }

pub fn Tree.root(self, id: Int) -> Int {
  claim result == root_of(@links, id)

  proof finds_root(@roots, @links, id)
  @roots[id]
}

proof fn finds_root(roots: [Int], links: [Link], id: Int) {
  require lists_roots(roots, links) and has_earlier_parents(links)
  decreases max(id, 0)
  claim if 0 <= id < links.size { roots[id] == root_of(links, id) }

  if links.get(id)?.parent is some(parent) { finds_root(roots, links, parent) }
}

pub fn Tree.add(edit self, parent: Int?, take goal: T) -> Int {
  require if parent is some(id) { 0 <= id < @links.size and @links[id].is_open }
  claim result == (old @links).size and @links == old @links + [Link { parent, is_open: true }]

  if parent is some(id) { @subgoals[id].push(@links.size) }
  @subgoals.push([])
  @roots.push(if parent is some(id) { @roots[id] } else { @links.size })
  @links.push(Link { parent, is_open: true })
  @goals.push(goal)
  @open.add(@links.size - 1)
  @links.size - 1
}

// The oldest comes first.
pub fn Tree.open_ids(self) -> List<Int> {
  claim every id: Int {
    result.has(id) == (0 <= id < @links.size and @links[id].is_open)
  }

  @open.keys().sorted()
}

pub fn Tree.has_open_subgoal(self, id: Int) -> Bool {
  claim result == any link in @links { link.is_open and link.parent == id }

  @subgoals[id].any(subgoal => @links[subgoal].is_open)
}

// Whether `id` is `top` or one of its subgoals.
pub fn Tree.is_within(self, id: Int, top: Int) -> Bool {
  claim result == (id == top or is_below(@links, id, top))

  var at = id
  while at > top {
    invariant (at == top or is_below(@links, at, top)) == (id == top or is_below(@links, id, top))

    at = @parent(at) else return false
  }

  at == top
}

// Ends every subgoal of `top`, and returns the ones that were open, oldest first.
pub fn Tree.close_below(edit self, top: Int) -> List<Int> {
  require 0 <= top < @links.size
  claim @links.size == (old @links).size
  claim every id, link in old @links {
    @links[id] == Link { ..link, is_open: link.is_open and not is_below(old @links, id, top) }
  }

  claim every id, link in old @links { result.has(id) == (link.is_open and not @links[id].is_open) }
  claim if every link in old @links { not (link.is_open and link.parent == top) } {
    result.is_empty()
  }

  // `pending` has the goals whose own subgoals are still to be closed.
  var closed = List<Int>(), pending: List<Int> = [top]
  while pending.pop() is some(parent) {
    invariant closes_just(closed, top, old @links, @links)
    invariant closed.is_empty() or any link in old @links { link.is_open and link.parent == top }
    invariant every id in pending { id == top or closed.has(id) }
    invariant every link in @links {
      if link.is_open and link.parent is some(above) and (above == top or closed.has(above)) {
        pending.has(above)
      }
    }

    for position, id in @subgoals[parent] {
      invariant closes_just(closed, top, old @links, @links)
      invariant closed.is_empty() or any link in old @links { link.is_open and link.parent == top }
      invariant every other in pending { other == top or closed.has(other) }
      invariant every other, link in @links {
        if link.is_open and link.parent is some(above) and (above == top or closed.has(above)) {
          pending.has(above) or @subgoals[parent][position..].has(other)
        }
      }

      if not @links[id].is_open { continue }
      @links[id].is_open = false
      @open.swap_remove(id)
      closed.push(id)
      pending.push(id)
    }
  }

  prove every id, link in @links { not (link.is_open and is_below(old @links, id, top)) } by {
    reaches_every_depth(old @links, @links, id, top)
  }

  closed.sorted()
}

// Whether `closed` has only subgoals of `top` that were open, and all that changed is that they
// ended.
spec fn closes_just(closed: [Int], top: Int, before: [Link], after: [Link]) -> Bool {
  after.size == before.size
    and every id in closed {
      0 <= id < before.size and before[id].is_open and is_below(before, id, top)
    }
    and every id, link in before {
      after[id] == Link { ..link, is_open: link.is_open and not closed.has(id) }
    }
}

// If nothing is open just below `top` or just below a goal that has ended, nothing is at any depth.
proof fn reaches_every_depth(before: [Link], after: [Link], id: Int, top: Int) {
  require after.size == before.size and has_earlier_parents(before) and 0 <= id < after.size
  require every other, link in after {
    link.parent == before[other].parent
      and if link.is_open and link.parent is some(parent) {
        parent != top and after[parent].is_open
      }
  }

  decreases id
  claim not (after[id].is_open and is_below(before, id, top))

  if before[id].parent is some(parent) { reaches_every_depth(before, after, parent, top) }
}

// Ends a goal and its subgoals, and returns the subgoals that were open.
pub fn Tree.close(edit self, top: Int) -> List<Int> {
  require 0 <= top < @links.size
  claim @links.size == (old @links).size
  claim every id, link in old @links {
    is_open = link.is_open and id != top and not is_below(old @links, id, top)
    @links[id] == Link { ..link, is_open }
  }

  claim if every link in old @links { not (link.is_open and link.parent == top) } {
    result.is_empty()
  }

  closed = @close_below(top)
  @links[top].is_open = false
  @open.swap_remove(top)
  closed
}
