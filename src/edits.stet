// Says whether a change that's made in place can affect what a key reads.
part edit_rules

import ./links { Graph, Link, Ref, Root, after }
import ./syntax { Scope, Site, Variable }

// What a line does to one thing.
pub type Edit =
  | set(Link)  // It's assigned or deleted.
  | grown      // at its end
  | moved      // The same items are in other places.
  | shifted    // Items come or go, and the others move.
  | resized    // perhaps, as by a `+=` that may only be of numbers
  | replaced   // in any way

// The object now compares in another way.
pub const new_ordering = Edit.set(:attribute("__lt__"))

// Whether the thing may now have something else at `link`.
fn Edit.replaces(self, link: Link) -> Bool {
  match self {
    :set(assigned) => assigned.may_be(link)
    :grown => link.may_be(:member) and not (link is :place(at) and at >= 0)
    :moved | :shifted => link.may_be(:member)
    :resized => false
    :replaced => true
  }
}

// An assignment to `x[3]` leaves a list's length alone, but may add an entry to a dict.
fn Edit.resizes(self, is_sequence: Bool) -> Bool {
  self is not :moved | :set(:attribute(_)) and not (is_sequence and self is :set(:place(_)))
}

// Only the names of its fields say what a thing from `elsewhere` is. One that's `held` is kept by
// the key itself, whatever becomes of the variable that it came from.
pub type Start = item | variable(Variable) | held(Root) | elsewhere

// How much of a thing a key looks at.
pub type Depth =
  | size
  | length    // the size of something that's sliced, and so isn't a dict
  | compared  // what its own ordering reads
  | whole
  | called        // all of it, and all that the functions which it may be read
  | passed(Site)  // as much as this function does, which readings.stet works out

// A thing that a key reads, such as the size of the item's `members`.
pub data Read { start: Start, path: List<Link> = [], depth: Depth = :whole }

pub fn Read.variable(self) -> Variable? {
  if @start is :variable(variable) | :held(:named(variable) | :given(variable)) {
    variable
  } else {
    none
  }
}

// What each class's own ordering reads.
pub type Orderings = Map<Scope, List<Read>>

// A way from a root to the edited thing. A thing on the way is named by its height, which is the
// number of links from it to the end. Those in `blind` compare the same after the edit as before.
data Route { path: List<Link>, blind: List<Int> = [] }

// An edit, and all the ways to reach the thing that it's made to.
pub type Change { edit: Edit, routes: Map<Root, List<Route>>, named_paths: List<List<Link>> }

// A thing that `is_new` hasn't been put anywhere, though others that its line made may have.
pub fn Change.new(
  edit graph: Graph,
  orderings: Orderings,
  thing: [Ref],
  take how: Edit,
  is_new: Bool,
) -> Change {
  sources = graph.sources(thing)
  refs = graph.routes(sources, ref => not is_new or ref.path.is_empty())
  blind = Tracer { edit: how, orderings }.blind_heights(graph, sources, refs)
  var routes = Map<Root, List<Route>>()
  for ref in refs {
    routes.get_or_insert(ref.root, []).push(Route { path: ref.path, blind: blind.get(ref) else [] })
  }

  // A parameter is only new if it's the object that a constructor is given.
  named = sources.filter(ref => {
    if ref.root is :given(_) or ref.root.is_instance() { not is_new } else { ref.root.is_foreign() }
  })

  Change { edit: how, routes, named_paths: named.map(ref => ref.path) }
}

// Works out which orderings can tell that an edit was made.
data Tracer { edit: read Edit, orderings: read Orderings }

// Which things are blind to the edit, along each of `refs`. A Ref can stand for ways through
// several objects, and then a height is only blind if it is on all of them.
fn Tracer.blind_heights(self, graph: Graph, sources: [Ref], refs: [Ref]) -> Map<Ref, List<Int>> {
  var found = Map<Ref, List<Int>>()
  if not refs.any(ref => @is_ignored(ref, [])) { return found }

  wanted = Set.of(refs)
  var waiting = sources.map(ref => (ref, @blind_along(ref, 0, [])))
  while waiting.pop() is some((ref, heights)) {
    earlier = copy found.get(ref)
    blind = (earlier else heights).filter(height => heights.has(height))
    if not wanted.has(ref) or earlier == blind { continue }
    for (next, shared) in graph.routes_from(ref) {
      waiting.push((next, @blind_along(next, shared, blind)))
    }

    found[ref] = blind
  }

  found
}

// The blind heights of `ref`, given those of a way that has the same last `shared` links.
fn Tracer.blind_along(self, ref: Ref, shared: Int, below: [Int]) -> List<Int> {
  var blind = below.filter(height => height <= shared)
  top = ref.path.size

  // A list or a tuple is compared by comparing what's in it.
  for height in shared + 1..=top {
    is_object = ref.path[top - height].is_attribute() or (height == top and ref.root.is_instance())
    if not is_object and blind.has(height - 1) { blind.push(height) }
  }

  if @is_ignored(ref, blind) { _ = blind.push_unique(top) }
  blind
}

// Whether the root is an object whose own ordering can't tell that the edit was made at `ref`.
fn Tracer.is_ignored(self, ref: Ref, blind: [Int]) -> Bool {
  :instance(_, _, class, true) = ref.root else return false
  if ref.path is [first, ..] and not first.is_attribute() { return false }
  if ref.path.is_empty() and @edit == new_ordering { return false }
  not @orderings[class].any(read => read.start is :item and @edit.shows(ref.path, blind, read))
}

// The things that it starts from, for the items of `list`.
fn Read.starts(self, list: [Ref]) -> List<Ref> {
  match @start {
    :item => links.inside(list, [:member])
    :variable(variable) => [Ref { root: :named(variable) }]
    :held(root) => [Ref { root }]
    :elsewhere => []
  }
}

// Whether it can affect what's read for the items of `list`.
pub fn Change.affects(self, list: [Ref], read: Read) -> Bool {
  read.starts(list).any(start => @is_beneath(start, read)) or @shares_a_name(read)
}

// Whether a variable's attributes and subscripts may now lead to another thing.
pub fn Change.redirects(self, way: Read) -> Bool {
  is_on_the_way = way.starts([]).any(start => {
    (@routes.get(start.root) else return false).any(
      route => after(way.path, route.path) is some([next, ..]) and @edit.replaces(next)
    )
  })

  is_on_the_way
    or (@edit is :set(:attribute(name))
      and not @named_paths.is_empty()
      and way.path.has(:attribute(name)))
}

fn Change.is_beneath(self, start: Ref, read: Read) -> Bool {
  (@routes.get(start.root) else return false).any(
    route => after(route.path, start.path) is some(rest) and @edit.shows(rest, route.blind, read)
  )
}

// An object may be in lists that it isn't seen to be, so its field is taken for any of that name.
fn Change.shares_a_name(self, read: Read) -> Bool {
  for path in @named_paths {
    for at, link in read.path {
      name = link.name() else continue
      if @edit is :set(assigned) and assigned.name() == name { return true }
      if path.find_last_where(each_one => each_one.name() == name) is some(found)
          and @edit.meets(path[found + 1..], read.path[at + 1..], read.depth) {
        return true
      }
    }
  }

  false
}

// Only the thing that's compared can be blind to the edit. What holds that thing has no say.
fn Edit.shows(self, edited: [Link], blind: [Int], read: Read) -> Bool {
  height = edited.size - read.path.size
  is_hidden = read.depth is :compared and height >= 0 and blind.has(height)
  not is_hidden and @meets(edited, read.path, read.depth)
}

// Both paths start from one thing. The first leads to what's edited, and the second to what's read.
fn Edit.meets(self, edited: [Link], read: [Link], depth: Depth) -> Bool {
  if after(edited, read) is some(rest) {
    if depth is :size | :length { return rest.is_empty() and @resizes(depth is :length) }
    return self is not :resized
  }

  after(read, edited) is some([next, ..]) and @replaces(next)
}
