// Says whether a change that's made in place can affect what a key reads.
import ./links { Graph, Link, Ref, Root, after }
import ./syntax { Site, Variable }

// What a line does to one thing.
pub type Edit =
  | set(Link)  // It's assigned or deleted.
  | grown      // at its end
  | moved      // The same items are in other places.
  | shifted    // Items come or go, and the others move.
  | resized    // perhaps, as by a `+=` that may only be of numbers
  | replaced   // in any way

// Whether the thing may now have something else at `link`.
fn Edit.replaces(self, link: Link) -> Bool {
  match self {
    :set(assigned) => assigned.may_be(link)
    :grown => link.may_be(:member) and not (link is :place(at) and at >= 0)
    :moved | :shifted => link.may_be(:member)
    :resized => false
    :replaced => true
  }
}

fn Edit.resizes(self) -> Bool { self is not :moved | :set(:attribute(_) | :place(_)) }

// Only the names of its fields say what a thing from `elsewhere` is.
pub type Start = item | variable(Variable) | elsewhere

// How much of a thing a key looks at.
pub type Depth =
  | size
  | compared  // what its own ordering reads
  | whole
  | passed(Site)  // as much as this function does, which readings.stet works out

// A thing that a key reads, such as the size of the item's `members`.
pub data Read { start: Start, path: List<Link> = [], depth: Depth = :whole }

type Routes = Map<Root, List<List<Link>>>

fn by_root(refs: [Ref]) -> Routes {
  var routes = Routes()
  for ref in refs { routes.get_or_insert(ref.root, []).push(ref.path) }
  routes
}

// An edit, and all the ways to reach the thing that it's made to.
pub type Change {
  edit: Edit,
  routes: Routes,
  compared_routes: Routes,  // without those through a field that its object's ordering ignores
  named_paths: List<List<Link>>,
}

// A thing that `is_new` hasn't been put anywhere, though others that its line made may have.
pub fn Change.new(edit graph: Graph, thing: [Ref], take how: Edit, is_new: Bool) -> Change {
  sources = graph.sources(thing)
  routes = graph.routes(sources, ref => not is_new or ref.path.is_empty())
  compared = if is_new or routes.all(ref => how.is_compared(ref)) {
    copy routes
  } else {
    graph.routes(sources, ref => how.is_compared(ref))
  }

  named = sources.filter(ref => ref.root.is_foreign() or (ref.root.is_instance() and not is_new))
  Change {
    edit: how,
    routes: by_root(routes),
    compared_routes: by_root(compared),
    named_paths: named.map(ref => ref.path),
  }
}

// Whether the ordering of the root's object can tell that the edit was made at `ref`.
fn Edit.is_compared(self, ref: Ref) -> Bool {
  :instance(_, _, some(fields)) = ref.root else return true
  fields.any(field => {
    if ref.path is [first, ..] { first == :attribute(field) } else { @replaces(:attribute(field)) }
  })
}

// Whether it can affect what's read for the items of `list`.
pub fn Change.affects(self, list: [Ref], read: Read) -> Bool {
  starts = match read.start {
    :item => links.inside(list, [:member])
    :variable(variable) => [Ref { root: :named(variable) }]
    :elsewhere => []
  }

  starts.any(start => @is_beneath(start, read)) or @shares_a_name(read)
}

fn Change.is_beneath(self, start: Ref, read: Read) -> Bool {
  routes = if read.depth is :compared { @compared_routes } else { @routes }
  (routes.get(start.root) else return false).any(
    route => after(route, start.path) is some(rest) and @meets(rest, read.path, read.depth)
  )
}

// An object may be in lists that it isn't seen to be, so its field is taken for any of that name.
fn Change.shares_a_name(self, read: Read) -> Bool {
  for path in @named_paths {
    for at, link in read.path {
      name = link.name() else continue
      if @edit is :set(assigned) and assigned.name() == name { return true }
      if path.find_last_where(each_one => each_one.name() == name) is some(found)
          and @meets(path[found + 1..], read.path[at + 1..], read.depth) {
        return true
      }
    }
  }

  false
}

// Both paths start from one thing. The first leads to what's edited, and the second to what's read.
fn Change.meets(self, edited: [Link], read: [Link], depth: Depth) -> Bool {
  if after(edited, read) is some(rest) {
    if depth is :size { return rest.is_empty() and @edit.resizes() }
    return @edit is not :resized
  }

  after(read, edited) is some([next, ..]) and @edit.replaces(next)
}
