// Which things of a script may hold which others, so that a change to one can be traced to the
// lists that it's in. Links are only ever added, so a thing that's taken out still counts as in.
import ./syntax { Constant, Scope, Site, Variable }

// A tree or a ring can be gone through in endless ways, so only the shortest are kept.
const max_path_size = 8
const max_paths = 16  // from any one root

// The places of a longer display or slice aren't told apart.
pub const max_places = max_paths

// How many edges a graph looks at with no rest before it gives up.
const max_effort = 3_000_000

// One step from a thing to something that it holds.
pub type Link =
  | attribute(Text)
  | some_attribute  // one that isn't known
  | key(Text)
  | place(Int)
  | element  // a subscript that isn't known
  | member   // what a loop gets, which is a list's element but a dict's key

pub fn subscript(constant: Constant) -> Link {
  if constant.kind is :string(text) { return :key(text) }
  if constant.text.to_int() is some(at) { :place(at) } else { :element }
}

pub fn Link.name(self) -> Text? {
  if self is :attribute(name) | :key(name) { name } else { none }
}

pub fn Link.is_attribute(self) -> Bool { self is :attribute(_) | :some_attribute }

pub fn Link.may_be(self, other: Link) -> Bool {
  match (self, other) {
    (:some_attribute, _) => other is :attribute(_) | :some_attribute
    (_, :some_attribute) => self is :attribute(_)
    (:attribute(_), _) | (_, :attribute(_)) => self == other
    (:element, _) | (_, :element) => true
    (:key(_), _) | (_, :key(_)) => self == other
    (:place(a), :place(b)) => a == b or (a < 0) != (b < 0)
    else => true
  }
}

// What's left of `path` after `start`, if it may begin with that.
pub fn after(path: [Link], start: [Link]) -> [Link]? {
  for at, link in start {
    if not (try path.get(at)).may_be(link) { return none }
  }

  path[start.size..]
}

// `context` numbers a chain of calls.
pub type Root =
  | built(context: Int, Site)
  | dict(context: Int, Site)
  // If not, its ordering may read any field.
  | instance(context: Int, Site, class: Scope, is_seen: Bool)
  | returned(context: Int, Site)  // by code that isn't seen
  | function(context: Int, Site)
  | getter(Site)  // an `attrgetter` or an `itemgetter`, by where it was named
  | paused(context: Int, function: Site)  // a generator or a coroutine
  | given(Variable)  // what it held before the code that's being followed began
  | named(Variable)  // all that it has held

// Whether the thing may hold more than the script is seen to put in it.
pub fn Root.is_foreign(self) -> Bool { self is :returned(_, _) | :given(_) }

pub fn Root.is_instance(self) -> Bool { self is :instance(_, _, _, _) }

// A way to reach a thing, as `load()[0].members` is.
pub data Ref { root: Root, path: List<Link> = [] }

pub fn Ref.then(self, path: [Link]) -> Ref {
  var whole = @path + path
  if @root is :dict(_, _) and whole is [:member, ..] { whole[0] = :attribute("keys") }
  Ref { root: @root, path: whole }
}

pub fn Ref.may_be(self, other: Ref) -> Bool {
  @root == other.root and after(@path, other.path) is some([])
}

// Whether it's just what one line made, and not something that was looked up.
pub fn Ref.is_direct(self) -> Bool { @path.is_empty() and @root is not :given(_) | :named(_) }

// What's at `path` in a thing that may be any of these.
pub fn inside(refs: [Ref], path: [Link]) -> List<Ref> {
  var found = Found {}
  for ref in refs { _ = found.add(ref.then(path)) }
  found.refs.into_list()
}

type Found { refs: Set<Ref> = Set(), counts: Map<Root, Int> = Map() }

// Returns whether it's new, and within the limits.
fn Found.add(edit self, ref: Ref) -> Bool {
  edit count = @counts.get_or_insert(ref.root, 0)
  if count == max_paths or ref.path.size > max_path_size or not @refs.add(ref) { return false }
  count += 1
  true
}

pub fn union(first: [Ref], second: [Ref]) -> List<Ref> {
  first + second.filter(ref => not first.has(ref))
}

// A shallow copy holds what its original does, but isn't the same thing.
data Edge { from: Ref, to: Ref, is_copy: Bool }

// Another way to reach the same thing, if the edge gives one.
fn Edge.cross(self, ref: Ref) -> Ref? {
  rest = try after(ref.path, @from.path)
  if @is_copy and rest.is_empty() { none } else { @to.then(rest) }
}

data Put { holder: Ref, path: List<Link>, thing: Ref, is_copy: Bool = false }

// Most graphs are never asked anything, so puts only become edges when one is. Each edge is kept
// twice, by the root that it starts from: toward what's held, and back.
pub type Graph {
  puts: Set<Put> = Set(),
  holders: Set<Root> = Set(),
  settled: Size = 0,  // how many of the puts have their edges
  down: Map<Root, Set<Edge>> = Map(),
  up: Map<Root, Set<Edge>> = Map(),
  effort: Int = 0,
}

pub fn Graph.new() -> Graph { Graph {} }

pub fn Graph.size(self) -> Size { @puts.size }

// If it is, then its answers may leave things out, and a change has to be taken to reach anything.
pub fn Graph.is_tangled(self) -> Bool { @effort > max_effort }

// For other work that goes into tracing changes, counted in edges.
pub fn Graph.spend(edit self, effort: Size) { @effort += effort }

// Starts the count again, unless it's too late.
pub fn Graph.rest(edit self) {
  if not @is_tangled() { @effort = 0 }
}

// Notes that `holder` has `thing` at `path`.
pub fn Graph.put(edit self, holder: [Ref], path: [Link], thing: [Ref], is_copy: Bool = false) {
  for each_holder in holder {
    for each_thing in thing {
      @puts.add(Put { holder: copy each_holder, path: copy path, thing: each_thing, is_copy })
      @holders.add(each_holder.root)
    }
  }
}

pub fn Graph.put_copy(edit self, duplicate: [Ref], original: [Ref]) {
  @put(duplicate, [], original, is_copy: true)
}

// It's false for a list that has only had numbers and texts written in it.
pub fn Graph.may_hold_things(self, ref: Ref) -> Bool {
  ref.root is not :built(_, _) or not ref.path.is_empty() or @holders.has(ref.root)
}

// The objects of the scripts' classes that have been put anywhere.
pub fn Graph.objects(edit self) -> List<Ref> {
  @settle()
  @up.filter_map((root, _) => if root.is_instance() { Ref { root } } else { none })
}

fn Graph.settle(edit self) {
  for at in @settled..@puts.size {
    if @is_tangled() { break }
    Put { holder, path, thing, is_copy } = copy @puts.key_at(at)
    for source in if path.is_empty() { [holder] } else { @ends([holder]) } {
      from = source.then(path)
      @up.get_or_insert(thing.root, Set()).add(Edge { from: copy thing, to: from, is_copy })

      // It may be in any attribute, but that doesn't make each attribute it.
      if path is [:some_attribute] { continue }
      @down.get_or_insert(from.root, Set()).add(Edge { from, to: copy thing, is_copy })
    }
  }

  @settled = @puts.size
}

// Where the thing may have come from, before it was put where these find it.
pub fn Graph.sources(edit self, refs: [Ref]) -> List<Ref> {
  @settle()
  @ends(refs)
}

fn Graph.ends(edit self, refs: [Ref]) -> List<Ref> {
  all = spread(refs, @down, edit @effort, _ => true)
  last = all.filter(ref => ref.root.is_foreign() or crossings(ref, @down, edit @effort).is_empty())
  if last.is_empty() { all } else { last }
}

// All the ways to reach a thing with these sources, apart from those that go by a Ref which isn't
// `is_wanted`.
pub fn Graph.routes(edit self, sources: [Ref], is_wanted: fn(Ref) -> Bool) -> List<Ref> {
  spread(sources, @up, edit @effort, is_wanted)
}

// The ways that are one step further from `ref`, each with how many links it shares with its end.
pub fn Graph.routes_from(self, ref: Ref) -> List<(Ref, Int)> {
  (@up.get(ref.root) else return []).filter_map(edge => {
    (try edge.cross(ref), ref.path.size - edge.from.path.size)
  })
}

fn crossings(ref: Ref, edges: Map<Root, Set<Edge>>, edit effort: Int) -> List<Ref> {
  if effort > max_effort { return [] }
  near = edges.get(ref.root) else return []
  effort += near.size
  near.filter_map(edge => edge.cross(ref))
}

fn spread(
  start: [Ref],
  edges: Map<Root, Set<Edge>>,
  edit effort: Int,
  is_wanted: fn(Ref) -> Bool,
) -> List<Ref> {
  var found = Found {}, level = copy start
  while not level.is_empty() {
    level = level
      .filter(ref => is_wanted(ref) and found.add(ref))
      .flat_map(ref => crossings(ref, edges, edit effort))
  }

  found.refs.into_list()
}
