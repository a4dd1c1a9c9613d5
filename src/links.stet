// Which things of a script may hold which others, so that a change to one can be traced to the
// lists that it's in. Links are only ever added, so a thing that's taken out still counts as in.
import ./syntax { Constant, Site, Variable }

// These keep the answers small where a script walks a tree or a ring. Past them, a Ref only says
// that its thing is somewhere beneath.
const max_path_size = 8
pub const max_paths = 64

// One step from a thing to something that it holds.
pub type Link =
  | attribute(Text)
  | key(Text)
  | place(Int)
  | element  // a subscript that isn't known
  | member   // what a loop gets, which is a list's element but a dict's key
  | beneath  // any number of steps

pub fn subscript(constant: Constant) -> Link {
  if constant.kind is :string(text) { return :key(text) }
  if constant.text.to_int() is some(at) { :place(at) } else { :element }
}

pub fn Link.name(self) -> Text? {
  if self is :attribute(name) | :key(name) { name } else { none }
}

pub fn Link.may_be(self, other: Link) -> Bool {
  match (self, other) {
    (:beneath, _) | (_, :beneath) => true
    (:attribute(_), _) | (_, :attribute(_)) => self == other
    (:element, _) | (_, :element) => true
    (:key(_), _) | (_, :key(_)) => self == other
    (:place(a), :place(b)) => a == b or (a < 0) != (b < 0)
    else => true
  }
}

// What's left of `path` after `start`, if it may begin with that.
pub fn after(path: [Link], start: [Link]) -> List<Link>? {
  for at, link in start {
    if not (try path.get(at)).may_be(link) { return none }
    if link is :beneath or path[at] is :beneath { return [:beneath] }
  }

  path[start.size..]
}

// `context` numbers a chain of calls.
pub type Root =
  | built(context: Int, Site)
  | dict(context: Int, Site)
  | returned(context: Int, Site)  // by code that isn't seen
  | given(Variable)               // what it held before the code that's being followed began
  | named(Variable)               // all that it has held

// Whether the thing may hold more than the script is seen to put in it.
pub fn Root.is_foreign(self) -> Bool { self is :returned(_, _) | :given(_) }

// A way to reach a thing, as `load()[0].members` is.
pub data Ref { root: Root, path: List<Link> = [] }

pub fn Ref.then(self, path: [Link]) -> Ref {
  var whole = @path + path
  if @root is :dict(_, _) and whole is [:member, ..] { whole[0] = :attribute("keys") }
  if whole.size > max_path_size { whole[max_path_size] = :beneath }
  if whole.find(:beneath) is some(at) { whole.truncate(at + 1) }
  Ref { root: @root, path: whole }
}

// What's at `path` in a thing that may be any of these.
pub fn inside(refs: [Ref], path: [Link]) -> List<Ref> {
  if refs.size <= max_paths { return refs.map(ref => ref.then(path)) }
  Set.of(refs.map(ref => Ref { root: ref.root, path: [:beneath] })).into_list()
}

pub fn union(first: [Ref], second: [Ref]) -> List<Ref> {
  first + second.filter(ref => not first.has(ref))
}

// A shallow copy holds what its original does, but isn't the same thing.
data Edge { from: Ref, to: Ref, is_copy: Bool }

// Another way to reach the same thing, if the edge gives one.
fn Edge.cross(self, ref: Ref) -> Ref? {
  rest = try after(ref.path, @from.path)
  if @is_copy and rest.is_empty() { none } else { @to.then(rest) }
}

// Each edge is kept twice, by the root that it starts from: toward what's held, and back.
pub type Graph {
  down: Map<Root, Set<Edge>> = Map(),
  up: Map<Root, Set<Edge>> = Map(),
  pub readonly size: Size = 0,
}

pub fn Graph.new() -> Graph { Graph {} }

// Notes that `holder` has `thing` at `path`.
pub fn Graph.put(edit self, holder: [Ref], path: [Link], thing: [Ref]) {
  if thing.is_empty() { return }
  for ref in if path.is_empty() { copy holder } else { @sources(holder) } {
    for to in thing { @add(Edge { from: ref.then(path), to, is_copy: false }) }
  }
}

pub fn Graph.put_copy(edit self, duplicate: [Ref], original: [Ref]) {
  for from in duplicate {
    for to in original { @add(Edge { from: copy from, to, is_copy: true }) }
  }
}

fn Graph.add(edit self, edge: Edge) {
  if not @down.get_or_insert(edge.from.root, Set()).add(edge) { return }
  @up.get_or_insert(edge.to.root, Set()).add(Edge { ..edge, from: edge.to, to: edge.from })
  @size += 1
}

// Where the thing may have come from, before it was put where these find it.
pub fn Graph.sources(self, refs: [Ref]) -> List<Ref> {
  all = spread(refs, @down, _ => true)
  ends = all.filter(ref => ref.root.is_foreign() or crossings(ref, @down).is_empty())
  if ends.is_empty() { all } else { ends }
}

// All the ways to reach the thing, apart from those that go by a Ref which isn't `is_wanted`.
pub fn Graph.routes(self, sources: [Ref], is_wanted: fn(Ref) -> Bool) -> List<Ref> {
  spread(sources, @up, is_wanted)
}

fn crossings(ref: Ref, edges: Map<Root, Set<Edge>>) -> List<Ref> {
  (edges.get(ref.root) else return []).filter_map(edge => edge.cross(ref))
}

fn spread(start: [Ref], edges: Map<Root, Set<Edge>>, is_wanted: fn(Ref) -> Bool) -> List<Ref> {
  var found = Set<Ref>(), counts = Map<Root, Int>(), waiting = copy start
  while waiting.pop() is some(next) {
    if found.has(next) or not is_wanted(next) { continue }
    counts.increment(next.root)
    ref = if counts[next.root] <= max_paths { next } else { Ref { ..next, path: [:beneath] } }
    if found.add(ref) { waiting.append(crossings(ref, edges)) }
  }

  found.into_list()
}
