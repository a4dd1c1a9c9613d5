// What is known about one Python value at one point of a script.
import ./bookmarks { Bookmark }
import ./choices { Choices }
import ./history { Event, History, Step, StepId }
import ./links { Link, Ref }
import ./order { Order, Term }
import ./passes { Fill }
import ./syntax { Scope, Site, Variable }

// Code that the scripts don't show might change any item, or any list that it can reach. Assuming
// that it does would flag every search after a log message, and assuming that it doesn't would call
// sorts needless that aren't. So searches go by `likely`, and needless sorts by `certain`.
pub data Known { likely: Order = Order {}, certain: Order = Order {} }

pub fn Known.exactly(order: Order) -> Known { Known { likely: order, certain: order } }

pub fn Known.map(self, change: fn(Order) -> Order) -> Known {
  Known { likely: change(@likely), certain: change(@certain) }
}

pub fn Known.common(self, other: Known) -> Known {
  Known { likely: @likely.common(other.likely), certain: @certain.common(other.certain) }
}

pub fn Known.terms_where(self, is_wanted: fn(Term) -> Bool) -> List<Term> {
  @likely.terms_where(is_wanted) + @certain.terms_where(is_wanted)
}

// From the most known to the least.
pub type Kind =
  | plain      // a number, a text or None, which can't be changed
  | container  // one of Python's own, so looping over it runs no other code
  | unknown

pub fn Kind.wider(self, other: Kind) -> Kind {
  if Int(self) < Int(other) { other } else { self }
}

// Two values may be one if they have an origin in common. `context` numbers a chain of calls.
pub type Origin =
  | made(context: Int, Site)
  | made_earlier(context: Int, Site)  // by a line that has since made another
  | field(Text)
  | named(Term)  // It's only among the `iterated` of one that looks this path up as it goes.
  | own(Text)    // what an attribute of `self` held before its method began
  // It's this attribute of an object that's tracked, so it's no other such one's.
  | tracked_as(Text)
  | read_as(Text)       // It may be that attribute of any object.
  | entry(Maker, Link)  // of a dict, under a constant key or any
  | keyed(Maker)        // It's under some constant key, so it may be what any key gives.

// The line that made a dict, or from which on it's tracked.
pub data Maker { context: Int, site: Site }

pub fn entry_origins(makers: [Maker], link: Link) -> Set<Origin> {
  Set.of(makers.flat_map(maker => {
    if link is :element {
      [Origin.entry(maker, link)]
    } else {
      [:entry(maker, link), :keyed(maker)]
    }
  }))
}

// Values that have a tag in common are one list, as long as unseen code has rebound nothing. One
// that's `watched` may have a kept order (checker/watches.stet).
pub type Tag = stored(context: Int, Site, Link) | watched(Ref)

// Whether a list's numbers are all negative or none are, so that as indexes they keep their order.
// This goes from the most known to the least.
pub type Signs = alike | likely_alike | mixed

pub fn Signs.wider(self, other: Signs) -> Signs {
  if Int(self) < Int(other) { other } else { self }
}

// Unlike a range, a list can be changed by code that isn't seen.
pub fn Signs.in_a_list(self) -> Signs { @wider(:likely_alike) }

// A value's number in its State.
pub type ValueId = Size

// What sort of thing a value is, if the values that it holds are tracked.
pub type Shape = tuple | object(Object) | dict(List<Maker>)

// An object that's seen to be made, or the `self` of a method that's run alone.
pub data Object {
  classes: List<Scope>,  // It's of one of these exactly.
  name: Variable?,  // what keys call it, so that `self.key` is the same in all its methods
  is_unfinished: Bool = false,  // Its constructor is running.
  is_foreign: Bool = false,  // It's such a `self`.
}

// A list of the objects that are of exactly this class. One that a getter or a method gives has no
// order of its own to spoil, but only what it gets from the fields.
pub data Keep { class: Scope, name: Text, access: Access = :field }

pub type Access = field | getter | call

fn Shape.common(self, other: Shape) -> Shape? {
  if self == other { return self }
  if (self, other) is (:dict(mine), :dict(theirs)) {
    return :dict(mine + theirs.filter(maker => not mine.has(maker)))
  }

  (:object(mine), :object(theirs)) = (self, other) else return none
  :object(Object {
    classes: mine.classes + theirs.classes.filter(class => not mine.classes.has(class)),
    name: if mine.name == theirs.name { mine.name } else { none },
    is_unfinished: mine.is_unfinished and theirs.is_unfinished,
    is_foreign: mine.is_foreign or theirs.is_foreign,
  })
}

// Where a value holds another.
pub type Piece =
  | at(Link)
  | rest                // It stands for each list of a dict that has no piece of its own.
  | sweep(Site, Stage)  // those that the loop at this site goes through

pub type Stage = waiting | current | visited

pub data Value {
  kind: Kind,
  known: Known = Known {},
  step: StepId,
  origins: Set<Origin>,
  iterated: Set<Origin> = Set(),  // the lists that an iterator has yet to finish reading
  refs: List<Ref> = [],           // the things that it may be
  is_new: Bool = false,           // It's what its line made last, and nothing holds it yet.
  is_shared: Bool = false,        // It may have a name that isn't tracked, or be part of a key.
  is_stored: Bool = false,        // It was put in a container.
  is_taken: Bool = false,         // It may have come out of a container.
  // It stands for each list that a property makes, as an assert tells of them.
  is_told: Bool = false,
  is_empty: Bool = false,
  fill: Fill? = none,
  signs: Signs = :mixed,
  choices: Choices = [],  // the searches that it may be
  bookmark: Frozen<Bookmark>? = none,
  tags: Set<Tag> = Set(),
  apart: Set<Tag> = Set(),  // It stands for several lists, but not for those with these tags.
  is_unsure: Bool = false,  // Unseen code may have put another in its place, under some name.
  shape: Shape? = none,
  parts: Map<Piece, ValueId> = Map(),  // It has none without a shape.
}

// The origins that another value has one of, if it may be this one.
pub fn Value.kin(self) -> Set<Origin> {
  var kin = Set<Origin>()
  for origin in @origins {
    kin.add(match origin {
      :tracked_as(name) => Origin.read_as(name)
      :read_as(name) => :tracked_as(name)
      :keyed(maker) => :entry(maker, :element)
      else => origin
    })

    if origin is :entry(maker, :element) { kin.add(:keyed(maker)) }
  }

  kin
}

// Whether it's a dict's own list, which was put under no other key and came from no other name.
pub fn Value.is_own_entry(self) -> Bool {
  @origins.all(origin => origin is :entry(_, _) | :keyed(_))
}

// Whether both are own lists of one dict, so that their origins say all about which they may be.
pub fn Value.is_beside(self, other: Value) -> Bool {
  @is_own_entry() and other.is_own_entry() and @origins.any(origin => {
    origin is :entry(maker, _)
      and (other.origins.has(:keyed(maker)) or other.origins.has(:entry(maker, :element)))
  })
}

// One of the lists that it stands for.
pub fn Value.one(self) -> Value {
  var list = Value { ..self, tags: Set(), apart: Set(), is_new: false, bookmark: none }
  list.forget_shape()
  list
}

pub fn Value.makers(self) -> List<Maker>? {
  if @shape is some(:dict(makers)) { makers } else { none }
}

pub fn Value.object(self) -> Object? {
  if @shape is some(:object(object)) { object } else { none }
}

pub fn Value.make_unsure(edit self) {
  @is_unsure = true
  @known.certain = Order {}
}

pub fn Value.is_none(self) -> Bool { @kind is :plain and @is_empty }

pub fn Value.forget_shape(edit self) {
  @shape = none
  @parts.clear()
}

// Whether it's a list that hasn't changed since a search found an item's place in it.
pub fn Value.is_searched(self) -> Bool { @bookmark is some(found) and found.spot is none }

// It has been changed in place.
pub fn Value.forget_items(edit self) {
  @is_empty = false
  @fill = none
  @signs = :mixed
  if @is_searched() { @bookmark = none }
}

// Those that its items have, if it has any.
pub fn Value.signs_so_far(self) -> Signs {
  if @is_empty { :likely_alike } else { @signs }
}

// Takes on a new order, and notes in the history where that happened.
pub fn Value.learn(edit self, take known: Known, cause: Cause, edit history: History) {
  is_real_sort = cause.event is :either_way or (cause.event is :sorted and known != @known)

  // A line that finds a kept order spoiled already would have cost the list that order anyway.
  is_to_blame = cause.event is :added | :reversed | :replaced | :shuffled | :handed | :rebound
    and known.likely == Order {}
    and history.is_from_kept(@step)
  if known.likely != @known.likely or is_real_sort or is_to_blame {
    step = Step { site: cause.site, event: cause.event, order: known.likely, earlier: [@step] }
    @step = history.add(step)
  }

  @known = known
  if @is_unsure { @known.certain = Order {} }
}

pub fn Value.has_order(self) -> Bool { @kind is not :plain and @known.likely != Order {} }

pub fn Value.relies_on_items(self) -> Bool {
  not @known.terms_where(_ => true).is_empty() or (@fill is some(fill) and not fill.pins.is_empty())
}

// These terms may have new values. Returns whether a search can tell.
pub fn Value.cut(edit self, changed: [Term], site: Site, edit history: History) -> Bool {
  known = @known.map(order => order.after_edit(changed))
  is_cut = known.likely != @known.likely
  @learn(known, Cause { site, event: :edited }, edit history)
  is_cut
}

pub fn Value.may_be(edit self, refs: [Ref]) {
  @refs = links.union(@refs, refs)
  @is_new = false
}

pub data Cause { site: Site, event: Event }

// What's true of a value that's one or the other. Its parts are up to the caller.
pub fn Value.either(self, other: Value, cause: Cause, edit history: History) -> Value {
  if self == other { return self }
  if @bookmark != other.bookmark {
    bookmark = @common_bookmark(other)
    (mine, theirs) = (Value { ..copy self, bookmark }, Value { ..copy other, bookmark })
    return mine.either(theirs, cause, edit history)
  }

  known = @known.common(other.known)
  step = if @step == other.step {
    @step
  } else {
    Cause { site, event } = cause
    history.add(Step { site, event, order: known.likely, earlier: [@step, other.step] })
  }

  @combined(other, known, step)
}

// The same, where the other is too unlikely to matter to a search.
pub fn Value.or_rarely(self, other: Value) -> Value {
  @combined(other, Known { ..@known, certain: @known.certain.common(other.known.certain) }, @step)
}

fn Value.combined(self, other: Value, take known: Known, step: StepId) -> Value {
  Value {
    kind: @kind.wider(other.kind),
    known,
    step,
    origins: @origins.union(other.origins),
    iterated: @iterated.union(other.iterated),
    refs: links.union(@refs, other.refs),
    is_new: @is_new and other.is_new,
    is_shared: @is_shared or other.is_shared,
    is_stored: @is_stored or other.is_stored,
    is_taken: @is_taken or other.is_taken,
    is_told: @is_told or other.is_told,
    is_empty: @is_empty and other.is_empty,
    fill: @common_fill(other),
    choices: @all_choices(other),
    signs: @signs_so_far().wider(other.signs_so_far()),
    // They only differ if the other is unlikely.
    bookmark: @common_bookmark(other) else @bookmark.map(found => Frozen.of(found.unsure())),
    tags: @common_tags(other),
    apart: @apart.intersection(other.apart),
    is_unsure: @is_unsure or other.is_unsure,
    shape: @common_shape(other),
  }
}

pub fn Value.common_bookmark(self, other: Value) -> Frozen<Bookmark>? {
  Frozen.of(try (try @bookmark).common(try other.bookmark))
}

fn Value.common_tags(self, other: Value) -> Set<Tag> {
  if @is_none() { return other.tags }
  if other.is_none() { @tags } else { @tags.intersection(other.tags) }
}

fn Value.common_shape(self, other: Value) -> Shape? {
  if @is_none() { return other.shape }
  if other.is_none() { @shape } else { (try @shape).common(try other.shape) }
}

// A variable that may be None instead is only called where it isn't.
fn Value.all_choices(self, other: Value) -> Choices {
  if @is_empty { return other.choices }
  if other.is_empty { @choices } else { choices.either(@choices, other.choices) }
}

// An empty list could be the start of any filter.
fn Value.common_fill(self, other: Value) -> Fill? {
  if @is_empty { return other.fill }
  if other.is_empty { return @fill }
  (try @fill).common(try other.fill)
}

// Whether the two say the same, whatever their histories and whichever things they are or hold.
pub fn Value.is_like(self, other: Value) -> Bool {
  self == Value { ..other, step: @step, refs: @refs, is_new: @is_new, parts: @parts }
    and @parts.size == other.parts.size
    and @parts.all((piece, _) => other.parts.has(piece))
}
