// What is known about one Python value at one point of a script.
import ./choices { Choices }
import ./history { Event, History, Step, StepId }
import ./links { Link, Ref }
import ./order { Order, Term }
import ./passes { Fill }
import ./syntax { Site }

// Code that the scripts don't show might change any item, or any list that it can reach. Assuming
// that it does would flag every search after a log message, and assuming that it doesn't would call
// sorts needless that aren't. So searches go by `likely`, and needless sorts by `certain`.
pub data Known { likely: Order = Order {}, certain: Order = Order {} }

pub fn Known.exactly(order: Order) -> Known { Known { likely: order, certain: order } }

pub fn Known.map(self, change: fn(Order) -> Order) -> Known {
  Known { likely: change(@likely), certain: change(@certain) }
}

pub fn Known.common(self, other: Known) -> Known {
  Known { likely: @likely.common(other.likely), certain: @certain.common(other.certain) }
}

pub fn Known.terms_where(self, is_wanted: fn(Term) -> Bool) -> List<Term> {
  @likely.terms_where(is_wanted) + @certain.terms_where(is_wanted)
}

// From the most known to the least.
pub type Kind =
  | plain      // a number, a text or None, which can't be changed
  | container  // one of Python's own, so looping over it runs no other code
  | unknown

pub fn Kind.wider(self, other: Kind) -> Kind {
  if Int(self) < Int(other) { other } else { self }
}

// Two values may be one if they have an origin in common. `context` numbers a chain of calls.
pub type Origin =
  | made(context: Int, Site)
  | made_earlier(context: Int, Site)  // by a line that has since made another
  | field(Text)
  | named(Term)  // It's only watched, by an iterator that looks this path up as it goes.

// Whether a list's numbers are all negative or none are, so that as indexes they keep their order.
// This goes from the most known to the least.
pub type Signs = alike | likely_alike | mixed

pub fn Signs.wider(self, other: Signs) -> Signs {
  if Int(self) < Int(other) { other } else { self }
}

// Unlike a range, a list can be changed by code that isn't seen.
pub fn Signs.in_a_list(self) -> Signs { @wider(:likely_alike) }

// A value's number in its State.
pub type ValueId = Size

// What sort of thing a value is, if the values that it holds are tracked.
pub type Shape = tuple

fn Shape.common(self, other: Shape) -> Shape? {
  if self == other { self } else { none }
}

// Where a value holds another.
pub type Piece = at(Link)

pub data Value {
  kind: Kind,
  known: Known = Known {},
  step: StepId,
  origins: Set<Origin>,
  watched: Set<Origin> = Set(),  // the lists that an iterator has yet to finish reading
  refs: List<Ref> = [],          // the things that it may be
  is_new: Bool = false,          // It's what its line made last, and nothing holds it yet.
  is_shared: Bool = false,       // It may have a name that isn't tracked, or be part of a key.
  is_stored: Bool = false,       // It was put in a container.
  is_taken: Bool = false,        // It may have come out of a container.
  // It stands for each list that a property makes, as an assert tells of them.
  is_told: Bool = false,
  is_empty: Bool = false,
  fill: Fill? = none,
  signs: Signs = :mixed,
  choices: Choices = [],  // the searches that it may be
  shape: Shape? = none,
  parts: Map<Piece, ValueId> = Map(),  // It has none without a shape.
}

pub fn Value.is_none(self) -> Bool { @kind is :plain and @is_empty }

pub fn Value.forget_shape(edit self) {
  @shape = none
  @parts.clear()
}

// It has been changed in place.
pub fn Value.forget_items(edit self) {
  @is_empty = false
  @fill = none
  @signs = :mixed
}

// Those that its items have, if it has any.
pub fn Value.signs_so_far(self) -> Signs {
  if @is_empty { :likely_alike } else { @signs }
}

// Takes on a new order, and notes in the history where that happened.
pub fn Value.learn(edit self, take known: Known, cause: Cause, edit history: History) {
  is_real_sort = cause.event is :either_way or (cause.event is :sorted and known != @known)
  if known.likely != @known.likely or is_real_sort {
    step = Step { site: cause.site, event: cause.event, order: known.likely, earlier: [@step] }
    @step = history.add(step)
  }

  @known = known
}

pub fn Value.has_order(self) -> Bool { @kind is not :plain and @known.likely != Order {} }

pub fn Value.relies_on_items(self) -> Bool {
  not @known.terms_where(_ => true).is_empty() or (@fill is some(fill) and not fill.pins.is_empty())
}

// These terms may have new values. Returns whether a search can tell.
pub fn Value.cut(edit self, changed: [Term], site: Site, edit history: History) -> Bool {
  known = @known.map(order => order.after_edit(changed))
  is_cut = known.likely != @known.likely
  @learn(known, Cause { site, event: :edited }, edit history)
  is_cut
}

pub fn Value.may_be(edit self, refs: [Ref]) {
  @refs = links.union(@refs, refs)
  @is_new = false
}

pub data Cause { site: Site, event: Event }

// What's true of a value that's one or the other. Its parts are up to the caller.
pub fn Value.either(self, other: Value, cause: Cause, edit history: History) -> Value {
  if self == other { return self }
  known = @known.common(other.known)
  step = if @step == other.step {
    @step
  } else {
    Cause { site, event } = cause
    history.add(Step { site, event, order: known.likely, earlier: [@step, other.step] })
  }

  @combined(other, known, step)
}

// The same, where the other is too unlikely to matter to a search.
pub fn Value.or_rarely(self, other: Value) -> Value {
  @combined(other, Known { ..@known, certain: @known.certain.common(other.known.certain) }, @step)
}

fn Value.combined(self, other: Value, take known: Known, step: StepId) -> Value {
  Value {
    kind: @kind.wider(other.kind),
    known,
    step,
    origins: @origins.union(other.origins),
    watched: @watched.union(other.watched),
    refs: links.union(@refs, other.refs),
    is_new: @is_new and other.is_new,
    is_shared: @is_shared or other.is_shared,
    is_stored: @is_stored or other.is_stored,
    is_taken: @is_taken or other.is_taken,
    is_told: @is_told or other.is_told,
    is_empty: @is_empty and other.is_empty,
    fill: @common_fill(other),
    choices: @all_choices(other),
    signs: @signs_so_far().wider(other.signs_so_far()),
    shape: @common_shape(other),
  }
}

fn Value.common_shape(self, other: Value) -> Shape? {
  if @is_none() { return other.shape }
  if other.is_none() { @shape } else { (try @shape).common(try other.shape) }
}

// A variable that may be None instead is only called where it isn't.
fn Value.all_choices(self, other: Value) -> Choices {
  if @is_empty { return other.choices }
  if other.is_empty { @choices } else { choices.either(@choices, other.choices) }
}

// An empty list could be the start of any filter.
fn Value.common_fill(self, other: Value) -> Fill? {
  if @is_empty { return other.fill }
  if other.is_empty { return @fill }
  (try @fill).common(try other.fill)
}

// Whether the two say the same, whatever their histories and whichever things they are or hold.
pub fn Value.is_like(self, other: Value) -> Bool {
  self == Value { ..other, step: @step, refs: @refs, is_new: @is_new, parts: @parts }
    and @parts.size == other.parts.size
    and @parts.all((piece, _) => other.parts.has(piece))
}
