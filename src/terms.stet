// Numbers the formulas that a check meets, and finds those that a change to the script's data
// affects.
part need_rules

import ./edits { Read }
import ./formulas { Formula, Part }
import ./names { Names, Program }
import ./order { Item, Key, Order, Term, in_order, tie }
import ./readings
import ./syntax { Class, Variable }

pub type Table {
  formulas: List<Formula> = [],
  readings: Map<Term, List<Read>> = Map(),
  pub bodies: readings.Bodies = Map(),
  terms: Map<Formula, Term> = Map(),
  by_variable: Map<Variable, List<Term>> = Map(),
  by_field: Map<Text, List<Term>> = Map(),
  by_text: Map<Text, List<Term>> = Map(),
  spellings: Map<Term, Text> = Map(),  // how each key that has variables was last written
  own_suffixes: Set<Text> = Set(),  // such as `.year`, if an ordered class of the scripts has that
}

pub fn Table.new() -> Table { Table {} }

pub fn Table.term(edit self, formula: Formula) -> Term {
  if @terms.get(formula) is some(term) { return term }
  term = @formulas.size
  @formulas.push(formula)
  @terms[formula] = term
  @by_text.get_or_insert(formula.text, []).push(term)
  for variable in formula.variables { @by_variable.get_or_insert(variable, []).push(term) }
  for field in formula.fields { @by_field.get_or_insert(field, []).push(term) }
  term
}

pub fn Table.formula(self, term: Term) -> read Formula { @formulas[term] }

// A script has just written the key in this way, so reports do too.
pub fn Table.spell(edit self, term: Term, written: Formula) {
  @spellings[term] = written.shown()
  for field in written.fields { _ = @by_field.get_or_insert(field, []).push_unique(term) }
}

fn Table.shown(self, term: Term) -> Text { @spellings.get(term) else @formulas[term].shown() }

// Works out all that a key or a test reads, which the functions that it calls have a part in.
pub fn Table.study(edit self, term: Term, names: Names) {
  if @readings.has(term) { return }
  reads = readings.in_full(@formulas[term].reads_as_key(), names, edit @bodies)
  for each_one in reads {
    if each_one.start is :variable(variable) {
      _ = @by_variable.get_or_insert(variable, []).push_unique(term)
    }
  }

  // A table that's imported can also be changed by the name that it has in its own script.
  @readings[term] = reads + reads.filter_map(each_one => {
    :variable(variable) = each_one.start else return none
    home = names.home(variable)
    if home == variable { none } else { Read { ..each_one, start: :variable(home) } }
  })
}

pub fn Table.reads(self, term: Term) -> List<Read> {
  @readings.get(term) else @formulas[term].reads_as_key()
}

// Whether it reads more than the item, as it does a table of ranks.
pub fn Table.reads_outside(self, term: Term) -> Bool {
  (@readings.get(term) else return false).any(read => read.start is :variable(_) | :held(_))
}

pub fn Table.reads_any(self, term: Term, is_wanted: fn(Read) -> Bool) -> Bool {
  if @readings.get(term) is some(reads) { return reads.any(is_wanted) }
  @formulas[term].reads_as_key().any(is_wanted)
}

// The names of the fields and places that the term reads, and the variables.
pub fn Table.names_read(self, term: Term) -> (List<Text>, List<Variable>) {
  formula = @formulas[term]
  reads = @reads(term)
  (
    formula.fields + reads.flat_map(read => read.path.filter_map(link => link.name())),
    formula.variables + reads.filter_map(read => read.variable()),
  )
}

// The same order, with keys that call an object by another name.
pub fn Table.renamed(edit self, order: Order, from: Variable, to: Variable, names: Names) -> Order {
  var renamed = copy order
  for edit term in renamed.fixed { term = @renamed_term(term, from, to, names) }
  for edit key in renamed.keys { key.term = @renamed_term(key.term, from, to, names) }
  renamed
}

fn Table.renamed_term(edit self, term: Term, from: Variable, to: Variable, names: Names) -> Term {
  renamed = @term(@formulas[term].renamed(from, to))
  @study(renamed, names)
  renamed
}

// Whether the term is the item itself, in its own ordering.
pub fn Table.compares_item(self, term: Term) -> Bool {
  @reads_any(term, read => read == Read { start: :item, depth: :compared })
}

pub fn Table.keys(edit self, parts: [Part]) -> List<Key> {
  parts.map(part => Key { term: @term(part.formula), is_descending: part.is_descending })
}

pub fn Table.using_variable(self, variable: Variable) -> List<Term> {
  @by_variable.get(variable) else []
}

// The terms that read this field. If it's none, they're those that read any field of an item.
pub fn Table.using_field(self, field: Str?) -> List<Term> {
  if field is some(name) { return @by_field.get(name) else [] }
  @terms.filter_map((formula, term) => {
    if formula.uses_item() and not formula.fields.is_empty() { term } else { none }
  })
}

// The terms that look inside `owner`, as `rank[item.kind]` does inside `rank`.
pub fn Table.inside(self, owner: Formula) -> List<Term> {
  variable = owner.variables.first() else return []
  @using_variable(variable).filter(term => {
    text = @formulas[term].text
    text.contains(owner.text + "[") or text.contains(owner.text + ".")
  })
}

// What a search or a grouping relies on.
pub data Need { is_grouping: Bool = false, keys: List<Key> }

pub fn Table.meets(self, order: Order, need: Need) -> Bool {
  if not need.is_grouping {
    return order.is_sorted_by(need.keys)
      or (@finer(need.keys) is some(keys) and order.is_sorted_by(keys))
  }

  if order.is_grouped_by(need.keys) { return true }
  keys = @finer(need.keys) else return false
  (outer, last) = (keys[..keys.size - 1], keys[keys.size - 1])
  within = order.after_filter(outer.map(key => key.term))
  order.is_grouped_by(outer)
    and (within.is_sorted_by([last]) or within.is_sorted_by([last.flipped()]))
}

// The order after `insort`. One that's by a value's leading pieces keeps those, and not the value.
pub fn Table.after_insertion(self, order: Order, keys: [Key]) -> Order {
  claim every a: Item, b: Item {
    result.allows(a, b) == (not @meets(order, Need { keys }) or in_order(keys, a, b))
  }

  if @meets(order, Need { keys }) { Order {}.after_sort(keys) } else { Order {} }
}

// Dates that are in order are in the order of their years, and tuples in that of their first
// places. So if the keys end with the leading pieces of a term, this returns them with that term in
// their place.
pub fn Table.finer(self, keys: [Key]) -> List<Key>? {
  claim if result is some(found) {
    1 <= found.size <= keys.size and found[..found.size - 1] == keys[..found.size - 1]
  }

  for at in 0..keys.size {
    if @whole_of(keys[at..]) is some(whole) { return keys[..at] + [whole] }
  }

  none
}

// A class that can be sorted needn't be in the order of its `year`, as a date is. `is_compared`
// says that the scripts may have written its ordering, so that it needn't be like a tuple either.
pub fn Table.note_ordered_class(edit self, class: Class, is_compared: Bool, program: Program) {
  for at, field in class.fields {
    leads = class.is_record
      and not is_compared
      and every earlier in 0..=at { is_piece(".{class.fields[earlier]}", earlier, 0) }
    if not leads { @own_suffixes.add(".{field}") }
  }

  for _, method in program.functions {
    if not method.is_method or method.outer_scopes[0] != class.scope { continue }
    if is_compared or ".{method.title}" != subscript_suffix { @own_suffixes.add(".{method.title}") }
    @own_suffixes.add(".{method.title}()")
    for field in method.fields_written { @own_suffixes.add(".{field}") }
  }
}

const subscript_suffix = ".__getitem__"

fn Table.whole_of(self, pieces: [Key]) -> Key? {
  first = @formulas[pieces[0].term]
  whole = first.text[..try first.text.bytes.find_last_where(byte => byte is '.' | '[')]
  for at, piece in pieces {
    formula = @formulas[piece.term]
    suffix = try formula.text.strip_prefix(whole)
    is_own = @own_suffixes.has(if suffix.starts_with("[") { subscript_suffix } else { suffix })
    is_next = is_piece(suffix, at, pieces.size) and not is_own
    if not is_next or piece.is_descending != pieces[0].is_descending { return none }
    if formula.variables != first.variables or formula.sites != first.sites { return none }
  }

  term = try (try @by_text.get(whole)).first_where(each_one => {
    @formulas[each_one].variables == first.variables and @formulas[each_one].sites == first.sites
  })

  Key { ..pieces[0], term }
}

// Whether a suffix gives a value's piece number `at`, of `count` that are asked for.
fn is_piece(suffix: Str, at: Int, count: Int) -> Bool {
  is_prefix =
    suffix.strip_prefix("[:") is some(rest) and rest.trim_suffix("]").parse_digits(10) is not none
  suffix == "[{at}]"
    or [".year", ".month", ".day"].get(at) == suffix
    or (count == 1 and (is_prefix or suffix == ".date()"))
}

pub fn Table.describe_need(self, need: Need) -> Text {
  if not need.is_grouping { return "sorted by {@describe_keys(need.keys)}" }
  "grouped by " + need.keys.map(key => @shown(key.term)).join(" and ")
}

pub fn Table.describe(self, order: Order) -> Text {
  if order.is_trivial { return "no longer than one item" }
  var phrases = List<Text>()
  if not order.fixed.is_empty() {
    phrases.push("all of one " + order.fixed.map(term => @shown(term)).join(" and "))
  }

  if not order.keys.is_empty() { phrases.push("sorted by {@describe_keys(order.keys)}") }
  if phrases.is_empty() { "in no known order" } else { phrases.join(" and ") }
}

fn Table.describe_keys(self, keys: [Key]) -> Text {
  keys
    .map(key => @shown(key.term) + if key.is_descending { " descending" } else { "" })
    .join(", then ")
}
