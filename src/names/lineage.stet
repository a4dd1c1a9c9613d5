// The bases of the scripts' classes, and which of them an object gets each name from.
part of names

// One that's `unseen` isn't in the scripts, and may define any name.
type Ancestor = seen(Scope) | unseen(Site)

type Family {
  lines: Map<Scope, List<Ancestor>> = Map(),  // each class and its bases, as Python looks in them
  heirs: Map<Scope, List<Scope>> = Map(),     // each class and its subclasses
  patches: Set<Text> = Set(),
}

fn Family.new(program: Program) -> Family {
  patches = Set.of(program.sources.flat_map(source => source.script.class_patches))
  var family = Family { patches }
  for _, class in program.classes {
    for ancestor in family.line_of(class, Names { program }) {
      if ancestor is :seen(base) { family.heirs.get_or_insert(base, []).push(class.scope) }
    }
  }

  family
}

fn Family.line_of(edit self, class: Class, names: Names) -> List<Ancestor> {
  if @lines.get(class.scope) is some(line) { return line }
  @lines[class.scope] = [:seen(class.scope)]  // This ends a cycle, which Python would refuse.

  var lines = List<List<Ancestor>>()
  for base in class.bases {
    match names.meaning(if base.form is :index(generic, _) { generic } else { base }) {
      :class(found) if found.scope != class.scope => lines.push(@line_of(found, names))
      :library(
        "object" | "abc.ABC" | "typing.Generic" | "typing.Protocol" | "typing.NamedTuple"
      ) => {}
      else => lines.push([:unseen(base.site)])
    }
  }

  line = [Ancestor.seen(class.scope)] + interleaved(lines + [lines.map(each_one => each_one[0])])
  @lines[class.scope] = line
  line
}

// Python's own rule: the next is the first that heads a line and comes later in none.
fn interleaved(take lines: List<List<Ancestor>>) -> List<Ancestor> {
  var merged = List<Ancestor>()
  loop {
    lines.retain(line => not line.is_empty())
    heads = lines.map(line => line[0])
    next = copy heads.first_where(head => lines.all(line => not line[1..].has(head)))
      else heads.first()
      else return merged
    for edit line in lines { line.retain(ancestor => ancestor != next) }
    merged.push(next)
  }
}

// The class and those of its bases that are in the scripts, the nearest first.
pub fn Program.lineage(self, class: Scope) -> List<Scope> {
  @family.lines[class].filter_map(ancestor => if ancestor is :seen(base) { base } else { none })
}

// The class and its subclasses.
pub fn Program.heirs(self, class: Scope) -> List<Scope> { @family.heirs[class] }

pub fn Program.has_unseen_base(self, class: Scope) -> Bool {
  @family.lines[class].any(ancestor => ancestor is :unseen(_))
}

// Whether it or a base assigns the attribute to its objects.
pub fn Program.has_attribute(self, class: Scope, title: Str) -> Bool {
  @lineage(class).any(base => @classes[base].attributes.any(name => name == title))
}

// What a name stands for in an object.
pub type Member =
  | method(Site)
  | property(getter: Site?, setter: Site?)  // One that has another decorator is none.
  | attribute  // the object's own, or a variable of its class
  | unsettled  // a method that may have been replaced, or something that an unseen base has
  | missing

// It's looked for in the bases that come after `start`, if that's given, as `super()` does.
pub fn Program.member(self, class: Scope, title: Str, start: Scope? = none) -> Member {
  line = @family.lines[class]
  first = if start is some(own) { (line.find(:seen(own)) else return :missing) + 1 } else { 0 }
  is_own = start is none and @has_attribute(class, title)
  var may_be_hidden = @family.patches.has(title)
  for ancestor in line[first..] {
    :seen(base) = ancestor else {
      may_be_hidden = true
      continue
    }

    found = @defined_in(base, title) else continue
    is_replaced = may_be_hidden or (is_own and found is :method(_))
    return if is_replaced and found is not :attribute { :unsettled } else { found }
  }

  if is_own { :attribute } else if may_be_hidden { :unsettled } else { :missing }
}

fn Program.defined_in(self, class: Scope, title: Str) -> Member? {
  _ = try @binding(Variable { scope: class, name: title })
  methods = @methods_named(title).filter(method => @functions[method].outer_scopes[0] == class)
  if @getters_named(title).last_where(getter => getter.class == class) is some(getter) {
    meaning = Names { program: self }.meaning(getter.function)
    is_wrapped = getter.function.form is :unseen([_, _, _, ..])
    return :property(
      if meaning is :function(site) | :decorated(site) and not is_wrapped { site } else { none },
      methods.last_where(method => @functions[method].role is :setter),
    )
  }

  method = methods.last() else return :attribute
  if @functions[method].is_property { :unsettled } else { :method(method) }
}

// The `__init__` that making an object runs. It's `missing` where a dataclass writes one.
pub fn Program.constructor(self, class: Scope) -> Member {
  for base in @lineage(class) {
    if @defined_in(base, "__init__") is not none { break }
    if @classes[base].is_dataclass { return :missing }
  }

  @member(class, "__init__")
}

// The fields that its arguments fill in order, if it has no `__init__`.
pub fn Program.fields_of(self, class: Scope) -> List<Text> {
  bases = @lineage(class).reversed().map(base => @classes[base])
  Set.of(bases.flat_map(base => if base.is_dataclass or base.is_record { base.fields } else { [] }))
    .into_list()
}

// The methods that `self.title` may be, in a method of this class.
pub fn Program.own_methods(self, class: Scope, title: Str) -> List<Site> {
  methods = @methods_named(title)
  if methods.is_empty() { return [] }
  relatives = Set.of(@heirs(class).flat_map(heir => @lineage(heir)))
  methods.filter(method => relatives.has(@functions[method].outer_scopes[0]))
}
