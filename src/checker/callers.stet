// What's reported. If every call of a function or a method was followed, its searches are judged by
// those calls. Otherwise it's judged alone too.
part of checker

data Verdicts {
  sorts: Map<Site, Finding?> = Map(),  // It's none once the sort is found to be needed.
  unmet: Map<(Scope, Int, Site), Unmet> = Map(),  // by its root and its context too
  followed: Set<Site> = Set(),  // the functions that a call has been followed into
  escaped: Set<Site> = Set(),  // those that may also be called unseen
  opened: Map<Scope, Set<Scope>> = Map(),  // the methods that each root calls on other objects
}

// A search or a grouping whose list doesn't meet its need.
data Unmet {
  finding: Finding,
  search: Site,
  step: StepId,    // the list's last
  spoiler: Site?,  // of its class's kept order
  root: Scope,
  call: Site?,       // the outermost
  is_on_self: Bool,  // The root is a method.
  is_once: Bool,
  is_imported: Bool,  // Its script was run by an import, and not as the root.
}

fn Checker.findings(self) -> List<Finding> {
  @unmet_findings() + @verdicts().sorts.filter_map((_, finding) => finding)
}

fn Checker.note_followed(edit self, function: Site) {
  if edit @purpose is :judge(verdicts) { verdicts.followed.add(function) }
}

fn Checker.note_escaped(edit self, function: Site) {
  if edit @purpose is :judge(verdicts) { verdicts.escaped.add(function) }
}

// A function that's passed around may be called with anything.
fn Checker.note_mention(edit self, expr: Expr) {
  if @names.meaning(expr) is :function(function) | :decorated(function) { @note_escaped(function) }
}

fn Checker.escape_constructor(edit self, class: Scope) {
  for constructor in constructors(class, @names.program) { @note_escaped(constructor) }
}

fn constructors(class: Scope, program: Program) -> List<Site> {
  [program.constructor(class), program.member(class, "__post_init__")].filter_map(
    member => if member is :method(method) { method } else { none }
  )
}

// A method of these things is called without being followed, or is passed around. That only
// counts if the function that's being run alone ever is so.
fn Checker.open_methods(edit self, owner: [Ref], title: Str) {
  if @is_preview() { return }
  program = @names.program
  methods = @methods_for(owner, title).map(method => program.functions[method].scope)
  if not methods.is_empty() and edit @purpose is :judge(verdicts) {
    verdicts.opened.get_or_insert(@root, Set()).extend(methods)
  }
}

// The methods and getters of this name that the things may have.
fn Checker.methods_for(edit self, owner: [Ref], title: Str) -> List<Site> {
  program = @names.program
  getters = program.getters_named(title).filter_map(getter => @function_named(getter.function))
  methods = program.methods_named(title) + getters
  if methods.is_empty() { return [] }
  classes = @classes_among(owner) else return methods
  bases = classes.flat_map(class => program.lineage(class))
  methods.filter(
    method => getters.has(method) or bases.has(program.functions[method].outer_scopes[0])
  )
}

// The scripts' classes that the things may be of, if each is seen to be made, or is `self`.
fn Checker.classes_among(edit self, things: [Ref]) -> List<Scope>? {
  if things.is_empty() { return none }
  var classes = Set<Scope>()
  for ref in @shared.graph.sources(things) {
    match ref.root {
      _ if not ref.path.is_empty() or @shared.graph.is_tangled() => return none
      :instance(_, _, class, _) => classes.add(class)
      :given(variable) if @own is some((object, own)) and object == variable => classes.extend(own)
      :built(_, _) | :dict(_, _) => {}
      else => return none
    }
  }

  classes.into_list()
}

// The scopes that may be run in ways that weren't followed.
fn Checker.with_unknown_callers(self) -> Set<Scope> {
  program = @names.program
  var found = Set.of(program.sources.map(source => source.script.scope))
  for site, function in program.functions {
    is_implicit = function.is_special() and not function.is_constructor()
    is_unknown = is_implicit or @verdicts().escaped.has(site) or not @verdicts().followed.has(site)
    if is_unknown and function.kind is not :expression { found.add(function.scope) }

    // It may call its `cls`.
    if is_unknown and function.role is :class_bound {
      makers = program.heirs(function.outer_scopes[0]).flat_map(heir => constructors(heir, program))
      found.extend(makers.map(maker => program.functions[maker].scope))
    }
  }

  var waiting = found.keys()
  while waiting.pop() is some(scope) {
    opened = if @plan.scopes.has(scope) and not program.classes.has(scope) {
      @verdicts().opened.get(scope)?.keys() else []
    } else {
      @plan.named_by(scope, program)
    }

    waiting.extend(opened.filter(each_one => found.add(each_one)))
  }

  found
}

// Those that were found in a run which can really happen.
fn Checker.real_unmet(self) -> List<Unmet> {
  if @verdicts().unmet.is_empty() { return [] }
  open = @with_unknown_callers()

  // A script's own run comes first. It finds all that its importers could, unless they spoil a
  // list.
  var chosen = Map<(Int, Site), Unmet>()
  for (root, context, search), unmet in @verdicts().unmet {
    if not open.has(root) or (unmet.is_imported and unmet.finding.problem is :unknown) { continue }
    if not unmet.is_imported or not chosen.has((context, search)) {
      chosen[(context, search)] = unmet
    }
  }

  chosen.values()
}

// Calls that fail for one reason are reported once, and so is each search that `is_once`.
fn Checker.unmet_findings(self) -> List<Finding> {
  real = @real_unmet()
  once = Set.of(real.filter(unmet => unmet.is_once).map(unmet => unmet.search))
  var firsts = Map<Site, Unmet>()
  for unmet in real.sorted_by(unmet => (unmet.call is none, unmet.is_on_self)) {
    if once.has(unmet.search) { _ = firsts.get_or_insert(unmet.search, unmet) }
  }

  var seen = Set<Finding>(), found = List<Finding>()
  for unmet in real {
    if (firsts.get(unmet.search) else unmet) == unmet and seen.add(unmet.finding) {
      found.push(@in_full(unmet))
    }
  }

  found
}

fn Checker.in_full(self, unmet: Unmet) -> Finding {
  called = if unmet.call is some(site) { unmet.finding.called_from(site) } else { unmet.finding }
  program = @names.program
  spoiler = program.functions[unmet.spoiler else return called]
  class = if spoiler.is_method { program.classes[spoiler.outer_scopes[0]].title + "." } else { "" }
  called.left_by(spoiler.site, class + spoiler.title)
}
