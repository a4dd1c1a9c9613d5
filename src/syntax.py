"""Reads a script with ast, and gives it the shape that syntax.stet declares."""
import ast
import bisect
import heapq
import itertools
import operator
import warnings

from scopes import FUNCTIONS, Namespace, PrivateNames, name_bound_by, own_nodes
from stet import (
    Action, Arm, Attempt, BadScript, Binding, Bounds, Call, Class, Comprehension, ComprehensionKind,
    Constant, ConstantKind, Entry, Exit, Exports, Expr, Form, Function, FunctionKind, Getter, Iteration,
    Keyword, Parameter, Role, Run, Scope, Script, Site, Statement, Variable,
)

# The modules whose names matter, if a script imports all of them with a star.
KNOWN_MODULES = {module.__name__: module for module in (bisect, heapq, itertools, operator)}

# A pattern such as `list(rows)` captures the subject itself.
SELF_MATCHING = {"bool", "bytearray", "bytes", "dict", "float", "frozenset", "int", "list", "set", "str", "tuple"}

# Stet panics at a value from Python that has more than about 256 levels, so this stays below that.
MAX_DEPTH = 240

ROLES = {"staticmethod": Role.static, "classmethod": Role.class_bound, "setter": Role.setter}

# These give back the function that they're given.
MARKERS = {"abstractmethod", "final", "override"}

SYMBOLS = {
    ast.Sub: "-", ast.Mult: "*", ast.MatMult: "@", ast.Div: "/", ast.FloorDiv: "//", ast.Mod: "%",
    ast.Pow: "**", ast.LShift: "<<", ast.RShift: ">>", ast.BitOr: "|", ast.BitXor: "^",
    ast.BitAnd: "&", ast.UAdd: "+", ast.Invert: "~", ast.Eq: "==", ast.NotEq: "!=", ast.Lt: "<",
    ast.LtE: "<=", ast.Gt: ">", ast.GtE: ">=", ast.Is: "is", ast.IsNot: "is not", ast.In: "in",
    ast.NotIn: "not in",
}

warnings.simplefilter("ignore")  # A script's own warnings aren't this tool's to print.


def parse(source, number, stars):
    try:
        tree = ast.parse(source)
        compile(source, "script", "exec", dont_inherit=True)  # This finds a stray break or return.
        script = Reader(number, stars).script(tree)
    except SyntaxError as error:
        raise BadScript(error.lineno or None, printable(error.msg)) from None
    except ValueError as error:
        raise BadScript(None, printable(str(error))) from None
    except (RecursionError, MemoryError):
        raise too_deep() from None
    if depth_of(script) > MAX_DEPTH:
        raise too_deep()
    return script


def too_deep():
    return BadScript(None, "it's nested too deeply")


def depth_of(value):
    depth, level = 0, [value]
    while level:
        depth, level = depth + 1, [part for each in level for part in parts_of(each)]
    return depth


def parts_of(value):
    if isinstance(value, (Site, Variable)):
        return ()
    if isinstance(value, (tuple, list)):
        return value
    if isinstance(value, dict):
        return value.values()
    return [getattr(value, name) for name in getattr(value, "__match_args__", ())]


def printable(text):
    return text.encode(errors="backslashreplace").decode()


def constant_of(value):
    match value:
        case None:
            return Constant("None", ConstantKind.nothing)
        case bool():
            return Constant(repr(value), ConstantKind.truth(value))
        case int() if value.bit_length() > 64:
            return Constant(hex(value), ConstantKind.number)  # repr refuses a huge number.
        case int() | float():
            return Constant(repr(value), ConstantKind.number)
        case str() if printable(value) == value:
            return Constant(repr(value), ConstantKind.string(value))
    return Constant(ascii(value), ConstantKind.other)


def run_of(items):
    try:
        values = [ast.literal_eval(item) for item in items]
        pairs = list(zip(values, values[1:]))
        if all(a <= b for a, b in pairs):
            return Run.ascending
        return Run.descending if all(a >= b for a, b in pairs) else Run.mixed
    except (ValueError, TypeError, OverflowError):
        return Run.mixed


def addends_of(node):
    """Flattens a + b + c, since long sums of text are common and would nest too deeply."""
    addends = []
    while isinstance(node, ast.BinOp) and isinstance(node.op, ast.Add):
        addends.append(node.right)
        node = node.left
    return [node, *reversed(addends)]


def template_of(node):
    """An f-string as a text for `str.format`, and the values that go in it."""
    text, values = "", []
    for part in node.values:
        if isinstance(part, ast.Constant):
            text += part.value.replace("{", "{{").replace("}", "}}")
            continue
        conversion = f"!{chr(part.conversion)}" if part.conversion >= 0 else ""
        spec, inner = template_of(part.format_spec) if part.format_spec else ("", [])
        text += "{" + conversion + (spec and ":" + spec) + "}"
        values += [part.value, *inner]
    return text, values


def fields_of(function, context):
    fields = set()
    for node in ast.walk(function):
        match node:
            case ast.Attribute(attr=field, ctx=context()):
                fields.add(field)
            case ast.Subscript(slice=ast.Constant(value=str(field)), ctx=context()):
                fields.add(printable(field))
            case ast.Subscript(slice=ast.Constant(value=field), ctx=context()):
                fields.add(constant_of(field).text)
    return sorted(fields)


def has_option(call, label, value):
    options = call.keywords if isinstance(call, ast.Call) else []
    return any(each.arg == label and getattr(each.value, "value", None) is value for each in options)


def class_of(node, scope, bases):
    fields = {
        each.target.id: each.value for each in node.body
        if isinstance(each, ast.AnnAssign) and isinstance(each.target, ast.Name)
        and last_name(getattr(each.annotation, "value", each.annotation)) not in ("ClassVar", "KW_ONLY")
    }
    given = [name for name, value in fields.items() if not has_option(value, "init", False)]
    is_ordered = any(has_option(decorator, "order", True) for decorator in node.decorator_list)
    return Class(
        scope=scope,
        title=node.name,
        has_bases=bool(node.bases),
        bases=bases,
        is_dataclass="dataclass" in decorators_of(node),
        is_record=any(last_name(base) == "NamedTuple" for base in node.bases),
        fields=sorted(given, key=lambda name: has_option(fields[name], "kw_only", True)),
        compared=[name for name, value in fields.items() if is_ordered and not has_option(value, "compare", False)],
        attributes=sorted({*fields, *attributes_set_in(node)}),
    )


def attributes_set_in(node):
    for method in own_nodes(node.body):
        if isinstance(method, FUNCTIONS) and (positional := method.args.posonlyargs + method.args.args):
            for each in ast.walk(method):
                match each:
                    case ast.Attribute(ast.Name(owner), field, ast.Store()) if owner == positional[0].arg:
                        yield field


def role_of(node, outer):
    decorators = [name for name in decorators_of(node) if name not in MARKERS]
    if decorators == ["setter"]:
        return Role.setter
    if not isinstance(outer.node, ast.ClassDef) or outer.counts[getattr(node, "name", "")] != 1:
        return Role.wrapped
    if node.name in ("__new__", "__init_subclass__", "__class_getitem__"):
        return Role.class_bound
    if not decorators:
        return Role.bound
    return ROLES.get(decorators[0], Role.wrapped) if len(decorators) == 1 else Role.wrapped


def last_name(node):
    return getattr(node, "id", None) or getattr(node, "attr", None)


def decorators_of(node):
    return [last_name(getattr(each, "func", each)) or "" for each in getattr(node, "decorator_list", [])]


def getter_in(node, value):
    """The function, if the statement makes a property of one and doesn't cache it. `value` is what it defines."""
    decorators = decorators_of(node)
    if "property" in decorators and not any("cache" in name for name in decorators):
        return value
    match value.form:
        case Form.call(Call(Expr(_, Form.variable(Variable(_, "property"))), [getter, *_])):
            return getter
    return None


def record_fields(call):
    """The fields, if the call makes a class that's ordered by them, as `namedtuple("A", "x y")` does."""
    if last_name(call.func) not in ("namedtuple", "NamedTuple", "make_dataclass"):
        return []
    written = call.args[1:2] or [each.value for each in call.keywords if each.arg in ("field_names", "fields")]
    fields = []
    for spec in written:
        for each in getattr(spec, "elts", [spec]):
            name = getattr(next(iter(getattr(each, "elts", [])), each), "value", None)
            fields += printable(name).replace(",", " ").split() if isinstance(name, str) else ["?"]
    return fields


def patches_in(tree):
    """The names that the script assigns in what it has imported, as `settings.LIMIT = 5` does, and in classes."""
    nodes = list(ast.walk(tree))
    stores = [node for node in nodes if isinstance(node, ast.Attribute) and not isinstance(node.ctx, ast.Load)]

    def assigned_in(owners):
        return sorted({
            node.attr for node in stores
            if any(isinstance(part, ast.Name) and part.id in owners for part in ast.walk(node.value))
        })

    imported = {name_bound_by(node) for node in nodes if isinstance(node, ast.alias)}
    classes = {node.name for node in nodes if isinstance(node, ast.ClassDef)}
    return assigned_in(imported), assigned_in({"cls", *imported, *classes})


def module_of(node):
    return "." * node.level + (node.module or "")


def is_star(node):
    return isinstance(node, ast.ImportFrom) and node.names[0].name == "*"


def listed_in(tree):
    """The names in the script's `__all__`, if that's one list of constants which nothing else uses."""
    uses = [node for node in ast.walk(tree) if isinstance(node, ast.Name) and node.id == "__all__"]
    for statement in tree.body:
        match statement:
            case ast.Assign([name], ast.List(items) | ast.Tuple(items)) | ast.AnnAssign(
                name, value=ast.List(items) | ast.Tuple(items)
            ) if uses == [name] and all(isinstance(getattr(item, "value", None), str) for item in items):
                return [item.value for item in items if item.value.isidentifier()]
    return None


class Reader:
    def __init__(self, number, stars):
        self.number = number
        self.stars = stars
        self.modules = set()  # those that it imports outside its functions
        self.ids = itertools.count()
        self.names = None
        self.functions = []
        self.classes = []
        self.getters = []
        self.subscripts = {}  # those that are read at an index that's a variable, by that variable
        self.bindings = {}
        self.captured = set()
        self.has_unknown_names = False

    def script(self, tree):
        private = PrivateNames(tree)
        self.enter(tree, tree.body)
        body = self.block(tree.body)
        return Script(
            self.names.scope, body, self.functions, self.classes, self.getters, self.bindings,
            self.has_unknown_names, *patches_in(tree), sorted(self.modules),
            [module_of(node) for node in own_nodes(tree.body) if is_star(node)], self.exports(tree),
            self.captured, private.written, sorted(private.spelled_out),
        )

    def exports(self, tree):
        if (listed := listed_in(tree)) is not None:
            return Exports(listed, True)
        own = [variable.name for variable in self.bindings if variable.scope == self.names.scope]
        public = [name for name in own if name.isidentifier() and name[0] != "_"]
        return Exports(public, not self.has_unknown_names and "__all__" not in own)

    def site(self, node):
        return Site(self.number, node.lineno, next(self.ids))

    def made(self, node, form):
        return Expr(self.site(node), form)

    # Names

    def enter(self, node, body, parameters=()):
        scope = Scope(self.number, next(self.ids))
        self.names = Namespace(scope, node, self.names, body, parameters)

    def exit(self):
        self.names = self.names.outer

    def variable(self, name):
        variable = Variable(self.names.owner_of(name).scope, name)
        if variable.scope != self.names.scope:
            self.captured.add(variable)
        return variable

    def bind(self, name, binding=Binding.varying):
        variable = self.variable(name)
        earlier = self.bindings.get(variable)
        if variable.scope != self.names.scope or earlier is Binding.remote:
            binding = Binding.remote
        elif earlier is not None:
            first, second = imports_in(earlier), imports_in(binding)
            binding = Binding.imported(first + second) if first and second else Binding.varying
        self.bindings[variable] = binding
        return variable

    def hidden(self):
        """A new variable, with a name that no script can write."""
        variable = Variable(self.names.scope, f"<{next(self.ids)}>")
        self.bindings[variable] = Binding.varying
        return variable

    def define(self, node, name, value):
        """Returns the action that gives a name its value."""
        if isinstance(self.names.node, ast.ClassDef) and (getter := getter_in(node, value)):
            self.getters.append(Getter(self.names.scope, name, getter))
        # A star import may have given the name a value already, so the constant is only one of two.
        may_be_imported = self.has_unknown_names and isinstance(value.form, Form.constant)
        is_sure = not may_be_imported and not self.names.may_fall_back(name, node)
        variable = self.bind(name, Binding.once(value) if is_sure else Binding.varying)
        return Action.assign([self.made(node, Form.variable(variable))], value)

    # Statements

    def statement(self, node, action):
        return Statement(self.site(node), action)

    def block(self, nodes):
        return [self.statement(node, action) for node in nodes for action in self.actions(node)]

    def actions(self, node):
        match node:
            case ast.Expr(value):
                return [Action.evaluate(self.expr(value))]
            case ast.Pass() | ast.Global() | ast.Nonlocal() | ast.AnnAssign(value=None):
                return []
            case ast.Assign([ast.Name(name)], value) | ast.AnnAssign(ast.Name(name), value=value):
                return [self.define(node, name, self.expr(value))]
            case ast.Assign(targets, value):
                return [Action.assign(self.exprs(targets), self.expr(value))]
            case ast.AnnAssign(target, value=value):
                return [Action.assign([self.expr(target)], self.expr(value))]
            case ast.AugAssign(target, op, value):
                return [Action.augment(self.expr(target), isinstance(op, ast.Add), self.expr(value))]
            case ast.Delete(targets):
                return [Action.delete(self.exprs(targets))]
            case ast.Assert(test, None | ast.Constant()):
                return [Action.check(self.expr(test))]
            case ast.Assert(test, message):
                failure = self.statement(node, Action.leave(Exit.raised, self.expr(message)))
                fails = Arm(self.made(node, Form.unknown), [failure])
                return [Action.check(self.expr(test)), Action.branch([fails], [])]
            case ast.Return(value):
                return [Action.leave(Exit.returned, self.optional(value))]
            case ast.Raise(error, cause):
                parts = self.exprs(part for part in (error, cause) if part)
                return [Action.leave(Exit.raised, self.made(node, Form.collection(parts)))]
            case ast.Import() | ast.ImportFrom():
                return self.imports(node)
            case ast.FunctionDef() | ast.AsyncFunctionDef():
                value = self.function(node, node.name, node.body)
                if node.decorator_list:
                    value = self.made(node, Form.unseen([*self.exprs(node.decorator_list), value]))
                return [self.define(node, node.name, value)]
            case ast.ClassDef():
                return self.class_actions(node)
            case ast.If():
                return [self.branch(node)]
            case ast.Match(subject, cases):
                held = self.made(node, Form.variable(self.hidden()))
                return [Action.assign([held], self.expr(subject)), self.cases(held, cases)]
            case ast.While(test, body, otherwise):
                return [Action.repeat(Arm(self.expr(test), self.block(body)), self.block(otherwise))]
            case ast.For() | ast.AsyncFor():
                target, source = self.exprs([node.target, node.iter])
                self.take_subscripts(target)
                body = self.block(node.body)
                subscripts = self.take_subscripts(target)
                otherwise, is_async = self.block(node.orelse), isinstance(node, ast.AsyncFor)
                return [Action.iterate(Iteration(target, source, body, otherwise, subscripts, is_async))]
            case ast.Break():
                return [Action.leave(Exit.broke, None)]
            case ast.Continue():
                return [Action.leave(Exit.continued, None)]
            case ast.Try() | ast.TryStar():
                return [self.attempt(node)]
            case ast.With() | ast.AsyncWith():
                body, is_async = self.block(node.body), isinstance(node, ast.AsyncWith)
                for item in reversed(node.items):
                    manager, target = self.expr(item.context_expr), self.optional(item.optional_vars)
                    body = [self.statement(node, Action.manage(manager, target, body, is_async))]
                return [body[0].action]
        raise BadScript(node.lineno, f"{type(node).__name__} isn't supported")

    def take_subscripts(self, target):
        """Those that have been read at one of the target's variables, since this was last asked."""
        match target.form:
            case Form.variable(variable):
                return self.subscripts.pop(variable, [])
            case Form.tuple(parts, _):
                return [each for part in parts for each in self.take_subscripts(part)]
        return []

    def branch(self, node):
        arms, rest = [], [node]
        while len(rest) == 1 and isinstance(rest[0], ast.If):
            arms.append(Arm(self.expr(rest[0].test), self.block(rest[0].body)))
            rest = rest[0].orelse
        return Action.branch(arms, self.block(rest))

    def cases(self, subject, cases):
        arms = []
        for case in cases:
            pattern = case.pattern
            pieces = {}
            for name, piece in self.pieces(pattern, subject):
                pieces.setdefault(name, []).append(piece)
            captures = [self.capture(pattern, name, Form.logical(False, found)) for name, found in pieces.items()]
            always_matches = isinstance(pattern, ast.MatchAs) and pattern.pattern is None
            matches = Form.constant(constant_of(True)) if always_matches else Form.unknown
            tests = [self.made(pattern, matches), *self.exprs([case.guard] if case.guard else [])]
            if captures:  # A display that has items is true, so this only binds the names.
                tests.insert(1, self.made(pattern, Form.tuple(captures, Run.mixed)))
            arms.append(Arm(self.made(pattern, Form.logical(True, tests)), self.block(case.body)))
        return Action.branch(arms, [])

    def pieces(self, pattern, whole):
        """Yields each name that the pattern binds, with the piece of `whole` that it gets."""
        def at(place):
            return Form.index(whole, self.made(pattern, Form.constant(constant_of(place))))

        inner = []
        match pattern:
            case ast.MatchAs(part):
                inner = [(part, whole.form)] if part else []
            case ast.MatchOr(parts):
                inner = [(part, whole.form) for part in parts]
            case ast.MatchSequence(parts):
                star = next((n for n, part in enumerate(parts) if isinstance(part, ast.MatchStar)), len(parts))
                inner = [(part, at(n if n < star else n - len(parts))) for n, part in enumerate(parts) if n != star]
                inner += [(part, Form.slice(whole, Bounds(None, None, None))) for part in parts[star:star + 1]]
            case ast.MatchMapping(keys, parts):
                inner = [(part, Form.index(whole, self.expr(key))) for key, part in zip(keys, parts)]
                whole = self.made(pattern, Form.dict([Entry(None, whole)]))  # for `**rest`
            case ast.MatchClass(kind, parts, fields, named):
                form = whole.form if last_name(kind) in SELF_MATCHING else Form.field(whole)
                inner = [(part, form) for part in parts]
                inner += [(part, Form.attribute(whole, field)) for field, part in zip(fields, named)]
        if name := name_bound_by(pattern):
            yield name, whole
        for part, form in inner:
            yield from self.pieces(part, self.made(part, form))

    def capture(self, node, name, form=Form.unknown):
        return self.made(node, Form.named(self.bind(name), self.made(node, form)))

    def attempt(self, node):
        handlers = []
        for handler in node.handlers:
            caught = [self.capture(handler, handler.name)] if handler.name else []
            start = self.exprs([handler.type] if handler.type else []) + caught
            body = [self.statement(handler, Action.evaluate(each)) for each in start]
            handlers.append(body + self.block(handler.body))
        if isinstance(node, ast.TryStar):  # Several of its handlers may run, one after another.
            arms = [Arm(self.made(node, Form.unknown), body) for body in handlers]
            turn = self.statement(node, Action.branch(arms, []))
            turns = Action.repeat(Arm(self.made(node, Form.unknown), [turn]), [])
            handlers = [[self.statement(node, turns)]]
        body, otherwise, closing = map(self.block, (node.body, node.orelse, node.finalbody))
        return Action.attempt(Attempt(body, handlers, otherwise, closing))

    def imports(self, node):
        is_sure = True
        if isinstance(node, ast.Import):
            modules = [alias.name for alias in node.names]
            tops = [name.partition(".")[0] for name in modules]
            named = [(alias.asname, alias.name) if alias.asname else (top, top) for alias, top in zip(node.names, tops)]
        else:
            module = module_of(node)
            prefix = module + "." * bool(node.module)
            named = [(alias.asname or alias.name, prefix + alias.name) for alias in node.names]
            if is_star(node):
                exports = self.starred(module)
                is_sure = exports.is_exact
                self.has_unknown_names |= not is_sure
                hidden = self.names.hidden_after(node, self.names_bound_by)
                named = [(name, prefix + name) for name in exports.names if name not in hidden]
            modules = [module, *(source for _, source in named)]
        if not any(isinstance(names.node, FUNCTIONS) for names in self.names.chain()):
            self.modules.update(modules)
        start = Action.evaluate(self.made(node, Form.imports(modules)))
        actions = [self.define(node, name, self.made(node, Form.imported(source))) for name, source in named]
        if actions and not is_sure:
            body = [self.statement(node, action) for action in actions]
            actions = [Action.branch([Arm(self.made(node, Form.unknown), body)], [])]
        return [start, *actions]

    def starred(self, module):
        if known := KNOWN_MODULES.get(module):
            return Exports([name for name in dir(known) if name[0] != "_"], True)
        return self.stars.get(module, Exports([], False))

    def names_bound_by(self, statement):
        """Those that the statement is sure to give new values."""
        match statement:
            case ast.ImportFrom() if is_star(statement):
                exports = self.starred(module_of(statement))
                return exports.names if exports.is_exact else []
            case ast.Import(parts) | ast.ImportFrom(_, parts) | ast.Assign(parts):
                return map(name_bound_by, parts)
        return [name_bound_by(statement)]

    def class_actions(self, node):
        decorators, bases = self.exprs(node.decorator_list), self.exprs(node.bases)
        parts = decorators + bases + self.exprs(keyword.value for keyword in node.keywords)
        self.enter(node, node.body)
        body = [statement.action for statement in self.block(node.body)]
        found = class_of(node, self.names.scope, bases)
        self.classes.append(found)
        self.exit()
        start = Action.evaluate(self.made(node, Form.unseen(parts)))
        return [start, *body, self.define(node, node.name, self.made(node, Form.class_(found)))]

    def function(self, node, title, body):
        site, args = self.site(node), node.args
        positional = args.posonlyargs + args.args
        packed = [arg for arg in (args.vararg, args.kwarg) if arg]
        defaults = [None] * (len(positional) - len(args.defaults)) + args.defaults + args.kw_defaults
        fallbacks = [self.optional(value) for value in defaults] + [None] * len(packed)
        every_arg = positional + args.kwonlyargs + packed
        outer = self.names
        self.enter(node, body, [arg.arg for arg in every_arg])
        parameters = [
            Parameter(self.bind(arg.arg, Binding.parameter), arg in positional, arg in packed, fallback)
            for arg, fallback in zip(every_arg, fallbacks)
        ]
        yields = {type(n) for n in own_nodes(body) if isinstance(n, (ast.Yield, ast.YieldFrom))}
        is_generator = bool(yields)
        kind = FunctionKind.coroutine if isinstance(node, ast.AsyncFunctionDef) else FunctionKind.direct
        self.functions.append(Function(
            site=site,
            title=title,
            scope=self.names.scope,
            outer_scopes=[names.scope for names in outer.chain()],
            parameters=parameters,
            body=self.block(body),
            kind=FunctionKind.generator if is_generator else kind,
            is_plain=not (packed or is_generator or isinstance(node, ast.AsyncFunctionDef)),
            is_method=isinstance(outer.node, ast.ClassDef),
            role=role_of(node, outer),
            is_decorated=bool(decorators_of(node)),
            is_manager=yields == {ast.Yield} and decorators_of(node) in (["contextmanager"], ["asynccontextmanager"]),
            is_property=any(name in ("property", "cached_property", "setter") for name in decorators_of(node)),
            fields_read=fields_of(node, ast.Load),
            fields_written=fields_of(node, ast.Store),
        ))
        self.exit()
        return Expr(site, Form.function)

    # Expressions

    def optional(self, node):
        return None if node is None else self.expr(node)

    def exprs(self, nodes):
        return [self.expr(node) for node in nodes]

    def expr(self, node):
        if isinstance(node, ast.Lambda):
            body = [ast.copy_location(ast.Return(node.body), node.body)]
            return self.function(node, "lambda", body)
        expr = self.made(node, self.form(node))
        match node:
            case ast.Subscript(ast.Name() | ast.Attribute() | ast.Subscript(), ast.Name(name), ast.Load()):
                self.subscripts.setdefault(self.variable(name), []).append(expr)
        return expr

    def form(self, node):
        match node:
            case ast.Name(name, ast.Load()):
                return Form.variable(self.variable(name))
            case ast.Name(name):
                return Form.variable(self.bind(name))
            case ast.Constant(value):
                return Form.constant(constant_of(value))
            case ast.UnaryOp(ast.USub(), ast.Constant(int(value) | float(value))):
                return Form.constant(constant_of(-value))
            case ast.Attribute(owner, field):
                return Form.attribute(self.expr(owner), field)
            case ast.Subscript(owner, ast.Slice(start, stop, step)):
                return Form.slice(self.expr(owner), Bounds(*map(self.optional, (start, stop, step))))
            case ast.Subscript(owner, position):
                return Form.index(self.expr(owner), self.expr(position))
            case ast.Call() if fields := record_fields(node):
                scope = Scope(self.number, next(self.ids))
                self.classes.append(Class(
                    scope, title="", has_bases=True, bases=[], is_dataclass=False, is_record=True, fields=fields,
                    compared=[], attributes=fields,
                ))
                return Form.class_(self.classes[-1])
            case ast.Call(callee, arguments, keywords):
                labeled = [Keyword(keyword.arg, self.expr(keyword.value)) for keyword in keywords]
                return Form.call(Call(self.expr(callee), self.exprs(arguments), labeled))
            case ast.List(items):
                return Form.list(self.exprs(items), run_of(items))
            case ast.Tuple(items):
                return Form.tuple(self.exprs(items), run_of(items))
            case ast.Starred(value):
                return Form.starred(self.expr(value))
            case ast.UnaryOp(ast.USub(), operand):
                return Form.negative(self.expr(operand))
            case ast.UnaryOp(ast.Not(), operand):
                return Form.negation(self.expr(operand))
            case ast.UnaryOp(op, operand):
                return Form.operation([SYMBOLS[type(op)]], [self.expr(operand)])
            case ast.BinOp(op=ast.Add()):
                return Form.sum(self.exprs(addends_of(node)))
            case ast.BinOp(left, op, right):
                return Form.operation(["", SYMBOLS[type(op)]], self.exprs([left, right]))
            case ast.Compare(left, [ast.Eq() | ast.NotEq() as op], [right]):
                return Form.comparison(self.expr(left), isinstance(op, ast.Eq), self.expr(right))
            case ast.Compare(left, ops, rest):
                symbols = ["", *(SYMBOLS[type(op)] for op in ops)]
                return Form.operation(symbols, self.exprs([left, *rest]))
            case ast.BoolOp(op, values):
                return Form.logical(isinstance(op, ast.And), self.exprs(values))
            case ast.IfExp(test, body, otherwise):
                return Form.conditional(*self.exprs([test, body, otherwise]))
            case ast.NamedExpr(ast.Name(name), value):
                return Form.named(self.bind(name), self.expr(value))
            case ast.JoinedStr():
                template, values = template_of(node)
                return Form.formatted([self.made(node, Form.constant(constant_of(template))), *self.exprs(values)])
            case ast.Dict(keys, values):
                return Form.dict([Entry(self.optional(k), self.expr(v)) for k, v in zip(keys, values)])
            case ast.Set():
                return Form.collection(self.parts(node))
            case ast.Slice(start, stop, step):  # one of several subscripts, as in `table[1:, 0]`
                bounds = [bound or ast.copy_location(ast.Constant(None), node) for bound in (start, stop, step)]
                return Form.operation(["", ":", ":"], self.exprs(bounds))
            case ast.Await(value):
                return Form.awaits(self.expr(value))
            case ast.Yield(value) | ast.YieldFrom(value):
                value = value or ast.copy_location(ast.Constant(None), node)
                return Form.yields(self.expr(value), isinstance(node, ast.YieldFrom))
            case ast.ListComp(item):
                return self.comprehension(node, ComprehensionKind.list, item)
            case ast.GeneratorExp(item):
                return self.comprehension(node, ComprehensionKind.generator, item)
            case ast.SetComp(item):
                return self.comprehension(node, ComprehensionKind.set, item)
            case ast.DictComp(key, value):
                pair = ast.copy_location(ast.Tuple([key, value]), node)
                return self.comprehension(node, ComprehensionKind.dict, pair)
        raise BadScript(node.lineno, f"{type(node).__name__} isn't supported")

    def comprehension(self, node, kind, item):
        first_source = self.expr(node.generators[0].iter)  # It belongs to the scope outside.
        self.enter(node, [clause.target for clause in node.generators])
        result = Variable(self.names.scope, "")
        value = self.expr(item)
        clauses = [
            (self.expr(each.target), None if each is node.generators[0] else self.expr(each.iter), self.exprs(each.ifs))
            for each in reversed(node.generators)
        ]
        subscripts = [self.take_subscripts(target) for target, _, _ in clauses]

        def loops(start, action):
            body = [self.statement(node, action)]
            for (target, source, tests), read, each in zip(clauses, subscripts, reversed(node.generators)):
                if tests:
                    test = self.made(node, Form.logical(True, tests))
                    body = [self.statement(node, Action.branch([Arm(test, body)], []))]
                iteration = Iteration(target, source or start, body, [], read, bool(each.is_async))
                body = [self.statement(node, Action.iterate(iteration))]
            return body

        if kind is ComprehensionKind.generator:
            given, step = self.hidden(), Action.evaluate(self.made(node, Form.yields(value, False)))
            kind = kind(self.generator(node, given, loops(self.made(node, Form.variable(given)), step)))
        self.exit()
        return Form.comprehension(Comprehension(kind, result, loops(first_source, Action.collect(result, value))))

    def generator(self, node, given, body):
        """Adds the function that Python makes of a generator expression, and returns its site."""
        site, outer_scopes = self.site(node), [names.scope for names in self.names.outer.chain()]
        self.functions.append(Function(
            site, "generator", self.names.scope, outer_scopes, [Parameter(given, True, False, None)], body,
            FunctionKind.expression, is_plain=False, is_method=False, role=Role.wrapped, is_decorated=False,
            is_manager=False, is_property=False, fields_read=[], fields_written=[],
        ))
        return site

    def parts(self, node):
        return self.exprs(ast.iter_child_nodes(node))


def imports_in(binding):
    """The imports that give a variable its value, if nothing else does."""
    match binding:
        case Binding.once(Expr(_, Form.imported()) as value):
            return [value]
        case Binding.imported(values):
            return list(values)
    return []
