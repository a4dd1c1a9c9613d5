"""Works out which scope each name in a script belongs to, by Python's own rules."""
import ast
import builtins
import collections

FUNCTIONS = (ast.FunctionDef, ast.AsyncFunctionDef, ast.Lambda)


def own_nodes(body):
    """Yields the nodes of a scope. A comprehension's are among them, apart from its targets."""
    waiting = list(body)
    while waiting:
        node = waiting.pop()
        yield node
        if isinstance(node, FUNCTIONS):
            waiting += [*defaults_of(node.args), *getattr(node, "decorator_list", [])]
        elif isinstance(node, ast.ClassDef):
            waiting += [*node.bases, *node.keywords, *node.decorator_list]
        elif isinstance(node, ast.comprehension):
            waiting += [node.iter, *node.ifs]
        else:
            waiting += ast.iter_child_nodes(node)


def defaults_of(arguments):
    return [value for value in arguments.defaults + arguments.kw_defaults if value is not None]


def name_bound_by(node):
    match node:
        case ast.Name(ctx=ast.Store() | ast.Del()):
            return node.id
        case ast.alias():
            return node.asname or node.name.partition(".")[0]
        case ast.FunctionDef() | ast.AsyncFunctionDef() | ast.ClassDef():
            return node.name
        case ast.ExceptHandler() | ast.MatchAs() | ast.MatchStar():
            return node.name
        case ast.MatchMapping():
            return node.rest
    return None


class PrivateNames:
    """Renames `__rows` in `class Desk` to `_Desk__rows`, all through a tree, as Python does."""

    def __init__(self, tree):
        self.written = {}  # for each new name
        self.spelled_out = set()  # the names that may be such, each with the line of a call that has it
        waiting = [(tree, "", ())]
        while waiting:
            node, owner, lines = waiting.pop()
            if isinstance(node, ast.Call):
                lines += (node.lineno,)
            elif isinstance(node, ast.Attribute) and node.attr[0] == "_" and "__" in node.attr[2:-2]:
                self.spelled_out.update((line, node.attr) for line in lines)
            body = set(node.body) if isinstance(node, ast.ClassDef) else ()
            for child in ast.iter_child_nodes(node):
                waiting.append((child, node.name.lstrip("_") if child in body else owner, lines))
            if owner:
                self.rename(node, owner)

    def rename(self, node, owner):
        match node:
            case ast.Global() | ast.Nonlocal():
                node.names = [self.full(name, owner) for name in node.names]
            case ast.Name():
                node.id = self.full(node.id, owner)
            case ast.Attribute():
                node.attr = self.full(node.attr, owner)
            case ast.arg():
                node.arg = self.full(node.arg, owner)
            case ast.MatchMapping():
                node.rest = self.full(node.rest, owner)
            case ast.alias():
                node.name, node.asname = self.full(node.name, owner), self.full(node.asname, owner)
            case _ if name_bound_by(node):
                node.name = self.full(node.name, owner)

    def full(self, name, owner):
        if not name or not name.startswith("__") or name.endswith("__") or "." in name:
            return name
        self.written[f"_{owner}{name}"] = name
        return f"_{owner}{name}"


class Namespace:
    """The names of one module, function, class or comprehension."""

    def __init__(self, scope, node, outer, body, parameters=()):
        self.scope, self.node, self.outer = scope, node, outer
        nodes = list(own_nodes(body))
        self.globals = {name for n in nodes if isinstance(n, ast.Global) for name in n.names}
        nonlocals = {name for n in nodes if isinstance(n, ast.Nonlocal) for name in n.names}
        self.counts = collections.Counter(map(name_bound_by, nodes))  # how many lines bind each name
        self.locals = {*parameters, *self.counts} - self.globals - nonlocals

    def chain(self):
        """This namespace and those around it, from the inside out."""
        return [self, *self.outer.chain()] if self.outer else [self]

    def may_fall_back(self, name, definition):
        """Whether the name has another value here if the definition hasn't run. A function's never has."""
        if isinstance(self.node, ast.ClassDef):
            return name in self.chain()[-1].locals or hasattr(builtins, name)
        return self.outer is None and hasattr(builtins, name) and definition not in self.node.body

    def hidden_after(self, star, names_bound_by):
        """The names that the top level binds again after this import, before it can have used them."""
        body = self.node.body
        used, hidden, has_run = set(), set(), False
        for statement in body[body.index(star) + 1:] if star in body else []:
            nodes = list(own_nodes([statement]))
            used.update(node.id for node in nodes if isinstance(node, ast.Name) and isinstance(node.ctx, ast.Load))
            if not (has_run and isinstance(statement, ast.Assign)):  # A function may have used a variable.
                hidden.update(set(names_bound_by(statement)) - used)
            has_run |= any(isinstance(node, ast.Call) for node in nodes)
        return hidden

    def owner_of(self, name):
        chain = self.chain()
        for each in chain:
            if each is not self and isinstance(each.node, ast.ClassDef):
                continue  # A class's names can't be seen from its methods.
            if name in each.globals:
                break
            if name in each.locals:
                return each
        return chain[-1]
