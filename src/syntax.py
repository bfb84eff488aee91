"""Reads Python source with ast and symtable, and reduces it to the types of syntax.stet.

The source is only parsed. Nothing in it is run or imported.
"""
import ast
import hashlib
import symtable
import warnings
from dataclasses import dataclass, field

from stet import (
    Argument, Code, CodeKind, Constant, Expression, Handler, Import, Invalid, Module, Operand,
    Operator, Parameter, ParameterKind, Scope, Shape, Spot, Statement, Takes, Target, Test, Variable,
)

NONE = Expression.constant(Constant.nothing)

# The special methods of Python's operators. A comparison has its left operand's, and then its right one's.
BINARY = {
    ast.Add: "add", ast.Sub: "sub", ast.Mult: "mul", ast.MatMult: "matmul", ast.Div: "truediv", ast.FloorDiv: "floordiv",
    ast.Mod: "mod", ast.Pow: "pow", ast.LShift: "lshift", ast.RShift: "rshift", ast.BitAnd: "and", ast.BitOr: "or", ast.BitXor: "xor",
}
UNARY = {ast.USub: "__neg__", ast.UAdd: "__pos__", ast.Invert: "__invert__"}
COMPARISONS = {
    ast.Lt: ("__lt__", "__gt__"), ast.LtE: ("__le__", "__ge__"), ast.Gt: ("__gt__", "__lt__"), ast.GtE: ("__ge__", "__le__"),
    ast.Eq: ("__eq__", "__eq__"), ast.NotEq: ("__ne__", "__ne__"), ast.Is: (None, None), ast.IsNot: (None, None),
    ast.In: ("<key>", "__contains__"), ast.NotIn: ("<key>", "__contains__"),
}
CONVERSIONS = {-1: "__format__", ord("s"): "__str__", ord("r"): "__repr__", ord("a"): "__repr__"}

# A script's doubtful escapes and comparisons are no business of this tool's.
warnings.simplefilter("ignore")


def parse(source):
    try:
        tree = ast.parse(source)

        # Only the compiler refuses a `break` outside a loop, and the like. What it makes is thrown away.
        compile(source, "script", "exec", ast.PyCF_ALLOW_TOP_LEVEL_AWAIT, dont_inherit=True)
        codes, imports = Reducer(symtable.symtable(source, "script", "exec")).module(tree)
        may_change_path = b"sys" in source or b"site" in source
        path_change = min(path_changes(tree, {}), default=None) if may_change_path else None
        return Module(codes, imports, path_change, exports(tree) if b"__all__" in source else [])
    except SyntaxError as error:
        raise Invalid(max(error.lineno or 1, 1), valid_text(error.msg)) from None
    except ValueError as error:
        raise Invalid(1, valid_text(str(error))) from None
    except (RecursionError, MemoryError):
        raise Invalid(1, "the code is nested too deeply") from None


def valid_text(text):
    """A Python string may hold half of a surrogate pair, and a Text may not."""
    return text.encode("utf-8", "backslashreplace").decode()


def constant(value):
    if value is None:
        return Constant.nothing
    if isinstance(value, bool):
        return Constant.truth(value)
    if isinstance(value, int):
        return Constant.integer(value) if abs(value) < 2**63 else Constant.other(hex(value))
    if isinstance(value, str) and len(value) <= 200:
        return Constant.text(valid_text(value))
    text = ascii(value)
    return Constant.other(text if len(text) <= 200 else hashlib.sha256(text.encode()).hexdigest())


def text_constant(text):
    return Expression.constant(Constant.text(text))


def keywords(node):
    """The code of each keyword argument, if this is a call."""
    return {ast.unparse(each) for each in node.keywords} if isinstance(node, ast.Call) else set()


def field_kind(default):
    return ParameterKind.keyword if keywords(default) & {"init=False", "kw_only=True"} else ParameterKind.positional


def makes_initializer(decorator):
    name = ast.unparse(decorator.func if isinstance(decorator, ast.Call) else decorator)
    return name.endswith("dataclass") and "init=False" not in keywords(decorator)


def hashes_fields(decorator):
    given = keywords(decorator)
    return makes_initializer(decorator) and ("unsafe_hash=True" in given or "frozen=True" in given and "eq=False" not in given)


def has(nodes, kind):
    return any(isinstance(part, kind) for node in nodes for part in ast.walk(node))


def may_make_set(node, operands):
    """Whether the report may have to quote an operation. A very long chain is too deep to unparse."""
    is_set_operator = isinstance(getattr(node, "op", None), ast.BitAnd | ast.BitOr | ast.BitXor | ast.Sub)
    return is_set_operator and len(operands) < 100 and not isinstance(operands[-1][0], ast.Constant)


def is_false(node):
    return isinstance(node, ast.Constant) and not node.value


def may_stop(error):
    """Whether what's raised may end a loop over an object, as StopIteration and IndexError do."""
    kind = error.func if isinstance(error, ast.Call) else error
    name = getattr(kind, "attr", getattr(kind, "id", ""))
    return name == "IndexError" or not name.endswith(("Error", "Exception", "Exit", "Interrupt"))


def may_swallow(function, kind):
    """Whether a `yield` has a handler that may not raise again, or else whether the result may be true."""
    if kind == CodeKind.generator:
        return any(
            not isinstance(handler.body[-1], ast.Raise) or has(handler.body, ast.Return)
            for node in ast.walk(function) if isinstance(node, ast.Try | ast.TryStar) and has(node.body, ast.Yield)
            for handler in node.handlers
        )
    return isinstance(function, ast.Lambda) or any(
        isinstance(node, ast.Return) and node.value and not is_false(node.value)
        for node in ast.walk(function)
    )


SCOPES = ast.FunctionDef | ast.AsyncFunctionDef | ast.Lambda | ast.ClassDef | ast.ListComp | ast.SetComp | ast.DictComp | ast.GeneratorExp
LIST_CHANGES = "append insert extend remove pop clear reverse sort __iadd__ __setitem__ __delitem__".split()

# What leads to a change of sys.path, by an owner and its member. A module's owner is "".
PATH_ROUTES = {
    ("", "sys"): "sys", ("", "os"): "os", ("", "site"): "site", ("os", "sys"): "sys", ("sys", "path"): "sys.path",
    ("site", "addsitedir"): "change", **{("sys.path", method): "change" for method in LIST_CHANGES},
}


def routes(owners, member):
    return {PATH_ROUTES[owner, member] for owner in owners if (owner, member) in PATH_ROUTES}


def meanings(node, names):
    """Which of the routes to sys.path an expression may be. `names` has those of the names that are bound."""
    match node:
        case ast.Name(name):
            return names.get(name, routes([""], name))
        case ast.Attribute(owner, name):
            return routes(meanings(owner, names), name)
        case ast.Call(ast.Name("__import__" | "import_module") | ast.Attribute(_, "import_module"), [ast.Constant(name), *_]):
            return routes([""], name)
    return set()


def own_nodes(scope):
    """A scope's nodes in order, with the scopes inside it but not their parts."""
    pending = [scope]
    while pending:
        node = pending.pop()
        if node is not scope:
            yield node
        is_annotation = isinstance(node, ast.AnnAssign) and not node.value
        if node is scope or not (isinstance(node, SCOPES) or is_annotation):
            pending.extend(reversed(list(ast.iter_child_nodes(node))))


def path_names(nodes, outer):
    """What each name may mean in a scope, wherever in it that's set."""
    declared = {name for node in nodes if isinstance(node, ast.Global | ast.Nonlocal) for name in node.names}
    stored = {node.id for node in nodes if isinstance(node, ast.Name) and isinstance(node.ctx, ast.Store)}
    parameters = {node.arg for node in nodes if isinstance(node, ast.arg)}
    names = outer | dict.fromkeys((stored | parameters) - declared, set())
    for node in nodes:
        match node:
            case ast.Import(aliases):
                tops = [(alias.asname, alias.name if alias.asname else alias.name.partition(".")[0]) for alias in aliases]
                bound = [(name or module, routes([""], module)) for name, module in tops]
            case ast.ImportFrom(module, [ast.alias("*")], 0):
                bound = [(member, {route}) for (owner, member), route in PATH_ROUTES.items() if owner == module]
            case ast.ImportFrom(module, aliases, 0):
                bound = [(alias.asname or alias.name, routes([module, ""], alias.name)) for alias in aliases]
            case ast.Assign([ast.Name(name), *_], value) | ast.AnnAssign(ast.Name(name), _, value) | ast.NamedExpr(ast.Name(name), value):
                bound = [(name, meanings(value, names))]
            case _:
                continue
        for name, found in bound:
            names[name] = names.get(name, set()) | found
    return names


def changes_path(node, names):
    match node:
        case ast.Attribute(_, _, ast.Store() | ast.Del()):
            return "sys.path" in meanings(node, names)
        case ast.Subscript(target, _, ast.Store() | ast.Del()) | ast.AugAssign(target):
            return "sys.path" in meanings(target, names)
        case ast.Call(ast.Name("setattr"), [owner, ast.Constant("path"), _]):
            return "sys" in meanings(owner, names)
    return "change" in meanings(node, names)


def path_changes(scope, outer):
    """The lines that change sys.path, whether or not they ever run."""
    nodes = list(own_nodes(scope))
    names = path_names(nodes, outer)
    for node in nodes:
        if isinstance(node, SCOPES):
            yield from path_changes(node, outer if isinstance(scope, ast.ClassDef) else names)
        elif changes_path(node, names):
            yield node.lineno


def written_names(node):
    """Yields the names in a part of `__all__`, and None for those that aren't written out."""
    pending = [node]
    while pending:
        match pending.pop():
            case ast.Constant(str(name)):
                yield valid_text(name)
            case ast.Call(ast.Attribute(ast.Constant(str(names)), "split"), []):
                yield from valid_text(names).split()
            case ast.List(parts) | ast.Tuple(parts) | ast.Call(ast.Name("list" | "tuple" | "sorted"), parts):
                pending.extend(reversed(parts))
            case ast.BinOp(left, ast.Add(), right) if not isinstance(right, ast.Constant):
                pending.extend([right, left])
            case ast.Starred(inner):
                pending.append(inner)

            # These are names that the module has already.
            case ast.Name("__all__") | ast.Attribute(_, "__all__" | "__name__"):
                pass
            case ast.ListComp(_, [clause]) if ast.unparse(clause.iter).startswith(("dir(", "globals(", "locals(")):
                pass
            case _:
                yield None


def exports(tree):
    """The tracer keeps only a few constants of a list, and `__all__` is often long."""
    names = []
    for node in own_nodes(tree):
        match node:
            case (
                ast.Assign([ast.Name("__all__"), *_], value) | ast.AnnAssign(ast.Name("__all__"), _, ast.expr() as value)
                | ast.AugAssign(ast.Name("__all__"), _, value)
                | ast.Call(ast.Attribute(ast.Name("__all__"), "append" | "extend" | "insert"), [*_, value])
            ):
                names.extend(written_names(value))
    return None if None in names else names


@dataclass
class Block:
    """A scope that's being reduced. A comprehension that runs at once has no frame of its own."""

    kind: CodeKind | None
    table: symtable.SymbolTable | None = None
    names: dict = field(default_factory=dict)  # the names that it binds, if it has no table
    first_parameter: str | None = None
    class_name: str = ""


def tables_below(table):
    """Finds each def's and class's table by name and line, since two can't start on one line."""
    for child in table.get_children():
        yield (child.get_name(), child.get_lineno()), child
        yield from tables_below(child)


class Reducer:
    def __init__(self, table):
        self.tables = dict(tables_below(table))
        self.blocks = [Block(CodeKind.module)]
        self.codes = []
        self.imports = []
        self.nodes = 0

    def module(self, tree):
        self.add_code("<module>", 1, [], self.block(tree.body), CodeKind.module)
        return self.codes, self.imports

    def add_code(self, *fields, may_swallow=False, hashes_fields=False):
        self.codes.append(Code(*fields, may_swallow, hashes_fields))
        return len(self.codes) - 1

    def spot(self, node, text=""):
        self.nodes += 1
        return Spot(self.nodes, node.lineno, valid_text(text))

    def quoted(self, node):
        return self.spot(node, ast.unparse(node))

    def temporary(self):
        self.nodes += 1
        return Variable(f"<{self.nodes}>", Scope.enclosing(0))

    def variable(self, name):
        owner = next((block.class_name for block in reversed(self.blocks) if block.class_name), "")
        is_private = owner and name.startswith("__") and not name.endswith("__")
        listed = f"_{owner.lstrip('_')}{name}" if is_private else name
        depth = 0
        for block in reversed(self.blocks[1:]):
            if name in block.names:
                return Variable(block.names[name], Scope.enclosing(depth))
            is_visible = block.table and (depth == 0 or block.kind != CodeKind.class_)
            if is_visible and listed in block.table.get_identifiers():
                symbol = block.table.lookup(listed)
                if symbol.is_declared_global():
                    break
                is_bound = symbol.is_assigned() or symbol.is_parameter() or symbol.is_imported()
                if is_bound and not symbol.is_nonlocal():
                    return Variable(name, Scope.enclosing(depth))
            depth += block.kind is not None
        return Variable(name, Scope.global_)

    # Statements

    def block(self, nodes):
        return [statement for node in nodes for statement in self.statement(node)]

    def statement(self, node):
        match node:
            case ast.Expr(ast.Constant()):
                return []
            case ast.Expr(value):
                return [Statement.evaluate(self.expression(value))]
            case ast.Assign([target], value) | ast.AnnAssign(target, _, value) if self.is_switch(target, value):
                return [Statement.switch(self.variable(target.id))]
            case ast.Assign(targets, value):
                return [Statement.assign([self.target(each) for each in targets], self.expression(value))]
            case ast.AnnAssign(target, _, value) if value:
                return [Statement.assign([self.target(target)], self.expression(value))]
            case ast.AugAssign(target, operator, value):
                kind = Operator.merging if isinstance(operator, ast.BitOr) else Operator.in_place
                name = BINARY[type(operator)]
                result = self.operation(node, kind, [(target,), (value, f"__i{name}__", f"__r{name}__")])
                return [Statement.assign([self.target(target)], result)]
            case ast.Delete(targets):
                return [self.removal(each) for each in targets if isinstance(each, ast.Subscript | ast.Attribute)]
            case ast.Import() | ast.ImportFrom():
                return [self.load(node, alias) for alias in node.names]
            case ast.If(test, body, otherwise):
                return [Statement.branch(self.test(test), self.block(body), self.block(otherwise))]
            case ast.Assert(test):
                return [Statement.branch(self.test(test), [], [Statement.throw(False)])]
            case ast.Match(subject, cases):
                held = self.temporary()
                return [self.assign(held, self.expression(subject)), *self.cases(subject, held, cases)]
            case ast.For() | ast.AsyncFor():
                items = self.expression(node.iter)
                return [self.for_each(node, items, self.block(node.body), self.block(node.orelse))]
            case ast.While(test, body, otherwise):
                spot = self.spot(node, f"while {ast.unparse(test)}")
                return [Statement.repeat_while(spot, self.test(test), self.block(body), self.block(otherwise))]
            case ast.Try() | ast.TryStar():
                handlers = [self.handler(each) for each in node.handlers]
                body, otherwise, last = map(self.block, (node.body, node.orelse, node.finalbody))
                return [Statement.attempt(self.spot(node, "try"), body, handlers, otherwise, last)]
            case ast.With(items, body) | ast.AsyncWith(items, body):
                inner = self.block(body)
                for item in reversed(items):
                    target = item.optional_vars and self.target(item.optional_vars)
                    manager = item.context_expr
                    inner = [Statement.manage(self.quoted(manager), self.expression(manager), target, inner)]
                return inner
            case ast.FunctionDef() | ast.AsyncFunctionDef():
                kind = CodeKind.coroutine if isinstance(node, ast.AsyncFunctionDef) else CodeKind.function
                block = Block(kind, self.tables[node.name, node.lineno])
                return [self.define(node, self.function(node, node.name, block, lambda: self.block(node.body)))]
            case ast.ClassDef():
                return [self.define(node, self.class_(node))]
            case ast.Return(value):
                return [Statement.give_back(self.expression(value) if value else NONE)]
            case ast.Raise(error):
                return [Statement.evaluate(self.expression(error) if error else NONE), Statement.throw(may_stop(error))]
            case ast.Break():
                return [Statement.leave_loop]
            case ast.Continue():
                return [Statement.next_turn]
            case ast.Pass() | ast.Global() | ast.Nonlocal() | ast.AnnAssign():
                return []
        raise Invalid(node.lineno, f"a {type(node).__name__} statement isn't supported")

    def assign(self, variable, value):
        return Statement.assign([Target.variable(variable)], value)

    def is_switch(self, target, value):
        is_truth = isinstance(value, ast.Constant) and isinstance(value.value, bool)
        is_setting = isinstance(target, ast.Name) and target.id.isupper() and target.id[0] != "_"
        return len(self.blocks) == 1 and is_truth and is_setting

    def removal(self, node):
        if isinstance(node, ast.Attribute):
            arguments = [Argument.plain(self.expression(node.value)), Argument.plain(text_constant(node.attr))]
            return Statement.evaluate(Expression.call(self.quoted(node), self.builtin("delattr"), arguments))
        arguments = [self.item(node.value), self.item(node.slice)]
        return Statement.evaluate(Expression.call(self.quoted(node), self.builtin("<del>"), arguments))

    def load(self, node, alias):
        if isinstance(node, ast.Import):
            wanted = Import(alias.name, 0, Takes.whole if alias.asname else Takes.top)
        else:
            takes = Takes.everything if alias.name == "*" else Takes.member(alias.name)
            wanted = Import(node.module or "", node.level, takes)
        self.imports.append(wanted)
        name = alias.asname or alias.name.partition(".")[0]
        if name == "*":
            return Statement.load(self.quoted(node), wanted, None)
        return Statement.load(self.spot(node), wanted, self.variable(name))

    def for_each(self, node, items, body, otherwise):
        spot = self.spot(node.target, f"for {ast.unparse(node.target)} in {ast.unparse(node.iter)}")
        return Statement.for_each(spot, self.target(node.target), items, body, otherwise)

    def handler(self, node):
        kinds = node.type.elts if isinstance(node.type, ast.Tuple) else [node.type] if node.type else []
        error = Expression.call(self.spot(node, "an exception"), self.builtin("Exception"), [])
        naming = [self.assign(self.variable(node.name), error)] if node.name else []
        return Handler([valid_text(ast.unparse(kind)) for kind in kinds], naming + self.block(node.body))

    def builtin(self, name):
        return Expression.variable(Variable(name, Scope.global_))

    def cases(self, subject, held, cases):
        """Turns a match into a chain of ifs. A name in a pattern may be any part of the subject."""
        if not cases:
            return []
        pattern, value = cases[0].pattern, Expression.variable(held)
        spot = self.spot(pattern, f"{ast.unparse(subject)} matches {ast.unparse(pattern)}")
        method = "__eq__" if has([pattern], ast.MatchValue) else None
        unsure = Expression.operation(self.spot(pattern), Operator.scalar, [Operand(value, None, method)])
        match pattern:
            case ast.MatchAs(None):
                test = Test.holds(spot, Expression.constant(Constant.truth(True)))
            case ast.MatchSingleton(wanted) | ast.MatchValue(ast.Constant(wanted)):
                test = Test.equals(spot, value, constant(wanted), method)
            case _:
                test = Test.holds(spot, unsure)
        captures = []
        for part in ast.walk(pattern):
            if name := getattr(part, "name", None) or getattr(part, "rest", None):
                inner = Expression.call(self.spot(part, spot.text), self.builtin("<pattern>"), [Argument.plain(value)])
                is_whole = part is pattern and isinstance(part, ast.MatchAs)
                captures.append(self.assign(self.variable(name), value if is_whole else inner))
        if cases[0].guard:
            test = Test.both(self.quoted(cases[0].guard), test, self.test(cases[0].guard))
        return [*captures, Statement.branch(test, self.block(cases[0].body), self.cases(subject, held, cases[1:]))]

    # Functions and classes

    def define(self, node, value):
        for decorator in reversed(node.decorator_list):
            value = Expression.decorate(self.quoted(decorator), self.expression(decorator), value)
        return self.assign(self.variable(node.name), value)

    def function(self, node, name, block, reduce_body):
        given = node.args
        positional = [each.arg for each in given.posonlyargs + given.args]
        keywords = [each.arg for each in given.kwonlyargs]
        parameters = [Parameter(each, ParameterKind.positional) for each in positional]
        parameters += [Parameter(given.vararg.arg, ParameterKind.rest)] if given.vararg else []
        parameters += [Parameter(each, ParameterKind.keyword) for each in keywords]
        parameters += [Parameter(given.kwarg.arg, ParameterKind.rest_keyed)] if given.kwarg else []
        with_defaults = positional[len(positional) - len(given.defaults):] + keywords
        defaults = zip(with_defaults, given.defaults + given.kw_defaults)
        defaults = [(each, self.expression(value)) for each, value in defaults if value]

        block.names = {each.name: each.name for each in parameters} | block.names
        block.first_parameter = positional[0] if positional else None
        self.blocks.append(block)
        body = reduce_body()
        self.blocks.pop()
        code = self.add_code(name, node.lineno, parameters, body, block.kind, may_swallow=may_swallow(node, block.kind))
        return Expression.function(self.spot(node), code, defaults)

    def class_(self, node):
        bases = [self.expression(each) for each in node.bases]
        fields = [
            Parameter(each.target.id, field_kind(each.value))
            for each in node.body
            if isinstance(each, ast.AnnAssign) and isinstance(each.target, ast.Name)
            and "ClassVar" not in ast.unparse(each.annotation)
        ]
        table = self.tables[node.name, node.lineno]
        self.blocks.append(Block(CodeKind.class_, table, {"__class__": "__class__"}, class_name=node.name))
        body = self.block(node.body)
        if any(makes_initializer(each) for each in node.decorator_list):
            body.insert(0, self.assign(Variable("__init__", Scope.enclosing(0)), NONE))  # It hides the bases'.
        self.blocks.pop()
        is_record = any(hashes_fields(each) for each in node.decorator_list)
        code = self.add_code(node.name, node.lineno, fields, body, CodeKind.class_, hashes_fields=is_record)
        return Expression.class_(self.spot(node), code, bases)

    # Expressions

    def target(self, node):
        match node:
            case ast.Name(name):
                return Target.variable(self.variable(name))
            case ast.Attribute(owner, name):
                return Target.attribute(self.quoted(node), self.expression(owner), name)
            case ast.Subscript(owner, key):
                return Target.index(self.spot(node), self.expression(owner), self.expression(key))
            case ast.Starred(inner):
                return self.target(inner)
        starred = next((at for at, each in enumerate(node.elts) if isinstance(each, ast.Starred)), None)
        return Target.unpack(self.spot(node), [self.target(each) for each in node.elts], starred)

    def test(self, node):
        match node:
            case ast.UnaryOp(ast.Not(), inner):
                return Test.negated(self.test(inner))
            case ast.BoolOp(operator, values):
                flip = Test.negated if isinstance(operator, ast.Or) else lambda test: test
                whole, *others = [flip(self.test(each)) for each in values]
                for other in others:
                    whole = Test.both(self.quoted(node), whole, other)
                return flip(whole)
            case ast.Compare(subject, [ast.Is() | ast.Eq() | ast.IsNot() | ast.NotEq() as sign], [ast.Constant(value)]):
                method, _ = COMPARISONS[type(sign)]
                equals = Test.equals(self.quoted(node), self.expression(subject), constant(value), method)
                return equals if isinstance(sign, ast.Is | ast.Eq) else Test.negated(equals)
            case ast.Call(ast.Name("isinstance"), [subject, classes], []):
                return Test.is_instance(self.quoted(node), self.expression(subject), self.expression(classes))
        return Test.holds(self.quoted(node), self.expression(node))

    def operation(self, node, operator, operands):
        """Each operand is a tuple of its node, if there is one, and any methods."""
        spot = self.quoted(node) if may_make_set(node, operands) else self.spot(node)
        return Expression.operation(spot, operator, [self.operand(*each) for each in operands if each[0]])

    def operand(self, node, left_method=None, own_method=None):
        return Operand(self.expression(node), left_method, own_method)

    def expression(self, node):
        match node:
            case ast.Constant(value):
                return Expression.constant(constant(value))
            case ast.UnaryOp(ast.USub(), ast.Constant(int(value))):
                return Expression.constant(constant(-value))
            case ast.Name(name):
                return Expression.variable(self.variable(name))
            case ast.Attribute(owner, name):
                return Expression.attribute(self.spot(node, f".{name}"), self.expression(owner), name)
            case ast.Subscript(owner, ast.Slice(lower, upper, step)):
                bounds = [self.expression(each) for each in (lower, upper, step) if each]
                is_whole = not upper and (is_false(lower) and not step or not lower and (not step or ast.unparse(step) == "-1"))
                return Expression.slice(self.spot(node), self.expression(owner), bounds, is_whole)
            case ast.Subscript(owner, key):
                return Expression.index(self.spot(node), self.expression(owner), self.expression(key))
            case ast.Call():
                return Expression.call(self.quoted(node), self.expression(node.func), self.arguments(node))
            case ast.BinOp():
                operands, left, is_product = [], node, isinstance(node.op, ast.Mult)
                while isinstance(left, ast.BinOp) and isinstance(left.op, ast.Mult) == is_product:
                    name = BINARY[type(left.op)]
                    operands.append((left.right, f"__{name}__", f"__r{name}__"))
                    left = left.left
                operator = Operator.repetition if is_product else Operator.arithmetic
                return self.operation(node, operator, [(left,), *reversed(operands)])
            case ast.Compare(_, [ast.Is() | ast.IsNot()], [ast.Constant()]) | ast.UnaryOp(ast.Not()):
                yes, no = (Expression.constant(Constant.truth(each)) for each in (True, False))
                return Expression.choice(self.test(node), yes, no)
            case ast.UnaryOp(sign, operand):
                return self.operation(node, Operator.arithmetic, [(operand, None, UNARY[type(sign)])])
            case ast.Compare(left, signs, others):
                operands = [(other, *COMPARISONS[type(sign)]) for sign, other in zip(signs, others)]
                return self.operation(node, Operator.scalar, [(left,), *operands])
            case ast.JoinedStr(parts):
                return self.operation(node, Operator.scalar, [(part,) for part in parts])
            case ast.FormattedValue(value, conversion, layout):
                return self.operation(node, Operator.scalar, [(value, None, CONVERSIONS[conversion]), (layout,)])
            case ast.Slice(lower, upper, step):
                return self.operation(node, Operator.scalar, [(lower,), (upper,), (step,)])
            case ast.BoolOp(operator, values):
                return self.first_that_decides(operator, values)
            case ast.IfExp(test, yes, no):
                return Expression.choice(self.test(test), self.expression(yes), self.expression(no))
            case ast.List(items) | ast.Tuple(items) | ast.Set(items):
                shape, spot = (Shape.set, self.quoted(node)) if isinstance(node, ast.Set) else (Shape.sequence, self.spot(node))
                return Expression.collection(spot, shape, [self.item(each) for each in items])
            case ast.Dict(keys, values):
                entries = [self.entry(key and self.expression(key), value) for key, value in zip(keys, values)]
                return Expression.collection(self.spot(node), Shape.mapping, entries)
            case ast.ListComp() | ast.SetComp() | ast.DictComp():
                return self.comprehension(node)
            case ast.GeneratorExp():
                return self.lazy_comprehension(node)
            case ast.Lambda(_, body):
                walrus = [each.target.id for each in ast.walk(body) if isinstance(each, ast.NamedExpr)]
                block = Block(CodeKind.function, names={name: name for name in walrus})
                return self.function(node, "<lambda>", block, lambda: [Statement.give_back(self.expression(body))])
            case ast.NamedExpr(target, value):
                return Expression.bind(self.variable(target.id), self.expression(value))
            case ast.Yield(value):
                self.blocks[-1].kind = CodeKind.generator
                return Expression.yield_(self.spot(node), self.expression(value) if value else NONE)
            case ast.YieldFrom(items):
                self.blocks[-1].kind = CodeKind.generator
                item = self.temporary()
                body = [Statement.evaluate(Expression.yield_(self.spot(node), Expression.variable(item)))]
                loop = Statement.for_each(self.quoted(node), Target.variable(item), self.expression(items), body, [])
                return Expression.comprehension(self.spot(node), Shape.sequence, [loop])
            case ast.Await(value):
                return Expression.await_(self.quoted(node), self.expression(value))
            case ast.Starred(value):
                return self.expression(value)
        raise Invalid(node.lineno, f"a {type(node).__name__} expression isn't supported")

    def first_that_decides(self, operator, values):
        """Turns `a or b` into `held if (held := a) else b`, and `a and b` likewise."""
        if len(values) == 1:
            return self.expression(values[0])
        held = self.temporary()
        test = Test.holds(self.quoted(values[0]), Expression.bind(held, self.expression(values[0])))
        if isinstance(operator, ast.And):
            test = Test.negated(test)
        return Expression.choice(test, Expression.variable(held), self.first_that_decides(operator, values[1:]))

    def item(self, node):
        return (Argument.spread if isinstance(node, ast.Starred) else Argument.plain)(self.expression(node))

    def entry(self, key, value):
        return Argument.keyed(key, self.expression(value)) if key else Argument.spread_keyed(self.expression(value))

    def arguments(self, call):
        first = self.blocks[-1].first_parameter
        if isinstance(call.func, ast.Name) and call.func.id == "super" and not call.args and first:
            return [Argument.plain(Expression.variable(self.variable(name))) for name in ("__class__", first)]

        # A generator expression that's passed straight to a call is taken to be used up by it, unless that's takewhile.
        # One that's spread over a call which takes tasks is a list, so that its items can be told apart.
        name = getattr(call.func, "attr", getattr(call.func, "id", ""))
        takes_tasks = name in ("gather", "compute")
        plain = []
        for each in call.args:
            match each:
                case ast.GeneratorExp() if name != "takewhile":
                    plain.append(Argument.plain(self.comprehension(each)))
                case ast.Starred(ast.GeneratorExp() as items) if takes_tasks:
                    plain.append(Argument.spread(self.comprehension(items)))
                case _:
                    plain.append(self.item(each))
        return plain + [self.entry(each.arg and text_constant(each.arg), each.value) for each in call.keywords]

    def loops(self, node, kind, first_items, innermost):
        """Nests a comprehension's clauses. Its variables get names that nothing else has."""
        targets = [part for clause in node.generators for part in ast.walk(clause.target)]
        names = {
            part.id: f"{part.id}@{self.nodes}"
            for part in targets if isinstance(part, ast.Name) and isinstance(part.ctx, ast.Store)
        }
        self.blocks.append(Block(kind, names=names, first_parameter=self.blocks[-1].first_parameter))
        body = [innermost()]
        for clause in reversed(node.generators):
            for condition in reversed(clause.ifs):
                body = [Statement.branch(self.test(condition), body, [])]
            items = first_items if clause is node.generators[0] else self.expression(clause.iter)
            body = [self.for_each(clause, items, body, [])]
        self.blocks.pop()
        return body

    def comprehension(self, node):
        def collect():
            is_dict = isinstance(node, ast.DictComp)
            return Statement.collect(self.entry(self.expression(node.key), node.value) if is_dict else self.item(node.elt))

        shape = {ast.DictComp: Shape.mapping, ast.SetComp: Shape.set}.get(type(node), Shape.sequence)
        spot = self.quoted(node) if isinstance(node, ast.SetComp) else self.spot(node)
        return Expression.comprehension(spot, shape, self.loops(node, None, self.expression(node.generators[0].iter), collect))

    def lazy_comprehension(self, node):
        """Turns a generator expression into a call of a generator function, as Python does."""
        source = self.temporary()
        body = self.loops(
            node, CodeKind.generator, Expression.variable(source),
            lambda: Statement.evaluate(Expression.yield_(self.spot(node), self.expression(node.elt))),
        )
        parameters = [Parameter(source.name, ParameterKind.positional)]
        code = self.add_code("<generator>", node.lineno, parameters, body, CodeKind.generator)
        items = Argument.plain(self.expression(node.generators[0].iter))
        return Expression.call(self.quoted(node), Expression.function(self.spot(node), code, []), [items])
