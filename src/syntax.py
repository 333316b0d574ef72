"""The Python side of syntax.stet. It rewrites Python's many constructs as a few, and runs none of them."""
import ast
import builtins
import warnings
from collections import Counter, defaultdict, deque
from copy import copy
from functools import reduce
from itertools import groupby, product
from typing import NamedTuple

from stet import (
    Action, Argument, Arm, Binding, Catch, Class, Expression, ForLoop, Form, Function, Literal, Lookup, Managed,
    Module, NotPython, Parameter, Statement,
)

FUNCTIONS = (ast.FunctionDef, ast.AsyncFunctionDef, ast.Lambda)
SCOPES = (ast.Module, ast.ClassDef, *FUNCTIONS)
COMPREHENSIONS = (ast.ListComp, ast.SetComp, ast.DictComp, ast.GeneratorExp)
PLAIN_DECORATORS = {
    "abstractmethod", "classmethod", "contextmanager", "final", "override", "property", "setter", "staticmethod", "wraps",
}
CONTAINERS = {"deque", "dict", "frozenset", "int", "list", "set", "str", "tuple", "UserList"}
MUTATORS = {
    "add", "append", "clear", "difference_update", "discard", "extend", "insert", "intersection_update", "pop",
    "popitem", "remove", "setdefault", "symmetric_difference_update", "update",
}
BUILT_INS = dir(builtins) + [f".{name}" for kind in (deque, dict, list, set, str) for name in dir(kind)]
DEFAULTING = {"Counter", "defaultdict"}
LOOKUP_ERRORS = {"KeyError": {"KeyError", "LookupError"}, "ValueError": {"ValueError"}}
STOPS = {"quit", "exit", "sys.exit", "os._exit", "os.abort"}

# A result can only be handed to Stet if its records, cases and lists nest a little less than 256 deep.
DEEPEST = 240


def parse(source):
    try:
        with warnings.catch_warnings(action="ignore"):
            tree = ast.parse(source)
        move_decorators(tree)
        facts = find_facts(tree)
        constants = {key: Translator(value, facts).expression(value) for key, value in facts.constants.values.items()}
        functions = list(find_functions(tree, facts, owner="", in_class=None, ancestors={}))
        top_level = find_top_level(tree, facts)
        for part in [*functions, *constants.values(), *top_level.body]:
            if depth(part) > DEEPEST:
                raise NotPython(part.line, "this definition is nested too deeply")
        return Module(
            functions=functions, top_level=top_level, constants=constants, variables=sorted(facts.constants.variables),
            enum_members=facts.classes.enum_members(), imports=facts.imports, built_ins=BUILT_INS,
            classes=list(facts.classes.records.values()),
        )
    except SyntaxError as error:
        raise NotPython(error.lineno or None, as_utf8(error.msg)) from None
    except ValueError as error:
        raise NotPython(None, as_utf8(str(error))) from None
    except (RecursionError, MemoryError):
        raise NotPython(None, "it's nested too deeply for Python to read") from None


class Facts(NamedTuple):
    """What's found out about a file before it's translated. The sets and the dictionaries go by Python's nodes."""
    imports: list
    lent_lists: set  # The places where a list is given a name under which it's changed.
    stops: set  # The calls that stop the program.
    setters: "Setters"
    renamed: dict  # A new name for each comprehension's variable that needs one.
    classes: "Classes"
    constants: "Constants"
    bindings: dict  # What each variable and attribute stands for, unless that's `Binding.unwritten`.
    searches: dict  # The Search for each lookup.
    decorators: set  # All that's in a decorator.


def find_facts(tree):
    """Each pass is handed the results that it needs, and none of them changes the tree."""
    nodes = list(ast.walk(tree))
    lent_lists = find_lent_lists(nodes)
    scopes = Scopes(tree)
    classes = Classes(nodes, scopes)
    constants = Constants(tree, nodes, classes, lent_lists)
    return Facts(
        imports=[(node.asname or node.name).split(".")[0] for node in nodes if isinstance(node, ast.alias)],
        lent_lists=lent_lists,
        stops=find_stops(tree, {}),
        setters=Setters(nodes),
        renamed=find_renamed(nodes, scopes),
        classes=classes,
        constants=constants,
        bindings=find_bindings(tree, nodes, scopes, classes, constants),
        searches=find_searches(nodes, scopes, classes),
        decorators=find_decorators(nodes, scopes, classes),
    )


def depth(value):
    if isinstance(value, (tuple, list)):
        return 1 + max(map(depth, value), default=0)
    if isinstance(value, (Action, Form)):
        return 1 + max((depth(getattr(value, field)) for field in getattr(value, "__match_args__", ())), default=0)
    return 0


def as_utf8(text):
    return text.encode(errors="backslashreplace").decode()


def function_name(node):
    return f"lambda_{node.lineno}_{node.col_offset}" if isinstance(node, ast.Lambda) else node.name


def find_functions(parent, facts, owner, in_class, ancestors):
    for node in ast.iter_child_nodes(parent):
        if isinstance(node, ast.ClassDef):
            bases = [ancestors[name] for name in map(ast.unparse, node.bases) if name in ancestors]
            ancestors[node.name] = bases[0] if bases else node.name
            yield from find_functions(node, facts, ancestors[node.name], facts.classes.position(node), ancestors)
        elif isinstance(node, ast.Lambda):
            yield translate_function(node, facts, owner, in_class=None, is_conditional=False)
            yield from find_functions(node, facts, owner, None, ancestors)
        elif isinstance(node, FUNCTIONS):
            yield translate_function(node, facts, owner, in_class, is_conditional=not isinstance(parent, SCOPES))
            yield from find_functions(node, facts, node.name if in_class is None else owner, None, ancestors)
        else:
            yield from find_functions(node, facts, owner, in_class, ancestors)


def translate_function(node, facts, owner, in_class, is_conditional):
    translator, is_method = Translator(node, facts), in_class is not None
    signature = node.args
    positional = signature.posonlyargs + signature.args
    fallbacks = [None] * (len(positional) - len(signature.defaults)) + signature.defaults
    lowered = lowered_by_one(node)
    parameters = [translator.parameter(*pair, lowered) for pair in zip(positional, fallbacks)]
    decorators = [ast.unparse(each) for each in node.decorator_list] if is_method else []
    if is_method and "staticmethod" not in decorators:
        del parameters[:1]
    if signature.vararg:
        parameters.append(Parameter(signature.vararg.arg, fallback=None, is_variadic=True, is_lowered_by_one=False))
    parameters += [translator.parameter(*pair, lowered) for pair in zip(signature.kwonlyargs, signature.kw_defaults)]

    line, own_nodes = node.lineno, nodes_in(split_by_scope(node)[1])
    changed = [each.name for each in parameters if each.name in translator.shared]
    body = [Statement(line, Action.set_local(name, unknown(line, name))) for name in changed]
    body_if_outermost = None
    if isinstance(node, ast.Lambda):
        body.append(Statement(line, Action.give(translator.expression(node.body))))
    else:
        if any(stops_with_zero(each, facts.stops) for each in own_nodes):
            body_if_outermost = body + Translator(node, facts, is_outermost=True).block(node.body)
        body += translator.block(node.body)
    return Function(
        name=function_name(node),
        line=line,
        owner=owner,
        in_class=in_class,
        is_property="property" in decorators,
        sets=facts.setters.properties.get(node),
        takes_self=is_method and not {"staticmethod", "classmethod"} & set(decorators),
        is_conditional=is_conditional,
        is_generator=yields(node),
        is_decorator=node in facts.decorators,
        decorators=[unknown(each.lineno, f"@{ast.unparse(each)}") for each in getattr(node, "decorator_list", []) if may_wrap(each)],
        parameters=parameters,
        body=body,
        body_if_outermost=body_if_outermost,
        lookups=translator.lookups(own_nodes),
        catches=catches_in(own_nodes),
    )


def find_top_level(tree, facts):
    """Returns the code outside any function, as one. Its variables are local, but for those that are shared or are settings."""
    translator = Translator(tree, facts, is_outermost=True)
    for node in nodes_in(tree.body, FUNCTIONS):
        if isinstance(node, FUNCTIONS):
            translator.shared |= free_names(node)
        match node:
            case ast.Name(id=name) if name.isupper():
                translator.shared.add(name)
            case ast.Assign([ast.Name(id=name)], ast.Constant()) | ast.AnnAssign(ast.Name(id=name), _, ast.Constant()) if name in facts.constants.values:
                translator.shared.add(name)
            case ast.FunctionDef(name=name) | ast.ClassDef(name=name):
                translator.shared.add(name)
    own_nodes = nodes_in(tree.body)
    return Function(
        name="top_level", line=0, owner="", in_class=None, is_property=False, sets=None, takes_self=False,
        is_conditional=False, is_generator=False, is_decorator=False, decorators=[], parameters=[],
        body=translator.block(tree.body), body_if_outermost=None, lookups=translator.lookups(own_nodes), catches=catches_in(own_nodes),
    )


def free_names(function):
    nodes = list(ast.walk(function))
    bound = {node.id for node in nodes if isinstance(node, ast.Name) and isinstance(node.ctx, ast.Store)}
    bound |= {node.arg for node in nodes if isinstance(node, ast.arg)}
    return {node.id for node in nodes if isinstance(node, ast.Name)} - bound


def find_classes(nodes):
    """Returns the Class for each definition, in the order in which they're written."""
    definitions = sorted((node for node in nodes if isinstance(node, ast.ClassDef)), key=lambda node: node.lineno)
    nested = {inner for node in definitions for inner in node.body}
    aliases = {node.asname: node.name for node in nodes if isinstance(node, ast.alias)}
    classes, stand_ins = {}, {}
    for position, node in enumerate(definitions):
        # Python puts the bases in order, given an empty class to stand in for each.
        names = [ast.unparse(base).split("[")[0] for base in node.bases]
        bases = tuple(stand_ins[name] for name in names if name in stand_ins)
        try:
            stand_in = type(node.name, bases, {"position": position})
        except TypeError:
            stand_in = type(node.name, bases[:1], {"position": position})
        if any(name.endswith(("Error", "Exception", "Warning")) for name in names if name not in stand_ins):
            stand_in.is_error = True
        methods = {inner.name for inner in node.body if isinstance(inner, ast.FunctionDef)}
        if methods & {"__bool__", "__len__"} or CONTAINERS & {name.split(".")[-1] for name in names}:
            stand_in.may_be_false = True
        stand_ins[node.name] = stand_in
        lineage = [each.position for each in stand_in.__mro__[:-1]]
        is_data = any(writes_init(decorator, aliases) for decorator in node.decorator_list)
        is_error, may_be_false = hasattr(stand_in, "is_error"), hasattr(stand_in, "may_be_false")
        classes[node] = Class(node.name, lineage, node in nested, is_data, is_error, may_be_false)
    return classes


def writes_init(decorator, aliases):
    if isinstance(decorator, ast.Call):
        return writes_init(decorator.func, aliases) and "init=False" not in map(ast.unparse, decorator.keywords)
    name = ast.unparse(decorator).split(".")[-1]
    return aliases.get(name, name) == "dataclass"


def spelling(node):
    """Returns a name as it is, and an attribute with its dot but not its object."""
    return node.id if isinstance(node, ast.Name) else "." + node.attr if isinstance(node, ast.Attribute) else None


def object_changed_by(node):
    match node:
        case ast.Subscript(ctx=ast.Store() | ast.Del()):
            return node.value
        case ast.Call(func=ast.Attribute(value=receiver, attr=method)) if method in MUTATORS:
            return receiver
    return None


def place_changed_by(node, lent_lists):
    is_assigned = isinstance(node, ast.Attribute) and not isinstance(node.ctx, ast.Load)
    return node if is_assigned or node in lent_lists else object_changed_by(node)


def changed_names(tree, lent_lists):
    """Returns the names whose values may change other than by a plain assignment in their own scope."""
    names = set()
    for node in ast.walk(tree):
        names.update(node.names if isinstance(node, (ast.Global, ast.Nonlocal)) else [spelling(place_changed_by(node, lent_lists))])
    return names - {None}


def is_mutable_list(node):
    match node:
        case ast.List(elts=[_, *_]) | ast.Set() | ast.Dict(keys=[_, *_]):
            return True
        case ast.Call(func=ast.Name(id="list" | "set"), args=[items]):
            return not has_call(items)
    return False


def find_lent_lists(nodes):
    """Returns each place where a list that's written in the file is given a name under which it's changed."""
    signatures, pairs = defaultdict(list), []
    for node in nodes:
        if isinstance(node, ast.FunctionDef):
            signatures[node.name].append([each.arg for each in node.args.args if each.arg not in ("self", "cls")])
    for node in nodes:
        match node:
            case ast.Assign(targets=[target]) | ast.AnnAssign(target=target):
                pairs.append((node.value, spelling(target)))
            case ast.Call(func=ast.Name(id=name) | ast.Attribute(attr=name)) if name in signatures:
                pairs += [pair for parameters in signatures[name] for pair in zip(node.args, parameters)]
                pairs += [(keyword.value, keyword.arg) for keyword in node.keywords]

    changed = {spelling(object_changed_by(node)) for node in nodes} - {None}
    while more := {spelling(value) for value, name in pairs if name in changed} - changed - {None}:
        changed |= more
    lists = {name for value, name in pairs if is_mutable_list(value)} - {None}
    return {value for value, name in pairs if name in changed and spelling(value) in lists}


def nodes_in(parents, closed=SCOPES):
    """Returns these nodes and all that's in them, but for the insides of those whose types are `closed`."""
    nodes = list(parents)
    for node in nodes:
        if not isinstance(node, closed):
            nodes += ast.iter_child_nodes(node)
    return nodes


def find_stops(scope, outer):
    """Returns each call that stops the program. `outer` has what names stand for, or "" if they're the file's own."""
    nodes, meanings, aliases = nodes_in(ast.iter_child_nodes(scope)), dict(outer), set()

    def meaning(node):
        match node:
            case ast.Name(id=name):
                return meanings.get(name, name)
            case ast.Attribute(value=ast.Name() as module):
                return f"{meaning(module)}.{node.attr}"
        return ""

    for node in nodes:
        match node:
            case ast.Import():
                meanings |= {each.asname: each.name for each in node.names if each.asname}
            case ast.ImportFrom(module="os" | "sys"):
                meanings |= {each.asname or each.name: f"{node.module}.{each.name}" for each in node.names}
            case ast.Assign(targets=[ast.Name() as target]) if meaning(node.value) in STOPS:
                meanings[target.id] = meaning(node.value)
                aliases.add(target)
            case ast.Name(id=name, ctx=ast.Store()) | ast.arg(arg=name) | ast.FunctionDef(name=name) if node not in aliases:
                meanings[name] = ""
    stops = set()
    for node in nodes:
        if isinstance(node, ast.Call) and meaning(node.func) in STOPS:
            stops.add(node)
        elif isinstance(node, SCOPES):
            stops |= find_stops(node, outer if isinstance(scope, ast.ClassDef) else meanings)
    return stops


def stops_with_zero(node, stops):
    match node:
        case ast.Call(args=[status], keywords=[]) | ast.Call(args=[], keywords=[ast.keyword(value=status)]) if node in stops:
            return ast.unparse(status) == "0"
    return False


class Setters:
    """The setters of the file's properties."""

    def __init__(self, nodes):
        self.properties = {}  # For each setter, its property's name.
        for node in nodes:
            if isinstance(node, ast.ClassDef):
                self.add_class(nodes_in(node.body))
        self.names = set(self.properties.values())

    def add_class(self, members):
        named = {}
        for node in members:
            match node:
                case ast.Assign(targets=[ast.Name(id=name)], value=ast.Call(func=ast.Name(id="property")) as call):
                    setters = call.args[1:2] + [each.value for each in call.keywords if each.arg == "fset"]
                    named |= {spelling(each): name for each in setters}
        for node in members:
            if isinstance(node, ast.FunctionDef):
                if name := node.name if ".setter" in map(spelling, node.decorator_list) else named.get(node.name):
                    self.properties[node] = name

    def may_run(self, target):
        """Whether this is an assignment to an attribute that has a property's name."""
        return isinstance(target, ast.Attribute) and isinstance(target.ctx, ast.Store) and target.attr in self.names


def split_by_scope(scope):
    """Returns the parts of a scope's code that Python works out around it, and those that it does inside it."""
    if isinstance(scope, COMPREHENSIONS):
        first, *others = scope.generators
        results = [scope.key, scope.value] if isinstance(scope, ast.DictComp) else [scope.elt]
        return [first.iter], [first.target, *first.ifs, *others, *results]
    inside = [scope.body] if isinstance(scope, ast.Lambda) else scope.body
    inner = set(inside)
    return [part for part in ast.iter_child_nodes(scope) if part not in inner], inside


def names_bound_by(scope):
    if isinstance(scope, COMPREHENSIONS):
        return {node.id for each in scope.generators for node in ast.walk(each.target) if isinstance(node, ast.Name)}
    nodes, bound = nodes_in(split_by_scope(scope)[1]), set()
    looped = {inner for node in nodes if isinstance(node, ast.comprehension) for inner in ast.walk(node.target)}
    for node in nodes + (nodes_in([scope.args]) if isinstance(scope, FUNCTIONS) else []):
        match node:
            case ast.Name(id=name, ctx=ast.Store()) | ast.arg(arg=name) if node not in looped:
                bound.add(name)
            case ast.ExceptHandler(name=str(name)) | ast.MatchAs(name=str(name)) | ast.MatchStar(name=str(name)):
                bound.add(name)
    return bound - {name for node in nodes if isinstance(node, (ast.Global, ast.Nonlocal)) for name in node.names}


class Scopes:
    """Gives each name the scope whose variable it is, in `homes`, and the class that it's written in, in `in_class`."""

    def __init__(self, tree):
        self.homes, self.in_class = {}, {}
        pending = [(tree, [])]
        for node, scopes in pending:
            if isinstance(node, SCOPES + COMPREHENSIONS):
                around, inside = split_by_scope(node)
                inner = [(node, names_bound_by(node))] + scopes
                pending += [(part, scopes) for part in around] + [(part, inner) for part in inside]
            elif isinstance(node, ast.Name):
                self.homes[node] = next((scope for at, (scope, bound) in enumerate(scopes) if node.id in bound and is_seen(node, scope, at)), tree)
                self.in_class[node] = next((scope for scope, _ in scopes if isinstance(scope, ast.ClassDef)), None)
            else:
                pending += [(part, scopes) for part in ast.iter_child_nodes(node)]

    def key(self, node):
        """Returns what's the same for each use of one variable, or of any attribute with one name."""
        return (self.homes[node], node.id) if isinstance(node, ast.Name) else spelling(node)

    def is_local(self, node):
        return isinstance(self.homes.get(node), FUNCTIONS)


def find_renamed(nodes, scopes):
    """A comprehension is traced as a part of its function, so its variable gets a new name if another has the same."""
    renamed = {}
    if not any(isinstance(node, COMPREHENSIONS) for node in nodes):
        return renamed
    for scope in (node for node in nodes if isinstance(node, (ast.Module, *FUNCTIONS))):
        inside = nodes_in(ast.iter_child_nodes(scope))
        homes = {node: scopes.homes[node] for node in inside if isinstance(node, ast.Name)}
        taken = {node.id for node, home in homes.items() if not isinstance(home, COMPREHENSIONS)}
        taken |= {node.arg for node in inside if isinstance(node, ast.arg)}
        for node, home in homes.items():
            if isinstance(home, COMPREHENSIONS) and node.id in taken:
                renamed[node] = f"{node.id} at {home.lineno}:{home.col_offset}"
    return renamed


def is_seen(name, scope, distance):
    """A class's variable is only seen directly in its body, after a statement that gives it a value."""
    if not isinstance(scope, ast.ClassDef) or distance == 0 and isinstance(name.ctx, ast.Store):
        return True
    earlier = (each for each in scope.body if (each.end_lineno, each.end_col_offset) <= (name.lineno, name.col_offset))
    return distance == 0 and any(spelling(node) == name.id and isinstance(node.ctx, ast.Store) for node in nodes_in(earlier))


def assignments(scope):
    """Returns each name that's assigned in a module or a class, with its value if that's written beside it."""
    nodes, values = nodes_in(scope.body, SCOPES + COMPREHENSIONS), {}
    for node in nodes:
        match node:
            case ast.Assign(targets=[target]) | ast.AnnAssign(target=target):
                values[target] = node.value
    names = [node for node in nodes if isinstance(node, ast.Name) and isinstance(node.ctx, ast.Store)]
    return [(node.id, values.get(node)) for node in sorted(names, key=lambda node: (node.lineno, node.col_offset))]


def is_enum(definition):
    return any(ast.unparse(base).endswith("Enum") for base in definition.bases)


class Classes:
    """The file's classes, each known by its definition, and the expressions that may stand for them."""

    def __init__(self, nodes, scopes):
        self.scopes, self.records = scopes, find_classes(nodes)
        classes = list(self.records)
        self.lineages = {node: [classes[at] for at in record.lineage] for node, record in self.records.items()}
        self.descendants = {node: [each for each in classes if node in [None, *self.lineages[each]]] for node in [None, *classes]}
        self.by_name = {key: node for node in classes if self.records[node].is_nested for key in (node.name, f".{node.name}")}
        self.by_name |= {node.name: node for node in classes if not self.records[node].is_nested}
        self.own = {node: dict(assignments(node)) for node in classes}
        self.enums_with = Counter(name for node in classes if is_enum(node) for name in self.own[node])
        self.aliases = defaultdict(list)
        self.add_aliases(nodes)

    def add_aliases(self, nodes):
        """Records each name that's given a class, or an object of one."""
        for node in nodes:
            match node:
                case ast.Assign(targets=[target], value=ast.Call(func=value) | value) if key := self.scopes.key(target):
                    self.aliases[key] += self.of(value)

    def position(self, definition):
        return self.records[definition].lineage[0]

    def of(self, node):
        """Returns the classes that an expression may be, or be an object of."""
        if spelling(node) in ("self", "cls"):
            return self.descendants[self.scopes.in_class[node]]
        if spelling(node) in self.by_name and not self.scopes.is_local(node):
            return [self.by_name[spelling(node)]]
        return self.aliases.get(self.scopes.key(node), [])

    def are_related(self, one, other):
        return one in self.lineages[other] or other in self.lineages[one]

    def enum_named(self, node):
        """Returns the lineage of the enum that an expression names, if it does."""
        classes = [] if spelling(node) == "self" else self.of(node)
        return self.lineages[classes[0]] if len(classes) == 1 and any(map(is_enum, self.lineages[classes[0]])) else None

    def symbol(self, enum, name):
        return name if name.isupper() and self.enums_with[name] == 1 else f"{enum.name}.{name}"

    def enum_members(self):
        plain_enums = [node for node in self.records if any(spelling(base) in ("Enum", ".Enum") for base in node.bases)]
        return [self.symbol(node, name) for node in plain_enums for name in self.own[node]]


class Constants:
    """Sorts what's assigned at the top level or in a class into `values`, which never change, and `variables`."""

    def __init__(self, tree, nodes, classes, lent_lists):
        self.classes, self.changes = classes, find_changes(nodes, classes, lent_lists)

        # An enum's members are known by their names, whatever their values are.
        outermost = [node for node in nodes_in(tree.body, FUNCTIONS) if isinstance(node, ast.ClassDef) and not is_enum(node)]
        assigned = assignments(tree) + [(f"{node.name}.{name}", value) for node in outermost for name, value in assignments(node)]
        self.variables = {name for name in changed_names(tree, lent_lists) if name[0] != "."}
        self.variables |= {key for key, count in Counter(key for key, _ in assigned).items() if count > 1}
        self.variables |= {key for key, value in assigned if isinstance(value, (ast.IfExp, ast.BoolOp))}
        self.variables |= {f"{node.name}.{name}" for node in outermost for name in classes.own[node] if self.is_changed([node], name)}
        self.values = {key: value for key, value in assigned if value and key not in self.variables}

    def is_changed(self, owners, name):
        """A change to an object that isn't known may be to any."""
        return any(not changed or any(self.classes.are_related(*pair) for pair in product(changed, owners)) for changed in self.changes.get(name, []))

    def binding(self, key):
        return Binding.changing if key in self.variables else Binding.constant(key) if key in self.values else Binding.unwritten


def find_changes(nodes, classes, lent_lists):
    """Returns, for each attribute, the classes that its object may have at each place where it's changed."""
    changes = defaultdict(list)
    for node in nodes:
        if isinstance(changed := place_changed_by(node, lent_lists), ast.Attribute):
            changes[changed.attr].append(classes.of(changed.value))
    return changes


def find_bindings(tree, nodes, scopes, classes, constants):
    """Returns what each variable and attribute stands for."""
    defined = {node.name for node in nodes_in(tree.body) if isinstance(node, (ast.FunctionDef, ast.ClassDef))}
    written = {name for own in classes.own.values() for name in own}

    def of_variable(name, home):
        if isinstance(home, ast.ClassDef):
            return of_attribute([home], name)
        if not isinstance(home, ast.Module) and (name in constants.values or name in defined):
            return Binding.hiding
        return constants.binding(name)

    def of_attribute(possible, name):
        owners = {next((each for each in classes.lineages[node] if name in classes.own[each]), None) for node in possible} - {None}
        match list(owners):
            case [enum] if is_enum(enum):
                return Binding.member(classes.symbol(enum, name)) if name.isupper() and classes.enums_with[name] > 1 else Binding.unwritten
            case _ if len(owners) > 1 or constants.is_changed(possible, name):
                return Binding.changing
            case [owner]:
                return constants.binding(f"{owner.name}.{name}")
        return Binding.unwritten

    bindings = {}
    for node in nodes:
        match node:
            case ast.Attribute(value=ast.Name(id="self"), attr=name) if name not in written and not name.isupper():
                pass  # Most are like this, and nothing is known of them.
            case ast.Attribute():
                bindings[node] = of_attribute(classes.of(node.value), node.attr)
            case ast.Name():
                bindings[node] = of_variable(node.id, scopes.homes[node])
    return bindings


class Search(NamedTuple):
    """What a lookup looks for, and where."""
    key: ast.expr
    table: ast.expr | None  # None if what's in it can't be read from the file.
    table_name: str
    error: str
    members: tuple = ()  # If the table is an enum's values, the symbol for each one.


def find_searches(nodes, scopes, classes):
    """Returns the Search for each node that may fail to find a key."""
    assigned, bound = defaultdict(list), {}
    for node in nodes:
        match node:
            case ast.Assign(targets=[target]) | ast.AnnAssign(target=target) | ast.NamedExpr(target=target) if node.value:
                assigned[scopes.key(target)].append(node.value)
                bound[node.value] = [scopes.key(each) for each in getattr(target, "elts", [target]) if isinstance(each, ast.Name)]
    callees = {node.func for node in nodes if isinstance(node, ast.Call)}
    called = {scopes.key(callee) for callee in callees if isinstance(callee, ast.Name)}

    def takes_any_key(table):
        """Whether it has a default, or is a list, whose items go by their positions."""
        match table:
            case ast.Name() | ast.Attribute():
                given = [value for value in assigned[scopes.key(table)] if not spelling(value) and ast.unparse(value) != "None"]
                return bool(given) and all(map(takes_any_key, given))
            case ast.Call(func=maker):
                lineage = [each for made in classes.of(maker) for each in classes.lineages[made]]
                makers = [maker, *(base for each in lineage for base in each.bases)]
                return any(ast.unparse(each).split(".")[-1] in DEFAULTING for each in makers) or has_method(lineage, "__missing__")
        return isinstance(table, (ast.List, ast.Tuple, ast.ListComp, ast.Constant))

    # A call through a table and an assignment to one aren't lookups. A target is met before its parts.
    searches, targets = {}, set()
    for node in nodes:
        if isinstance(node, (ast.Subscript, ast.Attribute)) and (node in targets or not isinstance(node.ctx, ast.Load)):
            targets |= {node, node.value}
        if node in targets or node in callees or called.intersection(bound.get(node, [])):
            continue
        match node:
            case ast.Subscript(enum, key) | ast.Call(enum, [key], []) if lineage := classes.enum_named(enum):
                searches[node] = enum_search(node, key, enum, lineage, scopes, classes)
            case ast.Subscript(table, key) if not isinstance(key, (ast.Constant, ast.Slice)) and not takes_any_key(table):
                searches[node] = Search(key, table, ast.unparse(table), "KeyError")
            case ast.Call(ast.Attribute(table, "index" | "pop" as method), [key], []) if not isinstance(key, (ast.Constant, ast.Starred)):
                searches[node] = Search(key, None if has_call(table) else table, ast.unparse(table), "KeyError" if method == "pop" else "ValueError")
    return searches


def has_method(classes, *names):
    return any(isinstance(node, ast.FunctionDef) and node.name in names for each in classes for node in each.body)


def enum_search(node, key, enum, lineage, scopes, classes):
    """`Arrow[key]` goes by the members' names, and `Arrow(key)` by their values, if those are plain to see."""
    def listing(items):
        return ast.fix_missing_locations(ast.copy_location(ast.Tuple(items, ast.Load()), node))

    members = {name: value for name, value in classes.own[lineage[0]].items() if not name.startswith("_")}
    if isinstance(node, ast.Subscript):
        return Search(key, listing([ast.Constant(name) for name in members]), f"{ast.unparse(enum)}.__members__", "KeyError")
    if any(ast.unparse(base).endswith("StrEnum") for base in lineage[0].bases):
        members |= {name: ast.Constant(name.lower()) for name, value in members.items() if value and ast.unparse(value).endswith("auto()")}
    is_plain = not has_method(lineage, "_missing_", "__new__", "_generate_next_value_")
    is_plain &= all(isinstance(value, (ast.Constant, ast.Name, ast.Attribute)) for value in members.values())
    values = [value for value in members.values() if scopes.homes.get(value) is not lineage[0]]
    symbols = [classes.symbol(lineage[0], name) for name, value in members.items() if value in values]
    return Search(key, listing(values) if is_plain else None, ast.unparse(enum), "ValueError", tuple(symbols))


def catches_in(nodes):
    return [Catch(error, node.body[0].lineno, node.body[-1].end_lineno) for node in nodes for error in caught_by(node)]


def caught_by(node):
    """Returns the errors of a lookup that a `try` or a `with` catches."""
    match node:
        case ast.Try() | ast.TryStar():
            if ways_out(node.finalbody) or any(handler.type is None for handler in node.handlers):
                return list(LOOKUP_ERRORS)
            types = [handler.type for handler in node.handlers]
        case ast.With():
            types = [each for item in node.items if is_suppress(item.context_expr) for each in item.context_expr.args]
        case _:
            return []
    named = set(map(spelling, nodes_in(types)))
    return [error for error, classes in LOOKUP_ERRORS.items() if named & {*classes, "Exception", "BaseException"}]


def literal(value):
    match value:
        case None:
            return Literal.null
        case bool():
            return Literal.boolean(value)
        case int() if abs(value) < 2**63:
            return Literal.number(value)
        case str():
            return Literal.string(as_utf8(value))
    return None


def has_call(tree):
    return any(isinstance(node, ast.Call) for node in ast.walk(tree))


def yields(parent):
    inside = [node for node in ast.iter_child_nodes(parent) if not isinstance(node, FUNCTIONS)]
    return any(isinstance(node, (ast.Yield, ast.YieldFrom)) or yields(node) for node in inside)


def may_wrap(decorator):
    return ast.unparse(decorator).split("(")[0].split(".")[-1] not in PLAIN_DECORATORS


def move_decorators(tree):
    """Rewrites `rule = starred(rule)` as a decorator, if both functions are in the file."""
    nodes = nodes_in([tree], (*FUNCTIONS, ast.expr))
    functions = {node.name for node in nodes if isinstance(node, ast.FunctionDef)}
    for scope in (node for node in nodes if isinstance(node, (ast.Module, ast.ClassDef))):
        defined = {}
        for node in list(scope.body):
            match node:
                case ast.FunctionDef():
                    defined[node.name] = node
                case ast.Assign([ast.Name(name)], ast.Call(ast.Name(wrapping) as decorator, [ast.Name(given)], [])):
                    if given == name and name in defined and wrapping in functions:
                        defined[name].decorator_list.insert(0, decorator)
                        scope.body.remove(node)


def find_decorators(nodes, scopes, classes):
    """Returns all that's in a function or a class that's only used as a decorator, or only by one to wrap with."""
    uses = defaultdict(list)
    heads = {getattr(each, "func", each) for node in nodes for each in getattr(node, "decorator_list", []) if may_wrap(each)}
    if not heads:
        return set()
    for node in nodes:
        if isinstance(node, ast.Attribute) or isinstance(node, ast.Name) and not scopes.is_local(node):
            uses[spelling(node)].append(node)
    owners = {inner: node for node in nodes if isinstance(node, ast.ClassDef) for inner in node.body}

    def uses_of(node):
        if not (own := owners.get(node)):
            return uses[node.name]
        named = [use for use in uses[node.name] if scopes.in_class[use] is own]
        return named + [use for use in uses[f".{node.name}"] if use not in heads or own in classes.of(use.value)]

    def calls_parameter(node):
        return any(isinstance(each, ast.Call) and scopes.homes.get(each.func) is node for each in ast.walk(node))

    candidates = [node for node in nodes if isinstance(node, (ast.FunctionDef, ast.ClassDef))]
    candidates = [node for node in candidates if heads.intersection(uses_of(node)) or uses_of(node) and calls_parameter(node)]
    marked = set()
    while found := [node for node in candidates if node not in marked and (outer := set(uses_of(node)) - set(ast.walk(node))) and outer <= heads | marked]:
        marked.update(*map(ast.walk, found))
    return marked


def is_suppress(node):
    return isinstance(node, ast.Call) and spelling(node.func) in ("suppress", ".suppress")


def ways_out(block):
    """Returns each `return`, `break` and `continue` that leaves a block."""
    nodes = nodes_in(block)
    loops = [node for node in nodes if isinstance(node, (ast.While, ast.For, ast.AsyncFor))]
    looped = set(nodes_in(statement for loop in loops for statement in loop.body))
    jumps = [node for node in nodes if isinstance(node, (ast.Break, ast.Continue)) and node not in looped]
    return [node for node in nodes if isinstance(node, ast.Return)] + jumps


def catches_all(handlers):
    may_raise = any(isinstance(node, (ast.Call, ast.Raise, ast.Assert)) for node in nodes_in(handlers))
    return not may_raise and any(handler.type is None for handler in handlers)


def terms(node, sign=1):
    """Returns the parts of a sum, each with its sign."""
    match node:
        case ast.BinOp(left, ast.Add() | ast.Sub() as op, right) | ast.AugAssign(left, ast.Add() | ast.Sub() as op, right):
            return terms(left, sign) + terms(right, sign if isinstance(op, ast.Add) else -sign)
        case ast.UnaryOp(op=ast.USub()):
            return terms(node.operand, -sign)
    return [(sign, node)]


def lowered_by_one(function):
    """Returns the parameters that a function subtracts 1 from, directly or once they're in another variable."""
    nodes, found = nodes_in(ast.iter_child_nodes(function)), set()
    offsets = {node.arg: (node.arg, 0) for node in nodes if isinstance(node, ast.arg)}
    sums = [node for node in nodes if isinstance(node, (ast.BinOp, ast.Assign, ast.AugAssign))]
    for node in sorted(sums, key=lambda node: (node.end_lineno, node.end_col_offset, isinstance(node, ast.stmt))):
        parts = terms(node.value if isinstance(node, ast.Assign) else node)
        added = sum(sign * part.value for sign, part in parts if isinstance(part, ast.Constant) and isinstance(part.value, int))
        for parameter, offset in [offsets[spelling(part)] for sign, part in parts if sign > 0 and spelling(part) in offsets]:
            if offset + added == -1:
                found.add(parameter)
            match node:
                case ast.Assign(targets=[ast.Name(id=name)]) | ast.AugAssign(target=ast.Name(id=name)):
                    offsets[name] = (parameter, offset + added)
    return found


def is_plain_pairing(targets, values):
    return len(targets) == len(values) and not any(isinstance(each, ast.Starred) for each in targets + values)


def unknown(line, source, statements=()):
    return Expression(line, source, Form.other(list(statements)))


def nothing(line):
    return Expression(line, "None", Form.literal(Literal.null))


def combined(kind, tests):
    return tests[0] if len(tests) == 1 else Expression(tests[0].line, "", kind(tests))


def item_at(whole, index):
    position = Expression(whole.line, str(index), Form.literal(Literal.number(index)))
    return Expression(whole.line, f"{whole.source}[{index}]", Form.item(whole, position))


def stash(value, position=0):
    """Returns a statement that evaluates `value` once, and an expression that stands for it afterwards."""
    name = f"({position}: {value.source})"
    return Statement(value.line, Action.set_local(name, value)), value._replace(form=Form.variable(name))


class Translator:
    """Translates one function, the top level, or one constant's value."""

    def __init__(self, scope, facts, is_outermost=False):
        self.facts, self.is_outermost = facts, is_outermost
        self.shared = changed_names(scope, facts.lent_lists)

    def lookups(self, nodes):
        found = []
        for node in nodes:
            if search := self.facts.searches.get(node):
                listed = self.expression(search.table) if search.table else unknown(node.lineno, search.table_name)
                form = Form.member(self.expression(search.key), listed._replace(source=search.table_name))
                test = Expression(node.lineno, f"{ast.unparse(search.key)} in {search.table_name}", form)
                found.append(Lookup(line=node.lineno, source=ast.unparse(node), test=test, error=search.error, members=list(search.members)))
        return found

    def parameter(self, node, fallback, lowered):
        return Parameter(node.arg, fallback and self.expression(fallback), is_variadic=False, is_lowered_by_one=node.arg in lowered)

    def block(self, nodes):
        return [statement for node in nodes for statement in self.statements(node)]

    def statements(self, node):
        def just(action):
            return [Statement(node.lineno, action)]

        match node:
            case ast.Expr() | ast.Return() if node.value in self.facts.stops:
                return just(self.stop(node.value))
            case ast.Expr(value=ast.Constant()):
                return []
            case ast.Assign(targets=[ast.Tuple(elts=targets)], value=ast.Tuple(elts=values)) if is_plain_pairing(targets, values):
                stashed = [stash(value, at) for at, value in enumerate(self.expressions(values))]
                pairs = zip(targets, (value for _, value in stashed))
                return [setup for setup, _ in stashed] + [each for pair in pairs for each in self.assign(*pair)]
            case ast.Assign(targets=[target]):
                return self.assign(target, self.expression(node.value))
            case ast.Assign():
                setup, value = stash(self.expression(node.value))
                return [setup] + [each for target in node.targets for each in self.assign(target, value)]
            case ast.AnnAssign():
                return self.assign(node.target, self.expression(node.value)) if node.value else []
            case ast.AugAssign(target=target) if self.facts.setters.may_run(target) and has_call(target):
                # The getter and the setter share one object.
                made, changed = self.expression(target.value), copy(node)
                changed.target = copy(target)
                changed.target.value = ast.copy_location(ast.Name(made.source, ast.Load()), target)
                self.facts.bindings[changed.target] = self.binding(target)
                return just(Action.set_local(made.source, made)) + self.statements(changed)
            case ast.AugAssign():
                return [self.store(node.target, self.expression(ast.copy_location(ast.BinOp(node.target, node.op, node.value), node)))]
            case ast.If():
                arms, rest = [], [node]
                while len(rest) == 1 and isinstance(rest[0], ast.If):
                    arms.append(Arm(self.expression(rest[0].test), self.block(rest[0].body)))
                    rest = rest[0].orelse
                return just(Action.decide(arms, self.block(rest)))
            case ast.Assert():
                return just(Action.decide([Arm(self.expression(node.test), [])], just(Action.reject)))
            case ast.Match():
                setup, subject = stash(self.expression(node.subject))
                patterns = [each for case in node.cases for each in ast.walk(case.pattern)]
                has_one_class = len({ast.unparse(each.cls) for each in patterns if isinstance(each, ast.MatchClass)}) == 1
                return [setup] + just(Action.decide([self.case(subject, case, has_one_class) for case in node.cases], []))
            case ast.While():
                return just(Action.while_loop(self.expression(node.test), self.block(node.body), self.block(node.orelse)))
            case ast.For() | ast.AsyncFor():
                return [self.for_loop(node, self.block(node.body), self.block(node.orelse))]
            case ast.Try() | ast.TryStar():
                return [self.attempt(node)]
            case ast.With() | ast.AsyncWith():
                body = self.block(node.body)
                if handlers := [self.suppression(item.context_expr) for item in node.items if is_suppress(item.context_expr)]:
                    body = just(Action.attempt(body, handlers, []))
                for item in reversed(node.items):
                    body = just(Action.managed(Managed(self.expression(item.context_expr), self.enter(item), body)))
                return body
            case ast.Return():
                return just(Action.give(self.expression(node.value) if node.value else nothing(node.lineno)))
            case ast.Raise():
                return just(Action.reject)
            case ast.Break():
                return just(Action.leave_loop)
            case ast.Continue():
                return just(Action.next_turn)
            case ast.FunctionDef() | ast.AsyncFunctionDef() | ast.ClassDef():
                return []
            case ast.Delete():
                return [each for target in node.targets for each in self.assign(target, unknown(node.lineno, "del"))]
        return self.parts(node)

    def stop(self, call):
        return Action.give(nothing(call.lineno)) if self.is_outermost and stops_with_zero(call, self.facts.stops) else Action.reject

    def parts(self, node):
        return [self.evaluate(part) for part in ast.iter_child_nodes(node) if isinstance(part, ast.expr)]

    def evaluate(self, node):
        return Statement(node.lineno, Action.evaluate(self.expression(node)))

    def assign(self, target, value):
        line = target.lineno
        match target:
            case ast.Tuple() | ast.List():
                setup, whole = stash(value)
                return [setup] + [each for i, part in enumerate(target.elts) for each in self.assign(part, item_at(whole, i))]
            case ast.Starred():
                return self.assign(target.value, unknown(line, value.source))
            case ast.Subscript():
                # Python works out the value, and then where it goes.
                parts = [Statement(line, Action.evaluate(value))] + self.parts(target)
                return [self.store(target, unknown(line, value.source, parts))]
        is_evaluated = self.facts.setters.may_run(target) or not has_call(target)
        return [self.store(target, value)] + ([] if is_evaluated else self.parts(target))

    def store(self, target, value):
        """Evaluates nothing in `target`, but to call its setter. To change an item is to give its collection an unknown value."""
        line = target.lineno
        match target:
            case ast.Name() if target in self.facts.renamed:
                return Statement(line, Action.set_local(self.facts.renamed[target], value))
            case ast.Name(id=name) if name not in self.shared:
                return Statement(line, Action.set_local(name, value))
            case ast.Subscript():
                return self.store(target.value, unknown(line, value.source, [Statement(line, Action.evaluate(value))]))
            case ast.Attribute() if self.facts.setters.may_run(target):
                setup, kept = stash(value)
                setter = Expression(line, ast.unparse(target), Form.attribute(self.expression(target.value), f"{target.attr}="))
                call = Expression(line, f"{setter.source} = {value.source}", Form.call(setter, [Argument(None, False, kept)]))
                value = value._replace(form=Form.after([setup, Statement(line, Action.evaluate(call))], kept))
        return Statement(line, Action.set_shared(ast.unparse(target), value))

    def enter(self, item):
        if not item.optional_vars:
            return [self.evaluate(item.context_expr)]
        # The name is often given the object itself, but nothing more is known about its value.
        values = [self.expression(item.context_expr), unknown(item.context_expr.lineno, "with")]
        return [statement for value in values for statement in self.assign(item.optional_vars, value)]

    def attempt(self, node):
        """A `finally` that's left early catches every error, even one from a handler."""
        def attempted(*parts):
            return Statement(node.lineno, Action.attempt(*parts))

        body, cleanup = self.block(node.body + node.orelse), self.block(node.finalbody)
        handlers, leaving = [self.handler(handler) for handler in node.handlers], ways_out(node.finalbody)
        if self.is_outermost:
            leaving += [each for each in nodes_in(node.finalbody) if stops_with_zero(each.value if isinstance(each, ast.Expr) else each, self.facts.stops)]
        if not leaving or catches_all(node.handlers):
            return attempted(body, handlers, cleanup)
        caught = unknown(leaving[0].lineno, "finally")
        if node.finalbody[-1] in leaving:
            return attempted([attempted(body, handlers, [])] if handlers else body, [Arm(caught, [])], cleanup)
        raise_again = Statement(caught.line, Action.reject)
        return attempted([attempted(body, handlers, cleanup)], [Arm(caught, cleanup + [raise_again])], [])

    def handler(self, node):
        caught = f"except {ast.unparse(node.type)}" if node.type else "except"
        return Arm(unknown(node.lineno, caught), self.block(node.body))

    def suppression(self, call):
        return Arm(unknown(call.lineno, ast.unparse(call)), [])

    def for_loop(self, node, body, otherwise):
        line, name = node.target.lineno, f"({ast.unparse(node.target)})"
        setup = self.assign(node.target, Expression(line, ast.unparse(node.target), Form.variable(name)))
        return Statement(line, Action.for_loop(ForLoop(name, self.expression(node.iter), setup + body, otherwise)))

    def case(self, subject, node, has_one_class):
        guard = [self.expression(node.guard)] if node.guard else []
        return Arm(combined(Form.all_of, [self.pattern(subject, node.pattern, has_one_class)] + guard), self.block(node.body))

    def pattern(self, subject, node, has_one_class):
        """Returns the test that a `case` makes. All tokens are taken to have the shape of one that names a value."""
        line, source = node.lineno, f"{subject.source} matches {ast.unparse(node)}"
        always = Expression(line, "True", Form.literal(Literal.boolean(True)))
        has_shape = unknown(line, source, [Statement(line, Action.evaluate(subject))])
        names_value = any(isinstance(each, ast.MatchValue) for each in ast.walk(node))

        def all_match(shape, pairs):
            return combined(Form.all_of, shape + [self.pattern(part, pattern, has_one_class) for part, pattern in pairs])

        match node:
            case ast.MatchValue():
                return Expression(line, source, Form.equal(subject, self.expression(node.value)))
            case ast.MatchSingleton():
                return Expression(line, source, Form.equal(subject, always._replace(form=Form.literal(literal(node.value)))))
            case ast.MatchOr():
                return combined(Form.any_of, [self.pattern(subject, each, has_one_class) for each in node.patterns])
            case ast.MatchAs():
                test = self.pattern(subject, node.pattern, has_one_class) if node.pattern else always
                if not node.name:
                    return test
                return Expression(line, source, Form.after([Statement(line, Action.set_local(node.name, subject))], test))
            case ast.MatchSequence() if not any(isinstance(each, ast.MatchStar) for each in node.patterns):
                shape = [] if names_value else [has_shape]
                return all_match(shape, ((item_at(subject, i), each) for i, each in enumerate(node.patterns)))
            case ast.MatchClass():
                callee = Expression(line, "isinstance", Form.variable("isinstance"))
                arguments = [Argument(None, False, each) for each in (subject, self.expression(node.cls))]
                shape = [] if names_value and has_one_class else [Expression(line, source, Form.call(callee, arguments))]
                fields = [Expression(line, f"{subject.source}.{name}", Form.attribute(subject, name)) for name in node.kwd_attrs]
                return all_match(shape, [*((item_at(subject, i), each) for i, each in enumerate(node.patterns)), *zip(fields, node.kwd_patterns)])
        return has_shape

    def expression(self, node):
        return Expression(node.lineno, ast.unparse(node), self.form(node), self.binding(node))

    def binding(self, node):
        return self.facts.bindings.get(node, Binding.unwritten)

    def expressions(self, nodes):
        return [self.expression(node) for node in nodes]

    def form(self, node):
        match node:
            case ast.Constant() if (value := literal(node.value)) is not None:
                return Form.literal(value)
            case ast.UnaryOp(op=ast.USub(), operand=ast.Constant(value=int(number))) if number < 2**63:
                return Form.literal(Literal.number(-number))
            case ast.Name():
                return Form.variable(self.facts.renamed.get(node, node.id))
            case ast.Lambda():
                return Form.variable(function_name(node))
            case ast.Attribute():
                return Form.attribute(self.expression(node.value), node.attr)
            case ast.Subscript():
                return Form.item(self.expression(node.value), self.expression(node.slice))
            case ast.Await():
                return self.form(node.value)
            case ast.Call() if node in self.facts.stops:
                return Form.other([Statement(node.lineno, self.stop(node))])
            case ast.Call(func=ast.Name(id="any" | "all" | "next" as name), args=[ast.GeneratorExp() as items, *rest]):
                return Form.other([*map(self.evaluate, rest), *self.search(name, items)])
            case ast.Call():
                return Form.call(self.expression(node.func), [self.argument(each) for each in node.args + node.keywords])
            case ast.Compare(ops=[ast.Eq() | ast.Is() | ast.In() | ast.NotEq() | ast.IsNot() | ast.NotIn() as operator]):
                return self.comparison(node, operator)
            case ast.UnaryOp(op=ast.Not()):
                return Form.negation(self.expression(node.operand))
            case ast.BoolOp():
                return (Form.all_of if isinstance(node.op, ast.And) else Form.any_of)(self.expressions(node.values))
            case ast.IfExp():
                return Form.conditional(*self.expressions([node.test, node.body, node.orelse]))
            case ast.List(elts=[]) | ast.Dict(keys=[]):
                return Form.other([])  # It's there to be filled, perhaps by some other function.
            case ast.Tuple() | ast.List():
                return self.listing(node.lineno, node.elts).form
            case ast.Set():
                return Form.distinct(self.listing(node.lineno, node.elts))
            case ast.Dict() if all(key and not has_call(key) for key in node.keys):
                keys = Expression(node.lineno, "", Form.distinct(self.listing(node.lineno, node.keys)))
                return Form.after([self.evaluate(value) for value in node.values], keys)
            case ast.Dict():
                return Form.other([self.evaluate(part) for pair in zip(node.keys, node.values) for part in pair if part])
            case ast.BinOp(op=ast.Add() | ast.BitOr()):
                both = Form.joined(self.expression(node.left), self.expression(node.right))
                return both if isinstance(node.op, ast.Add) else Form.distinct(Expression(node.lineno, "", both))
            case ast.NamedExpr():
                return Form.after(self.assign(node.target, self.expression(node.value)), self.expression(node.target))
            case _ if isinstance(node, COMPREHENSIONS):
                return Form.other(self.comprehension(node))
        return Form.other(self.parts(node))

    def listing(self, line, nodes):
        """Returns `(a, *b, c)` as `(a,) + b + (c,)`."""
        pieces = []
        for is_spread, run in groupby(nodes, lambda node: isinstance(node, ast.Starred)):
            if is_spread:
                pieces += self.expressions(node.value for node in run)
            else:
                pieces.append(Expression(line, "", Form.collection(self.expressions(run))))
        if not nodes or isinstance(nodes[0], ast.Starred):
            pieces.insert(0, Expression(line, "", Form.collection([])))
        return reduce(lambda left, right: Expression(line, "", Form.joined(left, right)), pieces)

    def argument(self, node):
        match node:
            case ast.keyword():
                return Argument(node.arg, node.arg is None, self.expression(node.value))
            case ast.Starred():
                return Argument(None, True, self.expression(node.value))
        return Argument(None, False, self.expression(node))

    def comparison(self, node, operator):
        is_negated = isinstance(operator, (ast.NotEq, ast.IsNot, ast.NotIn))
        kind = Form.member if isinstance(operator, (ast.In, ast.NotIn)) else Form.equal
        form = kind(self.expression(node.left), self.expression(node.comparators[0]))
        if not is_negated:
            return form
        opposite = {ast.NotEq: ast.Eq, ast.IsNot: ast.Is, ast.NotIn: ast.In}[type(operator)]()
        return Form.negation(Expression(node.lineno, ast.unparse(ast.Compare(node.left, [opposite], node.comparators)), form))

    def comprehension(self, node):
        body = [self.evaluate(part) for part in ([node.key, node.value] if isinstance(node, ast.DictComp) else [node.elt])]
        return self.loops(node, body, False)

    def search(self, name, node):
        """Returns the statements for `any`, `all` or `next`, which stop at the first item that settles them."""
        stop, test = [Statement(node.lineno, Action.leave_loop)], self.expression(node.elt)
        if name == "next":
            return self.loops(node, [self.evaluate(node.elt)] + stop, True)
        yes, no = (stop, []) if name == "any" else ([], stop)
        return self.loops(node, [Statement(node.lineno, Action.decide([Arm(test, yes)], no))], True)

    def loops(self, node, body, may_stop):
        for generator in reversed(node.generators):
            for test in reversed(generator.ifs):
                body = [Statement(test.lineno, Action.decide([Arm(self.expression(test), body)], []))]
            if may_stop and generator is not node.generators[0]:
                # Leaving an inner loop early leaves the outer one too.
                go_on, stop = (Statement(node.lineno, action) for action in (Action.next_turn, Action.leave_loop))
                body = [self.for_loop(generator, body, [go_on]), stop]
            else:
                body = [self.for_loop(generator, body, [])]
        return body
