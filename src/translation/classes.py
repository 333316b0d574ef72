"""The file's classes and enums."""
import ast
from collections import Counter, defaultdict

from stet import Class

from .trees import assignments, spelling

CONTAINERS = {"deque", "dict", "frozenset", "int", "list", "set", "str", "tuple", "UserList"}


class Classes:
    """The file's classes, each known by its definition, and the expressions that may stand for them."""

    def __init__(self, nodes, scopes):
        self.scopes, self.records = scopes, find_classes(nodes)
        classes = list(self.records)
        self.lineages = {node: [classes[at] for at in record.lineage] for node, record in self.records.items()}
        self.descendants = {node: [each for each in classes if node in [None, *self.lineages[each]]] for node in [None, *classes]}
        self.by_name = {key: node for node in classes if self.records[node].is_nested for key in (node.name, f".{node.name}")}
        self.by_name |= {node.name: node for node in classes if not self.records[node].is_nested}
        self.own = {node: dict(assignments(node)) for node in classes}
        self.enums_with = Counter(name for node in classes if is_enum(node) for name in self.own[node])
        self.aliases = defaultdict(list)
        self.add_aliases(nodes)

    def add_aliases(self, nodes):
        """Records each name that's given a class, or an object of one."""
        for node in nodes:
            match node:
                case ast.Assign(targets=[target], value=ast.Call(func=value) | value) if key := self.scopes.key(target):
                    self.aliases[key] += self.of(value)

    def position(self, definition):
        return self.records[definition].lineage[0]

    def of(self, node):
        """Returns the classes that an expression may be, or be an object of."""
        if spelling(node) in ("self", "cls"):
            return self.descendants[self.scopes.in_class[node]]
        if spelling(node) in self.by_name and not self.scopes.is_local(node):
            return [self.by_name[spelling(node)]]
        return self.aliases.get(self.scopes.key(node), [])

    def are_related(self, one, other):
        return one in self.lineages[other] or other in self.lineages[one]

    def enum_named(self, node):
        """Returns the lineage of the enum that an expression names, if it does."""
        classes = [] if spelling(node) == "self" else self.of(node)
        return self.lineages[classes[0]] if len(classes) == 1 and any(map(is_enum, self.lineages[classes[0]])) else None

    def symbol(self, enum, name):
        return name if name.isupper() and self.enums_with[name] == 1 else f"{enum.name}.{name}"

    def enum_members(self):
        plain_enums = [node for node in self.records if any(spelling(base) in ("Enum", ".Enum") for base in node.bases)]
        return [self.symbol(node, name) for node in plain_enums for name in self.own[node]]


def find_classes(nodes):
    """Returns the Class for each definition, in the order in which they're written."""
    definitions = sorted((node for node in nodes if isinstance(node, ast.ClassDef)), key=lambda node: node.lineno)
    nested = {inner for node in definitions for inner in node.body}
    aliases = {node.asname: node.name for node in nodes if isinstance(node, ast.alias)}
    classes, stand_ins = {}, {}
    for position, node in enumerate(definitions):
        # Python puts the bases in order, given an empty class to stand in for each.
        names = [ast.unparse(base).split("[")[0] for base in node.bases]
        bases = tuple(stand_ins[name] for name in names if name in stand_ins)
        try:
            stand_in = type(node.name, bases, {"position": position})
        except TypeError:
            stand_in = type(node.name, bases[:1], {"position": position})
        if any(name.endswith(("Error", "Exception", "Warning")) for name in names if name not in stand_ins):
            stand_in.is_error = True
        methods = {inner.name for inner in node.body if isinstance(inner, ast.FunctionDef)}
        if methods & {"__bool__", "__len__"} or CONTAINERS & {name.split(".")[-1] for name in names}:
            stand_in.may_be_false = True
        stand_ins[node.name] = stand_in
        lineage = [each.position for each in stand_in.__mro__[:-1]]
        is_data = any(writes_init(decorator, aliases) for decorator in node.decorator_list)
        is_error, may_be_false = hasattr(stand_in, "is_error"), hasattr(stand_in, "may_be_false")
        classes[node] = Class(node.name, lineage, node in nested, is_data, is_error, may_be_false)
    return classes


def writes_init(decorator, aliases):
    if isinstance(decorator, ast.Call):
        return writes_init(decorator.func, aliases) and "init=False" not in map(ast.unparse, decorator.keywords)
    name = ast.unparse(decorator).split(".")[-1]
    return aliases.get(name, name) == "dataclass"


def is_enum(definition):
    return any(ast.unparse(base).endswith("Enum") for base in definition.bases)


def has_method(classes, *names):
    return any(isinstance(node, ast.FunctionDef) and node.name in names for each in classes for node in each.body)
