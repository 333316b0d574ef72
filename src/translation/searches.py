"""The lookups that may fail to find their key, and where their errors are caught."""
import ast
from collections import defaultdict

from stet import Catch

from .classes import has_method
from .trees import has_call, is_suppress, nodes_in, spelling, ways_out

DEFAULTING = {"Counter", "defaultdict"}
LOOKUP_ERRORS = {"KeyError": {"KeyError", "LookupError"}, "ValueError": {"ValueError"}}


class Search:
    """What a lookup looks for, and where."""

    def __init__(self, key, table, table_name, error, members=()):
        self.key, self.table_name, self.error = key, table_name, error
        self.table = table  # None if what's in it can't be read from the file.
        self.members = list(members)  # If the table is an enum's values, the symbol for each one.


def find_searches(nodes, scopes, classes):
    """Returns the Search for each node that may fail to find a key."""
    assigned, bound = defaultdict(list), {}
    for node in nodes:
        match node:
            case ast.Assign(targets=[target]) | ast.AnnAssign(target=target) | ast.NamedExpr(target=target) if node.value:
                assigned[scopes.key(target)].append(node.value)
                bound[node.value] = [scopes.key(each) for each in getattr(target, "elts", [target]) if isinstance(each, ast.Name)]
    callees = {node.func for node in nodes if isinstance(node, ast.Call)}
    called = {scopes.key(callee) for callee in callees if isinstance(callee, ast.Name)}

    def takes_any_key(table):
        """Whether it has a default, or is a list, whose items go by their positions."""
        match table:
            case ast.Name() | ast.Attribute():
                given = [value for value in assigned[scopes.key(table)] if not spelling(value) and ast.unparse(value) != "None"]
                return bool(given) and all(map(takes_any_key, given))
            case ast.Call(func=maker):
                lineage = [each for made in classes.of(maker) for each in classes.lineages[made]]
                makers = [maker, *(base for each in lineage for base in each.bases)]
                return any(ast.unparse(each).split(".")[-1] in DEFAULTING for each in makers) or has_method(lineage, "__missing__")
        return isinstance(table, (ast.List, ast.Tuple, ast.ListComp, ast.Constant))

    # A call through a table and an assignment to one aren't lookups. A target is met before its parts.
    searches, targets = {}, set()
    for node in nodes:
        if isinstance(node, (ast.Subscript, ast.Attribute)) and (node in targets or not isinstance(node.ctx, ast.Load)):
            targets |= {node, node.value}
        if node in targets or node in callees or called.intersection(bound.get(node, [])):
            continue
        match node:
            case ast.Subscript(enum, key) | ast.Call(enum, [key], []) if lineage := classes.enum_named(enum):
                searches[node] = enum_search(node, key, enum, lineage, scopes, classes)
            case ast.Subscript(table, key) if not isinstance(key, (ast.Constant, ast.Slice)) and not takes_any_key(table):
                searches[node] = Search(key, table, ast.unparse(table), "KeyError")
            case ast.Call(ast.Attribute(table, "index" | "pop" as method), [key], []) if not isinstance(key, (ast.Constant, ast.Starred)):
                searches[node] = Search(key, None if has_call(table) else table, ast.unparse(table), "KeyError" if method == "pop" else "ValueError")
    return searches


def enum_search(node, key, enum, lineage, scopes, classes):
    """`Arrow[key]` goes by the members' names, and `Arrow(key)` by their values, if those are plain to see."""
    def listing(items):
        return ast.fix_missing_locations(ast.copy_location(ast.Tuple(items, ast.Load()), node))

    members = {name: value for name, value in classes.own[lineage[0]].items() if not name.startswith("_")}
    if isinstance(node, ast.Subscript):
        return Search(key, listing([ast.Constant(name) for name in members]), f"{ast.unparse(enum)}.__members__", "KeyError")
    if any(ast.unparse(base).endswith("StrEnum") for base in lineage[0].bases):
        members |= {name: ast.Constant(name.lower()) for name, value in members.items() if value and ast.unparse(value).endswith("auto()")}
    is_plain = not has_method(lineage, "_missing_", "__new__", "_generate_next_value_")
    is_plain &= all(isinstance(value, (ast.Constant, ast.Name, ast.Attribute)) for value in members.values())
    values = [value for value in members.values() if scopes.homes.get(value) is not lineage[0]]
    symbols = [classes.symbol(lineage[0], name) for name, value in members.items() if value in values]
    return Search(key, listing(values) if is_plain else None, ast.unparse(enum), "ValueError", symbols)


def catches_in(nodes):
    return [Catch(error, node.body[0].lineno, node.body[-1].end_lineno) for node in nodes for error in caught_by(node)]


def caught_by(node):
    """Returns the errors of a lookup that a `try` or a `with` catches."""
    match node:
        case ast.Try() | ast.TryStar():
            if ways_out(node.finalbody) or any(handler.type is None for handler in node.handlers):
                return list(LOOKUP_ERRORS)
            types = [handler.type for handler in node.handlers]
        case ast.With():
            types = [each for item in node.items if is_suppress(item.context_expr) for each in item.context_expr.args]
        case _:
            return []
    named = set(map(spelling, nodes_in(types)))
    return [error for error, classes in LOOKUP_ERRORS.items() if named & {*classes, "Exception", "BaseException"}]
