"""The functions and classes that are only there to wrap others."""
import ast
from collections import defaultdict

from .trees import FUNCTIONS, nodes_in, spelling, walk

PLAIN_DECORATORS = {
    "abstractmethod", "classmethod", "contextmanager", "final", "override", "property", "setter", "staticmethod", "wraps",
}


def may_wrap(decorator):
    return ast.unparse(decorator).split("(")[0].split(".")[-1] not in PLAIN_DECORATORS


def move_decorators(tree):
    """Rewrites `rule = starred(rule)` as a decorator, if both functions are in the file."""
    nodes = nodes_in([tree], (*FUNCTIONS, ast.expr))
    functions = {node.name for node in nodes if isinstance(node, ast.FunctionDef)}
    for scope in (node for node in nodes if isinstance(node, (ast.Module, ast.ClassDef))):
        defined = {}
        for node in list(scope.body):
            match node:
                case ast.FunctionDef():
                    defined[node.name] = node
                case ast.Assign([ast.Name(name)], ast.Call(ast.Name(wrapping) as decorator, [ast.Name(given)], [])):
                    if given == name and name in defined and wrapping in functions:
                        defined[name].decorator_list.insert(0, decorator)
                        scope.body.remove(node)


def find_decorators(nodes, scopes, classes):
    """Returns all that's in a function or a class that's only used as a decorator, or only by one to wrap with."""
    uses = defaultdict(list)
    heads = {getattr(each, "func", each) for node in nodes for each in getattr(node, "decorator_list", []) if may_wrap(each)}
    if not heads:
        return set()
    for node in nodes:
        if isinstance(node, ast.Attribute) or isinstance(node, ast.Name) and not scopes.is_local(node):
            uses[spelling(node)].append(node)
    owners = {inner: node for node in nodes if isinstance(node, ast.ClassDef) for inner in node.body}

    def uses_of(node):
        if not (own := owners.get(node)):
            return uses[node.name]
        named = [use for use in uses[node.name] if scopes.in_class[use] is own]
        return named + [use for use in uses[f".{node.name}"] if use not in heads or own in classes.of(use.value)]

    def calls_parameter(node):
        return any(isinstance(each, ast.Call) and scopes.homes.get(each.func) is node for each in walk(node))

    candidates = [node for node in nodes if isinstance(node, (ast.FunctionDef, ast.ClassDef))]
    candidates = [node for node in candidates if heads.intersection(uses_of(node)) or uses_of(node) and calls_parameter(node)]
    marked = set()
    while found := [node for node in candidates if node not in marked and (outer := set(uses_of(node)) - set(walk(node))) and outer <= heads | marked]:
        marked.update(*map(walk, found))
    return marked
