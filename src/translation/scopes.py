"""Whose variable each name is, by Python's rules of scope."""
import ast

from .trees import COMPREHENSIONS, FUNCTIONS, SCOPES, children, nodes_in, spelling, split_by_scope, walk


class Scopes:
    """Gives each name the scope whose variable it is, in `homes`, and the class that it's written in, in `in_class`."""

    def __init__(self, tree):
        self.homes, self.in_class = {}, {}
        pending = [(tree, [])]
        for node, scopes in pending:
            if isinstance(node, SCOPES + COMPREHENSIONS):
                around, inside = split_by_scope(node)
                inner = [(node, names_bound_by(node))] + scopes
                pending += [(part, scopes) for part in around] + [(part, inner) for part in inside]
            elif isinstance(node, ast.Name):
                self.homes[node] = next((scope for at, (scope, bound) in enumerate(scopes) if node.id in bound and is_seen(node, scope, at)), tree)
                self.in_class[node] = next((scope for scope, _ in scopes if isinstance(scope, ast.ClassDef)), None)
            else:
                pending += [(part, scopes) for part in children(node)]

    def key(self, node):
        """Returns what's the same for each use of one variable, or of any attribute with one name."""
        return (self.homes[node], node.id) if isinstance(node, ast.Name) else spelling(node)

    def is_local(self, node):
        return isinstance(self.homes.get(node), FUNCTIONS)


def names_bound_by(scope):
    if isinstance(scope, COMPREHENSIONS):
        return {node.id for each in scope.generators for node in walk(each.target) if isinstance(node, ast.Name)}
    nodes, bound = nodes_in(split_by_scope(scope)[1]), set()
    looped = {inner for node in nodes if isinstance(node, ast.comprehension) for inner in walk(node.target)}
    for node in nodes + (nodes_in([scope.args]) if isinstance(scope, FUNCTIONS) else []):
        match node:
            case ast.Name(id=name, ctx=ast.Store()) | ast.arg(arg=name) if node not in looped:
                bound.add(name)
            case ast.ExceptHandler(name=str(name)) | ast.MatchAs(name=str(name)) | ast.MatchStar(name=str(name)):
                bound.add(name)
    return bound - {name for node in nodes if isinstance(node, (ast.Global, ast.Nonlocal)) for name in node.names}


def is_seen(name, scope, distance):
    """A class's variable is only seen directly in its body, after a statement that gives it a value."""
    if not isinstance(scope, ast.ClassDef) or distance == 0 and isinstance(name.ctx, ast.Store):
        return True
    earlier = (each for each in scope.body if (each.end_lineno, each.end_col_offset) <= (name.lineno, name.col_offset))
    return distance == 0 and any(spelling(node) == name.id and isinstance(node.ctx, ast.Store) for node in nodes_in(earlier))


def find_renamed(nodes, scopes):
    """Returns a new name for each use of a comprehension's variable that would clash, since that's traced in its function."""
    renamed = {}
    if not any(isinstance(node, COMPREHENSIONS) for node in nodes):
        return renamed
    for scope in (node for node in nodes if isinstance(node, (ast.Module, *FUNCTIONS))):
        inside = nodes_in(children(scope))
        homes = {node: scopes.homes[node] for node in inside if isinstance(node, ast.Name)}
        taken = {node.id for node, home in homes.items() if not isinstance(home, COMPREHENSIONS)}
        taken |= {node.arg for node in inside if isinstance(node, ast.arg)}
        for node, home in homes.items():
            if isinstance(home, COMPREHENSIONS) and node.id in taken:
                renamed[node] = f"{node.id} at {home.lineno}:{home.col_offset}"
    return renamed
