"""Small questions about Python's nodes, which need no pass."""
import ast

FUNCTIONS = (ast.FunctionDef, ast.AsyncFunctionDef, ast.Lambda)
SCOPES = (ast.Module, ast.ClassDef, *FUNCTIONS)
COMPREHENSIONS = (ast.ListComp, ast.SetComp, ast.DictComp, ast.GeneratorExp)


def spelling(node):
    """Returns a name as it is, and an attribute with its dot but not its object."""
    return node.id if isinstance(node, ast.Name) else "." + node.attr if isinstance(node, ast.Attribute) else None


def children(node):
    """Like `ast.iter_child_nodes`, but quicker, and without the `Load` or `Store` that every name has."""
    found = []
    for field in node._fields:
        value = getattr(node, field, None)
        if isinstance(value, list):
            found += [each for each in value if isinstance(each, ast.AST)]
        elif field != "ctx" and isinstance(value, ast.AST):
            found.append(value)
    return found


def walk(node):
    """Returns a node and all that's in it, each before its parts."""
    return nodes_in([node], closed=())


def nodes_in(parents, closed=SCOPES):
    """Returns these nodes and all that's in them, but for the insides of those whose types are `closed`."""
    nodes = list(parents)
    for node in nodes:
        if not isinstance(node, closed):
            nodes += children(node)
    return nodes


def split_by_scope(scope):
    """Returns the parts of a scope's code that Python works out around it, and those that it does inside it."""
    if isinstance(scope, COMPREHENSIONS):
        first, *others = scope.generators
        results = [scope.key, scope.value] if isinstance(scope, ast.DictComp) else [scope.elt]
        return [first.iter], [first.target, *first.ifs, *others, *results]
    inside = [scope.body] if isinstance(scope, ast.Lambda) else scope.body
    inner = set(inside)
    return [part for part in children(scope) if part not in inner], inside


def assignments(scope):
    """Returns each name that's assigned in a module or a class, with its value if that's written beside it."""
    nodes, values = nodes_in(scope.body, SCOPES + COMPREHENSIONS), {}
    for node in nodes:
        match node:
            case ast.Assign(targets=[target]) | ast.AnnAssign(target=target):
                values[target] = node.value
    names = [node for node in nodes if isinstance(node, ast.Name) and isinstance(node.ctx, ast.Store)]
    return [(node.id, values.get(node)) for node in sorted(names, key=lambda node: (node.lineno, node.col_offset))]


def has_call(tree):
    return any(isinstance(node, ast.Call) for node in walk(tree))


def is_suppress(node):
    return isinstance(node, ast.Call) and spelling(node.func) in ("suppress", ".suppress")


def ways_out(block):
    """Returns each `return`, `break` and `continue` that leaves a block."""
    nodes = nodes_in(block)
    loops = [node for node in nodes if isinstance(node, (ast.While, ast.For, ast.AsyncFor))]
    looped = set(nodes_in(statement for loop in loops for statement in loop.body))
    jumps = [node for node in nodes if isinstance(node, (ast.Break, ast.Continue)) and node not in looped]
    return [node for node in nodes if isinstance(node, ast.Return)] + jumps
