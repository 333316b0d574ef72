"""The calls that stop the program."""
import ast

from .trees import SCOPES, children, nodes_in

STOPS = {"quit", "exit", "sys.exit", "os._exit", "os.abort"}


def find_stops(scope, outer):
    """Returns each call that stops the program. `outer` has what names stand for, or "" if they're the file's own."""
    nodes, meanings, aliases = nodes_in(children(scope)), dict(outer), set()

    def meaning(node):
        match node:
            case ast.Name(id=name):
                return meanings.get(name, name)
            case ast.Attribute(value=ast.Name() as module):
                return f"{meaning(module)}.{node.attr}"
        return ""

    for node in nodes:
        match node:
            case ast.Import():
                meanings |= {each.asname: each.name for each in node.names if each.asname}
            case ast.ImportFrom(module="os" | "sys"):
                meanings |= {each.asname or each.name: f"{node.module}.{each.name}" for each in node.names}
            case ast.Assign(targets=[ast.Name() as target]) if meaning(node.value) in STOPS:
                meanings[target.id] = meaning(node.value)
                aliases.add(target)
            case ast.Name(id=name, ctx=ast.Store()) | ast.arg(arg=name) | ast.FunctionDef(name=name) if node not in aliases:
                meanings[name] = ""
    stops = set()
    for node in nodes:
        if isinstance(node, ast.Call) and meaning(node.func) in STOPS:
            stops.add(node)
        elif isinstance(node, SCOPES):
            stops |= find_stops(node, outer if isinstance(scope, ast.ClassDef) else meanings)
    return stops


def stops_with_zero(node, stops):
    match node:
        case ast.Call(args=[status], keywords=[]) | ast.Call(args=[], keywords=[ast.keyword(value=status)]) if node in stops:
            return ast.unparse(status) == "0"
    return False
