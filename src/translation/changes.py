"""The names whose values change other than by a plain assignment."""
import ast
from collections import defaultdict

from .trees import has_call, spelling

MUTATORS = {
    "add", "append", "clear", "difference_update", "discard", "extend", "insert", "intersection_update", "pop",
    "popitem", "remove", "setdefault", "symmetric_difference_update", "update",
}


def object_changed_by(node):
    match node:
        case ast.Subscript(ctx=ast.Store() | ast.Del()):
            return node.value
        case ast.Call(func=ast.Attribute(value=receiver, attr=method)) if method in MUTATORS:
            return receiver
    return None


def place_changed_by(node, lent_lists):
    is_assigned = isinstance(node, ast.Attribute) and not isinstance(node.ctx, ast.Load)
    return node if is_assigned or node in lent_lists else object_changed_by(node)


def changed_names(nodes, lent_lists):
    """Returns the names whose values may change other than by a plain assignment in their own scope."""
    names = set()
    for node in nodes:
        names.update(node.names if isinstance(node, (ast.Global, ast.Nonlocal)) else [spelling(place_changed_by(node, lent_lists))])
    return names - {None}


def is_mutable_list(node):
    match node:
        case ast.List(elts=[_, *_]) | ast.Set() | ast.Dict(keys=[_, *_]):
            return True
        case ast.Call(func=ast.Name(id="list" | "set"), args=[items]):
            return not has_call(items)
    return False


def find_lent_lists(nodes):
    """Returns each place where a list that's written in the file is given a name under which it's changed."""
    signatures, pairs = defaultdict(list), []
    for node in nodes:
        if isinstance(node, ast.FunctionDef):
            signatures[node.name].append([each.arg for each in node.args.args if each.arg not in ("self", "cls")])
    for node in nodes:
        match node:
            case ast.Assign(targets=[target]) | ast.AnnAssign(target=target):
                pairs.append((node.value, spelling(target)))
            case ast.Call(func=ast.Name(id=name) | ast.Attribute(attr=name)) if name in signatures:
                pairs += [pair for parameters in signatures[name] for pair in zip(node.args, parameters)]
                pairs += [(keyword.value, keyword.arg) for keyword in node.keywords]

    changed = {spelling(object_changed_by(node)) for node in nodes} - {None}
    while more := {spelling(value) for value, name in pairs if name in changed} - changed - {None}:
        changed |= more
    lists = {name for value, name in pairs if is_mutable_list(value)} - {None}
    return {value for value, name in pairs if name in changed and spelling(value) in lists}
