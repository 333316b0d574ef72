"""Makes a Function of each `def` and `lambda`, and of the code outside them."""
import ast

from stet import Action, Function, Parameter, Statement

from .decorators import may_wrap
from .searches import catches_in
from .stops import stops_with_zero
from .translator import Translator, function_name, translator_for, unknown
from .trees import FUNCTIONS, SCOPES, children, nodes_in, spelling, split_by_scope, walk


def find_functions(parent, facts, owner, in_class, ancestors):
    for node in children(parent):
        if isinstance(node, ast.ClassDef):
            bases = [ancestors[name] for name in map(ast.unparse, node.bases) if name in ancestors]
            ancestors[node.name] = bases[0] if bases else node.name
            yield from find_functions(node, facts, ancestors[node.name], facts.classes.position(node), ancestors)
        elif isinstance(node, ast.Lambda):
            yield translate_function(node, facts, owner, in_class=None, is_conditional=False)
            yield from find_functions(node, facts, owner, None, ancestors)
        elif isinstance(node, FUNCTIONS):
            yield translate_function(node, facts, owner, in_class, is_conditional=not isinstance(parent, SCOPES))
            yield from find_functions(node, facts, node.name if in_class is None else owner, None, ancestors)
        else:
            yield from find_functions(node, facts, owner, in_class, ancestors)


def translate_function(node, facts, owner, in_class, is_conditional):
    translator, is_method = translator_for(node, facts), in_class is not None
    signature = node.args
    positional = signature.posonlyargs + signature.args
    fallbacks = [None] * (len(positional) - len(signature.defaults)) + signature.defaults
    lowered = lowered_by_one(node)
    parameters = [translator.parameter(*pair, lowered) for pair in zip(positional, fallbacks)]
    decorators = [ast.unparse(each) for each in node.decorator_list] if is_method else []
    if is_method and "staticmethod" not in decorators:
        del parameters[:1]
    if signature.vararg:
        parameters.append(Parameter(signature.vararg.arg, fallback=None, is_variadic=True, is_lowered_by_one=False))
    parameters += [translator.parameter(*pair, lowered) for pair in zip(signature.kwonlyargs, signature.kw_defaults)]

    line, own_nodes = node.lineno, nodes_in(split_by_scope(node)[1])
    changed = [each.name for each in parameters if each.name in translator.shared]
    body = [Statement(line, Action.set_local(name, unknown(line, name))) for name in changed]
    body_if_outermost = None
    if isinstance(node, ast.Lambda):
        body.append(Statement(line, Action.give(translator.expression(node.body))))
    else:
        if any(stops_with_zero(each, facts.stops) for each in own_nodes):
            body_if_outermost = body + Translator(facts, translator.shared, is_outermost=True).block(node.body)
        body += translator.block(node.body)
    return Function(
        name=function_name(node),
        line=line,
        owner=owner,
        in_class=in_class,
        is_property="property" in decorators,
        sets=facts.setters.properties.get(node),
        takes_self=is_method and not {"staticmethod", "classmethod"} & set(decorators),
        is_conditional=is_conditional,
        is_generator=yields(node),
        is_decorator=node in facts.decorators,
        decorators=[unknown(each.lineno, f"@{ast.unparse(each)}") for each in getattr(node, "decorator_list", []) if may_wrap(each)],
        parameters=parameters,
        body=body,
        body_if_outermost=body_if_outermost,
        lookups=translator.lookups(own_nodes),
        catches=catches_in(own_nodes),
    )


def find_top_level(tree, facts):
    """Returns the code outside any function, as one. Its variables are local, but for those that are shared or are settings."""
    shared = set(facts.changed)
    for node in nodes_in(tree.body, FUNCTIONS):
        if isinstance(node, FUNCTIONS):
            shared |= free_names(node)
        match node:
            case ast.Name(id=name) if name.isupper():
                shared.add(name)
            case ast.Assign([ast.Name(id=name)], ast.Constant()) | ast.AnnAssign(ast.Name(id=name), _, ast.Constant()) if name in facts.constants.values:
                shared.add(name)
            case ast.FunctionDef(name=name) | ast.ClassDef(name=name):
                shared.add(name)
    translator, own_nodes = Translator(facts, shared, is_outermost=True), nodes_in(tree.body)
    return Function(
        name="top_level", line=0, owner="", in_class=None, is_property=False, sets=None, takes_self=False,
        is_conditional=False, is_generator=False, is_decorator=False, decorators=[], parameters=[],
        body=translator.block(tree.body), body_if_outermost=None, lookups=translator.lookups(own_nodes), catches=catches_in(own_nodes),
    )


def free_names(function):
    nodes = walk(function)
    bound = {node.id for node in nodes if isinstance(node, ast.Name) and isinstance(node.ctx, ast.Store)}
    bound |= {node.arg for node in nodes if isinstance(node, ast.arg)}
    return {node.id for node in nodes if isinstance(node, ast.Name)} - bound


def yields(parent):
    inside = [node for node in children(parent) if not isinstance(node, FUNCTIONS)]
    return any(isinstance(node, (ast.Yield, ast.YieldFrom)) or yields(node) for node in inside)


def terms(node, sign=1):
    """Returns the parts of a sum, each with its sign."""
    match node:
        case ast.BinOp(left, ast.Add() | ast.Sub() as op, right) | ast.AugAssign(left, ast.Add() | ast.Sub() as op, right):
            return terms(left, sign) + terms(right, sign if isinstance(op, ast.Add) else -sign)
        case ast.UnaryOp(op=ast.USub()):
            return terms(node.operand, -sign)
    return [(sign, node)]


def lowered_by_one(function):
    """Returns the parameters that a function subtracts 1 from, directly or once they're in another variable."""
    nodes, found = nodes_in(children(function)), set()
    offsets = {node.arg: (node.arg, 0) for node in nodes if isinstance(node, ast.arg)}
    sums = [node for node in nodes if isinstance(node, (ast.BinOp, ast.Assign, ast.AugAssign))]
    for node in sorted(sums, key=lambda node: (node.end_lineno, node.end_col_offset, isinstance(node, ast.stmt))):
        parts = terms(node.value if isinstance(node, ast.Assign) else node)
        added = sum(sign * part.value for sign, part in parts if isinstance(part, ast.Constant) and isinstance(part.value, int))
        for parameter, offset in [offsets[spelling(part)] for sign, part in parts if sign > 0 and spelling(part) in offsets]:
            if offset + added == -1:
                found.add(parameter)
            match node:
                case ast.Assign(targets=[ast.Name(id=name)]) | ast.AugAssign(target=ast.Name(id=name)):
                    offsets[name] = (parameter, offset + added)
    return found
