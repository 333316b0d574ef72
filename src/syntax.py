"""The Python side of syntax.stet. The package `translation` rewrites Python's many constructs as a few, and runs none of them."""
import ast
import builtins
import warnings
from collections import deque

from stet import Action, Form, Module, NotPython

from translation.decorators import move_decorators
from translation.facts import Facts
from translation.functions import find_functions, find_top_level
from translation.translator import as_utf8, translator_for

BUILT_INS = dir(builtins) + [f".{name}" for kind in (deque, dict, list, set, str) for name in dir(kind)]

# A result can only be handed to Stet if its records, cases and lists nest a little less than 256 deep.
DEEPEST = 240


def parse(source):
    try:
        with warnings.catch_warnings(action="ignore"):
            tree = ast.parse(source)
        move_decorators(tree)
        facts = Facts(tree)
        constants = {key: translator_for(value, facts).expression(value) for key, value in facts.constants.values.items()}
        functions = list(find_functions(tree, facts, owner="", in_class=None, ancestors={}))
        top_level = find_top_level(tree, facts)
        for part in [*functions, *constants.values(), *top_level.body]:
            if depth(part) > DEEPEST:
                raise NotPython(part.line, "this definition is nested too deeply")
        return Module(
            functions=functions, top_level=top_level, constants=constants, variables=sorted(facts.constants.variables),
            enum_members=facts.classes.enum_members(), imports=facts.imports, built_ins=BUILT_INS,
            classes=list(facts.classes.records.values()),
        )
    except SyntaxError as error:
        raise NotPython(error.lineno or None, as_utf8(error.msg)) from None
    except ValueError as error:
        raise NotPython(None, as_utf8(str(error))) from None
    except (RecursionError, MemoryError):
        raise NotPython(None, "it's nested too deeply for Python to read") from None


def depth(value):
    if isinstance(value, (tuple, list)):
        return 1 + max(map(depth, value), default=0)
    if isinstance(value, (Action, Form)):
        return 1 + max((depth(getattr(value, field)) for field in getattr(value, "__match_args__", ())), default=0)
    return 0
