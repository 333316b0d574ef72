"""Runs the passes that look at the whole file, before any of it is translated."""
import ast
from typing import NamedTuple

from .bindings import Constants, find_bindings
from .changes import changed_names, find_lent_lists
from .classes import Classes
from .decorators import find_decorators
from .scopes import Scopes, find_renamed
from .searches import find_searches
from .setters import Setters
from .stops import find_stops
from .trees import walk


class Facts(NamedTuple):
    """What's found out about a file before it's translated. Places in it are known by Python's nodes."""
    imports: list
    lent_lists: set  # The places where a list is given a name under which it's changed.
    changed: set  # The names that anything changes other than by a plain assignment.
    stops: set  # The calls that stop the program.
    setters: Setters
    renamed: dict  # A new name for each comprehension's variable that needs one.
    classes: Classes
    constants: Constants
    bindings: dict  # What each variable and attribute stands for. One that's left out is `Binding.unwritten`.
    searches: dict  # The Search for each lookup.
    decorators: set  # All that's in a decorator.


def find_facts(tree):
    """Each pass is handed the results that it needs, and none of them changes the tree."""
    nodes = walk(tree)
    lent_lists = find_lent_lists(nodes)
    changed = changed_names(nodes, lent_lists)
    scopes = Scopes(tree)
    classes = Classes(nodes, scopes)
    constants = Constants(tree, nodes, classes, lent_lists, changed)
    return Facts(
        imports=[(node.asname or node.name).split(".")[0] for node in nodes if isinstance(node, ast.alias)],
        lent_lists=lent_lists,
        changed=changed,
        stops=find_stops(tree, {}),
        setters=Setters(nodes),
        renamed=find_renamed(nodes, scopes),
        classes=classes,
        constants=constants,
        bindings=find_bindings(tree, nodes, scopes, classes, constants),
        searches=find_searches(nodes, scopes, classes),
        decorators=find_decorators(nodes, scopes, classes),
    )
