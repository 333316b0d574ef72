"""Runs the passes that look at the whole file, before any of it is translated."""
import ast

from .bindings import Constants, find_bindings
from .changes import changed_names, find_lent_lists
from .classes import Classes
from .decorators import find_decorators
from .scopes import Scopes, find_renamed
from .searches import find_searches
from .setters import Setters
from .stops import find_stops
from .trees import walk


class Facts:
    """What's found out about a file. Each pass is handed the results that it needs, and none of them changes the tree."""

    def __init__(self, tree):
        nodes = walk(tree)
        scopes = Scopes(tree)
        self.imports = [(node.asname or node.name).split(".")[0] for node in nodes if isinstance(node, ast.alias)]
        self.stops = find_stops(tree, {})
        self.setters = Setters(nodes)
        self.lent_lists = find_lent_lists(nodes)
        self.changed = changed_names(nodes, self.lent_lists)
        self.renamed = find_renamed(nodes, scopes)
        self.classes = Classes(nodes, scopes)
        self.constants = Constants(tree, nodes, self.classes, self.lent_lists, self.changed)
        self.bindings = find_bindings(tree, nodes, scopes, self.classes, self.constants)
        self.searches = find_searches(nodes, scopes, self.classes)
        self.decorators = find_decorators(nodes, scopes, self.classes)
