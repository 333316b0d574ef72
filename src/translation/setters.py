"""The assignments that run a property's setter."""
import ast

from .trees import nodes_in, spelling


class Setters:
    """The setters of the file's properties."""

    def __init__(self, nodes):
        self.properties = {}  # For each setter, its property's name.
        for node in nodes:
            if isinstance(node, ast.ClassDef):
                self.add_class(nodes_in(node.body))
        self.names = set(self.properties.values())

    def add_class(self, members):
        named = {}
        for node in members:
            match node:
                case ast.Assign(targets=[ast.Name(id=name)], value=ast.Call(func=ast.Name(id="property")) as call):
                    setters = call.args[1:2] + [each.value for each in call.keywords if each.arg == "fset"]
                    named |= {spelling(each): name for each in setters}
        for node in members:
            if isinstance(node, ast.FunctionDef):
                if name := node.name if ".setter" in map(spelling, node.decorator_list) else named.get(node.name):
                    self.properties[node] = name

    def may_run(self, target):
        """Whether this is an assignment to an attribute that has a property's name."""
        return isinstance(target, ast.Attribute) and isinstance(target.ctx, ast.Store) and target.attr in self.names
