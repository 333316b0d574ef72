"""The file's constants, and what each name stands for."""
import ast
from collections import Counter, defaultdict
from itertools import product

from stet import Binding

from .changes import place_changed_by
from .classes import is_enum
from .trees import FUNCTIONS, assignments, nodes_in


class Constants:
    """Sorts what's assigned at the top level or in a class into `values`, which never change, and `variables`."""

    def __init__(self, tree, nodes, classes, lent_lists, changed):
        self.classes, self.changes = classes, find_changes(nodes, classes, lent_lists)

        # An enum's members are known by their names, whatever their values are.
        outermost = [node for node in nodes_in(tree.body, FUNCTIONS) if isinstance(node, ast.ClassDef) and not is_enum(node)]
        assigned = assignments(tree) + [(f"{node.name}.{name}", value) for node in outermost for name, value in assignments(node)]
        self.variables = {name for name in changed if name[0] != "."}
        self.variables |= {key for key, count in Counter(key for key, _ in assigned).items() if count > 1}
        self.variables |= {key for key, value in assigned if isinstance(value, (ast.IfExp, ast.BoolOp))}
        self.variables |= {f"{node.name}.{name}" for node in outermost for name in classes.own[node] if self.is_changed([node], name)}
        self.values = {key: value for key, value in assigned if value and key not in self.variables}

    def is_changed(self, owners, name):
        """A change to an object that isn't known may be to any."""
        return any(not changed or any(self.classes.are_related(*pair) for pair in product(changed, owners)) for changed in self.changes.get(name, []))

    def binding(self, key):
        return Binding.changing if key in self.variables else Binding.constant(key) if key in self.values else Binding.unwritten


def find_changes(nodes, classes, lent_lists):
    """Returns, for each attribute, the classes that its object may have at each place where it's changed."""
    changes = defaultdict(list)
    for node in nodes:
        if isinstance(changed := place_changed_by(node, lent_lists), ast.Attribute):
            changes[changed.attr].append(classes.of(changed.value))
    return changes


def find_bindings(tree, nodes, scopes, classes, constants):
    """Returns what each variable and attribute stands for."""
    defined = {node.name for node in nodes_in(tree.body) if isinstance(node, (ast.FunctionDef, ast.ClassDef))}
    written = {name for own in classes.own.values() for name in own}

    def of_variable(name, home):
        if isinstance(home, ast.ClassDef):
            return of_attribute([home], name)
        if not isinstance(home, ast.Module) and (name in constants.values or name in defined):
            return Binding.hiding
        return constants.binding(name)

    def of_attribute(possible, name):
        owners = {next((each for each in classes.lineages[node] if name in classes.own[each]), None) for node in possible} - {None}
        match list(owners):
            case [enum] if is_enum(enum):
                return Binding.member(classes.symbol(enum, name)) if name.isupper() and classes.enums_with[name] > 1 else Binding.unwritten
            case _ if len(owners) > 1 or constants.is_changed(possible, name):
                return Binding.changing
            case [owner]:
                return constants.binding(f"{owner.name}.{name}")
        return Binding.unwritten

    bindings = {}
    for node in nodes:
        match node:
            case ast.Attribute(value=ast.Name(id="self"), attr=name) if name not in written and not name.isupper():
                pass  # Most are like this, and nothing is known of them.
            case ast.Attribute():
                bindings[node] = of_attribute(classes.of(node.value), node.attr)
            case ast.Name():
                bindings[node] = of_variable(node.id, scopes.homes[node])
    return bindings
