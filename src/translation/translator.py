"""Rewrites Python's statements and expressions as those of syntax.stet."""
import ast
from copy import copy
from functools import reduce
from itertools import groupby

from stet import Action, Argument, Arm, Binding, Expression, ForLoop, Form, Literal, Lookup, Managed, Parameter, Statement

from .changes import changed_names
from .stops import stops_with_zero
from .trees import COMPREHENSIONS, children, has_call, is_suppress, nodes_in, walk, ways_out


def as_utf8(text):
    return text.encode(errors="backslashreplace").decode()


def function_name(node):
    return f"lambda_{node.lineno}_{node.col_offset}" if isinstance(node, ast.Lambda) else node.name


def literal(value):
    match value:
        case None:
            return Literal.null
        case bool():
            return Literal.boolean(value)
        case int() if abs(value) < 2**63:
            return Literal.number(value)
        case str():
            return Literal.string(as_utf8(value))
    return None


def unknown(line, source, statements=()):
    return Expression(line, source, Form.other(list(statements)))


def nothing(line):
    return Expression(line, "None", Form.literal(Literal.null))


def combined(kind, tests):
    return tests[0] if len(tests) == 1 else Expression(tests[0].line, "", kind(tests))


def item_at(whole, index):
    position = Expression(whole.line, str(index), Form.literal(Literal.number(index)))
    return Expression(whole.line, f"{whole.source}[{index}]", Form.item(whole, position))


def stash(value, position=0):
    """Returns a statement that evaluates `value` once, and an expression that stands for it afterwards."""
    name = f"({position}: {value.source})"
    return Statement(value.line, Action.set_local(name, value)), value._replace(form=Form.variable(name))


def is_plain_pairing(targets, values):
    return len(targets) == len(values) and not any(isinstance(each, ast.Starred) for each in targets + values)


def catches_all(handlers):
    may_raise = any(isinstance(node, (ast.Call, ast.Raise, ast.Assert)) for node in nodes_in(handlers))
    return not may_raise and any(handler.type is None for handler in handlers)


def translator_for(code, facts):
    return Translator(facts, changed_names(walk(code), facts.lent_lists))


class Translator:
    """Translates one function, the top level, or one constant's value."""

    def __init__(self, facts, shared, is_outermost=False):
        """`shared` has the names that aren't plain locals. In outermost code, a stop with status 0 is a return."""
        self.facts, self.shared, self.is_outermost = facts, shared, is_outermost

    def lookups(self, nodes):
        found = []
        for node in nodes:
            if search := self.facts.searches.get(node):
                listed = self.expression(search.table) if search.table else unknown(node.lineno, search.table_name)
                form = Form.member(self.expression(search.key), listed._replace(source=search.table_name))
                test = Expression(node.lineno, f"{ast.unparse(search.key)} in {search.table_name}", form)
                found.append(Lookup(line=node.lineno, source=ast.unparse(node), test=test, error=search.error, members=search.members))
        return found

    def parameter(self, node, fallback, lowered):
        return Parameter(node.arg, fallback and self.expression(fallback), is_variadic=False, is_lowered_by_one=node.arg in lowered)

    def block(self, nodes):
        return [statement for node in nodes for statement in self.statements(node)]

    def statements(self, node):
        def just(action):
            return [Statement(node.lineno, action)]

        match node:
            case ast.Expr() | ast.Return() if node.value in self.facts.stops:
                return just(self.stop(node.value))
            case ast.Expr(value=ast.Constant()):
                return []
            case ast.Assign(targets=[ast.Tuple(elts=targets)], value=ast.Tuple(elts=values)) if is_plain_pairing(targets, values):
                stashed = [stash(value, at) for at, value in enumerate(self.expressions(values))]
                pairs = zip(targets, (value for _, value in stashed))
                return [setup for setup, _ in stashed] + [each for pair in pairs for each in self.assign(*pair)]
            case ast.Assign(targets=[target]):
                return self.assign(target, self.expression(node.value))
            case ast.Assign():
                setup, value = stash(self.expression(node.value))
                return [setup] + [each for target in node.targets for each in self.assign(target, value)]
            case ast.AnnAssign():
                return self.assign(node.target, self.expression(node.value)) if node.value else []
            case ast.AugAssign(target=target) if self.facts.setters.may_run(target) and has_call(target):
                # The getter and the setter share one object.
                made, changed = self.expression(target.value), copy(node)
                changed.target = copy(target)
                changed.target.value = ast.copy_location(ast.Name(made.source, ast.Load()), target)
                self.facts.bindings[changed.target] = self.binding(target)
                return just(Action.set_local(made.source, made)) + self.statements(changed)
            case ast.AugAssign():
                return [self.store(node.target, self.expression(ast.copy_location(ast.BinOp(node.target, node.op, node.value), node)))]
            case ast.If():
                arms, rest = [], [node]
                while len(rest) == 1 and isinstance(rest[0], ast.If):
                    arms.append(Arm(self.expression(rest[0].test), self.block(rest[0].body)))
                    rest = rest[0].orelse
                return just(Action.decide(arms, self.block(rest)))
            case ast.Assert():
                return just(Action.decide([Arm(self.expression(node.test), [])], just(Action.reject)))
            case ast.Match():
                setup, subject = stash(self.expression(node.subject))
                patterns = [each for case in node.cases for each in walk(case.pattern)]
                has_one_class = len({ast.unparse(each.cls) for each in patterns if isinstance(each, ast.MatchClass)}) == 1
                return [setup] + just(Action.decide([self.case(subject, case, has_one_class) for case in node.cases], []))
            case ast.While():
                return just(Action.while_loop(self.expression(node.test), self.block(node.body), self.block(node.orelse)))
            case ast.For() | ast.AsyncFor():
                return [self.for_loop(node, self.block(node.body), self.block(node.orelse))]
            case ast.Try() | ast.TryStar():
                return [self.attempt(node)]
            case ast.With() | ast.AsyncWith():
                body = self.block(node.body)
                if handlers := [self.suppression(item.context_expr) for item in node.items if is_suppress(item.context_expr)]:
                    body = just(Action.attempt(body, handlers, []))
                for item in reversed(node.items):
                    body = just(Action.managed(Managed(self.expression(item.context_expr), self.enter(item), body)))
                return body
            case ast.Return():
                return just(Action.give(self.expression(node.value) if node.value else nothing(node.lineno)))
            case ast.Raise():
                return just(Action.reject)
            case ast.Break():
                return just(Action.leave_loop)
            case ast.Continue():
                return just(Action.next_turn)
            case ast.FunctionDef() | ast.AsyncFunctionDef() | ast.ClassDef():
                return []
            case ast.Delete():
                return [each for target in node.targets for each in self.assign(target, unknown(node.lineno, "del"))]
        return self.parts(node)

    def stop(self, call):
        return Action.give(nothing(call.lineno)) if self.is_outermost and stops_with_zero(call, self.facts.stops) else Action.reject

    def parts(self, node):
        return [self.evaluate(part) for part in children(node) if isinstance(part, ast.expr)]

    def evaluate(self, node):
        return Statement(node.lineno, Action.evaluate(self.expression(node)))

    def assign(self, target, value):
        line = target.lineno
        match target:
            case ast.Tuple() | ast.List():
                setup, whole = stash(value)
                return [setup] + [each for i, part in enumerate(target.elts) for each in self.assign(part, item_at(whole, i))]
            case ast.Starred():
                return self.assign(target.value, unknown(line, value.source))
            case ast.Subscript():
                # Python works out the value, and then where it goes.
                parts = [Statement(line, Action.evaluate(value))] + self.parts(target)
                return [self.store(target, unknown(line, value.source, parts))]
        is_evaluated = self.facts.setters.may_run(target) or not has_call(target)
        return [self.store(target, value)] + ([] if is_evaluated else self.parts(target))

    def store(self, target, value):
        """Evaluates nothing in `target`, but to call its setter. To change an item is to give its collection an unknown value."""
        line = target.lineno
        match target:
            case ast.Name() if target in self.facts.renamed:
                return Statement(line, Action.set_local(self.facts.renamed[target], value))
            case ast.Name(id=name) if name not in self.shared:
                return Statement(line, Action.set_local(name, value))
            case ast.Subscript():
                return self.store(target.value, unknown(line, value.source, [Statement(line, Action.evaluate(value))]))
            case ast.Attribute() if self.facts.setters.may_run(target):
                setup, kept = stash(value)
                setter = Expression(line, ast.unparse(target), Form.attribute(self.expression(target.value), f"{target.attr}="))
                call = Expression(line, f"{setter.source} = {value.source}", Form.call(setter, [Argument(None, False, kept)]))
                value = value._replace(form=Form.after([setup, Statement(line, Action.evaluate(call))], kept))
        return Statement(line, Action.set_shared(ast.unparse(target), value))

    def enter(self, item):
        if not item.optional_vars:
            return [self.evaluate(item.context_expr)]
        # The name is often given the object itself, but nothing more is known about its value.
        values = [self.expression(item.context_expr), unknown(item.context_expr.lineno, "with")]
        return [statement for value in values for statement in self.assign(item.optional_vars, value)]

    def attempt(self, node):
        """A `finally` that's left early catches every error, even one from a handler."""
        def attempted(*parts):
            return Statement(node.lineno, Action.attempt(*parts))

        body, cleanup = self.block(node.body + node.orelse), self.block(node.finalbody)
        handlers, leaving = [self.handler(handler) for handler in node.handlers], ways_out(node.finalbody)
        if self.is_outermost:
            leaving += [each for each in nodes_in(node.finalbody) if stops_with_zero(each.value if isinstance(each, ast.Expr) else each, self.facts.stops)]
        if not leaving or catches_all(node.handlers):
            return attempted(body, handlers, cleanup)
        caught = unknown(leaving[0].lineno, "finally")
        if node.finalbody[-1] in leaving:
            return attempted([attempted(body, handlers, [])] if handlers else body, [Arm(caught, [])], cleanup)
        raise_again = Statement(caught.line, Action.reject)
        return attempted([attempted(body, handlers, cleanup)], [Arm(caught, cleanup + [raise_again])], [])

    def handler(self, node):
        caught = f"except {ast.unparse(node.type)}" if node.type else "except"
        return Arm(unknown(node.lineno, caught), self.block(node.body))

    def suppression(self, call):
        return Arm(unknown(call.lineno, ast.unparse(call)), [])

    def for_loop(self, node, body, otherwise):
        line, name = node.target.lineno, f"({ast.unparse(node.target)})"
        setup = self.assign(node.target, Expression(line, ast.unparse(node.target), Form.variable(name)))
        return Statement(line, Action.for_loop(ForLoop(name, self.expression(node.iter), setup + body, otherwise)))

    def case(self, subject, node, has_one_class):
        guard = [self.expression(node.guard)] if node.guard else []
        return Arm(combined(Form.all_of, [self.pattern(subject, node.pattern, has_one_class)] + guard), self.block(node.body))

    def pattern(self, subject, node, has_one_class):
        """Returns the test that a `case` makes. All tokens are taken to have the shape of one that names a value."""
        line, source = node.lineno, f"{subject.source} matches {ast.unparse(node)}"
        always = Expression(line, "True", Form.literal(Literal.boolean(True)))
        has_shape = unknown(line, source, [Statement(line, Action.evaluate(subject))])
        names_value = any(isinstance(each, ast.MatchValue) for each in walk(node))

        def all_match(shape, pairs):
            return combined(Form.all_of, shape + [self.pattern(part, pattern, has_one_class) for part, pattern in pairs])

        match node:
            case ast.MatchValue():
                return Expression(line, source, Form.equal(subject, self.expression(node.value)))
            case ast.MatchSingleton():
                return Expression(line, source, Form.equal(subject, always._replace(form=Form.literal(literal(node.value)))))
            case ast.MatchOr():
                return combined(Form.any_of, [self.pattern(subject, each, has_one_class) for each in node.patterns])
            case ast.MatchAs():
                test = self.pattern(subject, node.pattern, has_one_class) if node.pattern else always
                if not node.name:
                    return test
                return Expression(line, source, Form.after([Statement(line, Action.set_local(node.name, subject))], test))
            case ast.MatchSequence() if not any(isinstance(each, ast.MatchStar) for each in node.patterns):
                shape = [] if names_value else [has_shape]
                return all_match(shape, ((item_at(subject, i), each) for i, each in enumerate(node.patterns)))
            case ast.MatchClass():
                callee = Expression(line, "isinstance", Form.variable("isinstance"))
                arguments = [Argument(None, False, each) for each in (subject, self.expression(node.cls))]
                shape = [] if names_value and has_one_class else [Expression(line, source, Form.call(callee, arguments))]
                fields = [Expression(line, f"{subject.source}.{name}", Form.attribute(subject, name)) for name in node.kwd_attrs]
                return all_match(shape, [*((item_at(subject, i), each) for i, each in enumerate(node.patterns)), *zip(fields, node.kwd_patterns)])
        return has_shape

    def expression(self, node):
        return Expression(node.lineno, ast.unparse(node), self.form(node), self.binding(node))

    def binding(self, node):
        return self.facts.bindings.get(node, Binding.unwritten)

    def expressions(self, nodes):
        return [self.expression(node) for node in nodes]

    def form(self, node):
        match node:
            case ast.Constant() if (value := literal(node.value)) is not None:
                return Form.literal(value)
            case ast.UnaryOp(op=ast.USub(), operand=ast.Constant(value=int(number))) if number < 2**63:
                return Form.literal(Literal.number(-number))
            case ast.Name():
                return Form.variable(self.facts.renamed.get(node, node.id))
            case ast.Lambda():
                return Form.variable(function_name(node))
            case ast.Attribute():
                return Form.attribute(self.expression(node.value), node.attr)
            case ast.Subscript():
                return Form.item(self.expression(node.value), self.expression(node.slice))
            case ast.Await():
                return self.form(node.value)
            case ast.Call() if node in self.facts.stops:
                return Form.other([Statement(node.lineno, self.stop(node))])
            case ast.Call(func=ast.Name(id="any" | "all" | "next" as name), args=[ast.GeneratorExp() as items, *rest]):
                return Form.other([*map(self.evaluate, rest), *self.search(name, items)])
            case ast.Call():
                return Form.call(self.expression(node.func), [self.argument(each) for each in node.args + node.keywords])
            case ast.Compare(ops=[ast.Eq() | ast.Is() | ast.In() | ast.NotEq() | ast.IsNot() | ast.NotIn() as operator]):
                return self.comparison(node, operator)
            case ast.UnaryOp(op=ast.Not()):
                return Form.negation(self.expression(node.operand))
            case ast.BoolOp():
                return (Form.all_of if isinstance(node.op, ast.And) else Form.any_of)(self.expressions(node.values))
            case ast.IfExp():
                return Form.conditional(*self.expressions([node.test, node.body, node.orelse]))
            case ast.List(elts=[]) | ast.Dict(keys=[]):
                return Form.other([])  # It's there to be filled, perhaps by some other function.
            case ast.Tuple() | ast.List():
                return self.listing(node.lineno, node.elts).form
            case ast.Set():
                return Form.distinct(self.listing(node.lineno, node.elts))
            case ast.Dict() if all(key and not has_call(key) for key in node.keys):
                keys = Expression(node.lineno, "", Form.distinct(self.listing(node.lineno, node.keys)))
                return Form.after([self.evaluate(value) for value in node.values], keys)
            case ast.Dict():
                return Form.other([self.evaluate(part) for pair in zip(node.keys, node.values) for part in pair if part])
            case ast.BinOp(op=ast.Add() | ast.BitOr()):
                both = Form.joined(self.expression(node.left), self.expression(node.right))
                return both if isinstance(node.op, ast.Add) else Form.distinct(Expression(node.lineno, "", both))
            case ast.NamedExpr():
                return Form.after(self.assign(node.target, self.expression(node.value)), self.expression(node.target))
            case _ if isinstance(node, COMPREHENSIONS):
                return Form.other(self.comprehension(node))
        return Form.other(self.parts(node))

    def listing(self, line, nodes):
        """Returns `(a, *b, c)` as `(a,) + b + (c,)`."""
        pieces = []
        for is_spread, run in groupby(nodes, lambda node: isinstance(node, ast.Starred)):
            if is_spread:
                pieces += self.expressions(node.value for node in run)
            else:
                pieces.append(Expression(line, "", Form.collection(self.expressions(run))))
        if not nodes or isinstance(nodes[0], ast.Starred):
            pieces.insert(0, Expression(line, "", Form.collection([])))
        return reduce(lambda left, right: Expression(line, "", Form.joined(left, right)), pieces)

    def argument(self, node):
        match node:
            case ast.keyword():
                return Argument(node.arg, node.arg is None, self.expression(node.value))
            case ast.Starred():
                return Argument(None, True, self.expression(node.value))
        return Argument(None, False, self.expression(node))

    def comparison(self, node, operator):
        is_negated = isinstance(operator, (ast.NotEq, ast.IsNot, ast.NotIn))
        kind = Form.member if isinstance(operator, (ast.In, ast.NotIn)) else Form.equal
        form = kind(self.expression(node.left), self.expression(node.comparators[0]))
        if not is_negated:
            return form
        opposite = {ast.NotEq: ast.Eq, ast.IsNot: ast.Is, ast.NotIn: ast.In}[type(operator)]()
        return Form.negation(Expression(node.lineno, ast.unparse(ast.Compare(node.left, [opposite], node.comparators)), form))

    def comprehension(self, node):
        body = [self.evaluate(part) for part in ([node.key, node.value] if isinstance(node, ast.DictComp) else [node.elt])]
        return self.loops(node, body, False)

    def search(self, name, node):
        """Returns the statements for `any`, `all` or `next`, which stop at the first item that settles them."""
        stop, test = [Statement(node.lineno, Action.leave_loop)], self.expression(node.elt)
        if name == "next":
            return self.loops(node, [self.evaluate(node.elt)] + stop, True)
        yes, no = (stop, []) if name == "any" else ([], stop)
        return self.loops(node, [Statement(node.lineno, Action.decide([Arm(test, yes)], no))], True)

    def loops(self, node, body, may_stop):
        for generator in reversed(node.generators):
            for test in reversed(generator.ifs):
                body = [Statement(test.lineno, Action.decide([Arm(self.expression(test), body)], []))]
            if may_stop and generator is not node.generators[0]:
                # Leaving an inner loop early leaves the outer one too.
                go_on, stop = (Statement(node.lineno, action) for action in (Action.next_turn, Action.leave_loop))
                body = [self.for_loop(generator, body, [go_on]), stop]
            else:
                body = [self.for_loop(generator, body, [])]
        return body
