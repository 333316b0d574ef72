// Which functions a parser starts from, and what its rules are called.
import graph
import ./catalog { Catalog }
import ./flow { Rule }
import ./plan { Plan }
import ./values

pub type StartError = no_rules | no_such_rule(Text)

// Returns the functions with these names. With no names, it returns the rules that no other rule
// calls, and then the first of any that only call each other.
pub fn starts(catalog: Catalog, plan: Plan, names: [Text]) -> List<Int> {
  rules = all_rules(catalog)
  if rules.is_empty() { fail StartError.no_rules }

  var found = List<Int>()
  for name in names {
    named = rules.last_where(id => catalog.function(id).name == name)
      else rules.last_where(id => short_name(catalog.function(id).name) == name)
    found.push(named else fail StartError.no_such_rule(name))
  }

  if not names.is_empty() { return found }

  called = Set.of(rules.flat_map(id => catalog.callees(id)))
  var reached = Set<Int>()
  proper = rules.filter(
    id => plan.treatments[id] is :rule or is_dispatcher(catalog, id) and not called.has(id)
  )
  candidates = if proper.is_empty() { rules } else { proper }
  for id in candidates.filter(id => not called.has(id)) + candidates {
    if reached.has(id) { continue }
    found.push(id)
    more =
      graph.reachable([id], each => catalog.callees(each).filter(next => not reached.has(next)))
    reached.add_all(more)
  }

  found
}

// Returns the rules that no other rule calls, itself or by way of a constructor or a decorator.
pub fn outermost(catalog: Catalog) -> List<Int> {
  rules = all_rules(catalog)
  directly = rules.flat_map(id => catalog.callees(id)) + catalog.called_by_decorators.keys()
  called = graph.reachable(directly, each => catalog.callees(each))
  rules.filter(id => not called.has(id))
}

fn all_rules(catalog: Catalog) -> List<Int> {
  List.filled_by(catalog.effects.size, id => id).filter(id => is_rule(catalog, id))
}

// A constructor is written out where its object is made, and a decorator is a note.
fn is_rule(catalog: Catalog, id: Int) -> Bool {
  (catalog.effects[id] is :consumes or is_dispatcher(catalog, id) or id == catalog.top_level)
    and catalog.meaning_of_function(id) is :function(_)
    and not catalog.is_constructor(id)
    and not catalog.function(id).is_decorator
}

// Whether it looks at a token, and then makes a call that can't be traced, as with `getattr`.
fn is_dispatcher(catalog: Catalog, id: Int) -> Bool {
  catalog.uses[id].has(:untraceable) and catalog.uses[id].any(use => use is :helper(:peek, _))
}

pub fn short_name(name: Str) -> Str {
  short = name.trim_prefix("_").trim_prefix("parse_")
  if short.is_empty() or short[0].is_digit() { name } else { short }
}

// Drops the `parse_` from each name where that's safe, and sees that no rule looks like another
// rule or like a kind of token.
pub fn give_plain_names(edit rules: List<Rule>) {
  var taken = Set.of(rules.map(rule => rule.name)), counts = Map<Text, Int>()
  kinds = Set.of(rules.flat_map(kinds_tested_in))
  for edit rule in rules {
    short: Text = short_name(rule.name)
    if taken.add(short) { rule.name = short }
    counts.increment(rule.name)
    count = counts[rule.name]
    if values.is_kind_name(rule.name) or kinds.has(rule.name) { rule.name += "()" }
    if count > 1 { rule.name += "#{count}" }
  }
}

// A kind that's a class, as in `isinstance(peek(), Number)`, needn't be in capitals.
fn kinds_tested_in(rule: Rule) -> List<Text> { rule.tested_sets().flat_map(set => set.kinds()) }
