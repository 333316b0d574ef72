// Goes from a parser's source to all that's found out about it.
part ambiguity

import ./beginnings { Beginning }
import ./catalog { Catalog, Helper }
import ./conditions { Note }
import ./examples { examples }
import ./flow { Parser }
import ./grammar { Grammar, marks, notes_in }
import ./influence
import ./plan { Plan }
import ./rules
import ./runs { Run }
import ./shadows { Shadow }
import ./structure
import ./syntax { Module, Python }
import ./tidy { tidy }
import ./tracer
import ./values { Ambiguity }

// What the user says about the parser.
pub data Hints { helpers: List<Helper>, starts: List<Text> = [], end_names: List<Text> = ["EOF"] }

// A rule has the same position in each of the first four of these.
pub data Recovery {
  parser: Parser,
  grammar: Grammar,
  beginnings: List<Beginning>,
  examples: List<List<Run>>,
  shadows: List<Shadow>,

  // The notes that have no mark in the grammar, by whether they may change another's answer.
  feeding: Set<Note> = Set(),
  idle: Set<Note> = Set(),

  // If the parser has ambiguous words, the rest has them resolved, and this has them kept.
  ambiguous: Box<Recovery>? = none,
}

pub fn recover(source: [u8], hints: Hints) -> Recovery {
  var catalog = catalog_of(Python.parse(source), hints.helpers)
  for rule in rules.outermost(catalog) { catalog.make_outermost(rule) }
  plan = Plan(catalog)
  starts = rules.starts(catalog, plan, hints.starts)
  first = Recovery(catalog, tracer.trace_parser(catalog, plan, starts, hints.end_names, :kept))
  if first.parser.ambiguous_words.is_empty() { return first }

  second = tracer.trace_parser(catalog, plan, starts, hints.end_names, resolve(first.parser))
  Recovery(catalog, second, ambiguous: Box.of(first))
}

fn Recovery.new(
  catalog: Catalog,
  take parser: Parser,
  take ambiguous: Box<Recovery>? = none,
) -> Recovery {
  rules.give_plain_names(edit parser.rules)
  of_rules = beginnings.of_rules(parser)
  var found = shadows.find_shadows(parser, of_rules)
  if ambiguous is some(first) { found.retain(shadow => first.value.confirms(parser, shadow)) }
  shadowed = shadows.dead_ends(found)
  grammar = tidy(structure.grammar_of(parser, shadowed), of_rules)
  var recovered = Recovery {
    parser,
    grammar,
    beginnings: of_rules,
    examples: examples(parser, grammar, shadowed),
    shadows: found,
    ambiguous,
  }

  recovered.sort_unmarked_notes(catalog)
  recovered
}

// A top level that only calls rules is left out altogether, so that it changes nothing.
fn catalog_of(take module: Module, helpers: [Helper]) -> Catalog {
  if not module.top_level.body.is_empty() {
    whole = tried_catalog(module, helpers, has_top_level: true)
    if tracer.is_top_level_reading(whole, Plan(whole)) { return whole }
  }

  tried_catalog(module, helpers, has_top_level: false)
}

// Only a trace can tell a constructor that reads from one that just loads the first token.
fn tried_catalog(take module: Module, helpers: [Helper], has_top_level: Bool) -> Catalog {
  var catalog = Catalog(module, helpers, has_top_level)
  if not catalog.on_trial.is_empty() {
    idle = tracer.idle_constructors(catalog, Plan(catalog))
    catalog.leave_out(idle)
  }

  catalog
}

fn Recovery.sort_unmarked_notes(edit self, catalog: Catalog) {
  claim every note in @idle {
    note.kind is not :settled | :in_helper | :decorator
      and every production in @grammar.productions { not marks(production.body, note) }
  }

  marked = Set.of(@grammar.productions.flat_map(each => notes_in(each.body)))
  notes = @notes().keys().filter(note => note.kind is not :settled)
  deciding = notes.filter(note => marked.has(note) or note.kind is :in_helper | :decorator)
  unmarked = Set.of(notes).difference(Set.of(deciding))
  @feeding = Set.of(influence.feeding(catalog, deciding, unmarked.keys()))
  @idle = unmarked.difference(@feeding)
}

// Returns the notes of all the rules, in the order of their lines.
pub fn Recovery.notes(self) -> Set<Note> {
  claim every rule in @parser.rules {
    every note in rule.notes { result.has(note) }
  }

  Set.of(@parser.rules.flat_map(rule => rule.notes).sorted_by(note => note.line))
}

// The starts come first, and then the rest as they're written in the parser. A rule that a
// decorator calls only looks like a start, unless there's no other.
pub fn Recovery.printing_order(self) -> List<Int> {
  productions = @grammar.productions
  is_aside = @parser.rules[..@parser.start_count].map(rule => rule.is_for_decorator)
  has_other = is_aside.has(false)
  List.filled_by(productions.size, rule => rule).sorted_by(rule => {
    (rule >= is_aside.size or has_other and is_aside[rule], productions[rule].line)
  })
}

pub fn Recovery.grammar_lines(self) -> List<Text> { @grammar.lines(@printing_order(), @notes()) }
