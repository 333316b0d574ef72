// What the tests of several modules share.
import ./catalog { Catalog, Helper }
import ./flow { Parser }
import ./plan { Plan }
import ./recovery { Hints, Recovery }
import ./syntax { Python }
import ./tracer

// The added line only sees to it that the file mentions both of the usual helpers.
fn whole_file(source: Str) -> Text { "{source}\ndef __init__(): peek, advance" }

fn usual_helpers() -> List<Helper> {
  [Helper { name: "peek", role: :peek }, Helper { name: "advance", role: :consume }]
}

// A sample may also use `expect`, `accept` and `at_end`, or define its own.
fn helpers_of(source: Str) -> List<Helper> {
  others: List<Helper> = [
    Helper { name: "expect", role: :consume },
    Helper { name: "accept", role: :accept },
    Helper { name: "at_end", role: :at_end },
  ]
  usual_helpers() + others.filter(helper => {
    source.contains("{helper.name}(") and not source.contains("def {helper.name}(")
  })
}

pub fn catalog_of(source: Str, others: [Helper] = []) -> Catalog {
  Catalog(Python.parse(whole_file(source)), usual_helpers() + others)
}

// Traces a file from its first function.
pub fn parser_of(source: Str) -> Parser {
  catalog = Catalog(Python.parse(whole_file(source)), helpers_of(source))
  tracer.trace_parser(catalog, Plan(catalog), [0], ["EOF"])
}

pub fn recovery_of(source: Str) -> Recovery {
  recovery.recover(whole_file(source), Hints { helpers: helpers_of(source) })
}

// For a sample whose helpers have other names.
pub fn recovery_with(source: Str, peek: Str, consume: Str) -> Recovery {
  helpers: List<Helper> = [
    Helper { name: peek, role: :peek },
    Helper { name: consume, role: :consume },
  ]
  recovery.recover(source, Hints { helpers })
}

pub fn grammar_of(source: Str) -> Text { grammar_in(recovery_of(source)) }

pub fn grammar_in(recovered: Recovery) -> Text {
  order = List.filled_by(recovered.grammar.productions.size, rule => rule)
  recovered.grammar.lines(order, recovered.notes()).join("\n")
}
