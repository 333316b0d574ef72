// What the tests of several modules share.
import ./catalog { Catalog, Helper }
import ./flow { Parser }
import ./syntax { Python }
import ./tracer

// Reads a file whose helpers are `peek` and `advance`, and any `others`.
pub fn catalog_of(source: Str, others: [Helper] = []) -> Catalog {
  helpers: List<Helper> = [
    Helper { name: "peek", role: :peek },
    Helper { name: "advance", role: :consume },
  ]

  // The last line only sees to it that the file mentions both.
  Catalog(Python.parse("{source}\ndef __init__(): peek, advance"), helpers + others)
}

// Traces a file from its first function. It may also use `expect`, `accept` and `at_end`, unless it
// defines its own.
pub fn parser_of(source: Str) -> Parser {
  others: List<Helper> = [
    Helper { name: "expect", role: :consume },
    Helper { name: "accept", role: :accept },
    Helper { name: "at_end", role: :at_end },
  ]
  used = others.filter(helper => {
    source.contains("{helper.name}(") and not source.contains("def {helper.name}(")
  })

  tracer.trace_parser(catalog_of(source, used), [0], ["EOF"])
}
