// What the tests of several modules share.
import ./catalog { Catalog, Helper }
import ./syntax { Python }

// Reads a file whose helpers are `peek` and `advance`, and any `others`.
pub fn catalog_of(source: Str, others: [Helper] = []) -> Catalog {
  helpers: List<Helper> = [
    Helper { name: "peek", role: :peek },
    Helper { name: "advance", role: :consume },
  ]

  // The last line only sees to it that the file mentions both.
  Catalog(Python.parse("{source}\ndef __init__(): peek, advance"), helpers + others)
}
