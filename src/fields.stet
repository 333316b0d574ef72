// Which field of a token an expression stands for, in a named helper's code, which isn't traced.
// Only signatures.stet asks.
import ./catalog { Catalog }
import ./syntax { Expression }
import ./values { Field }

// One thing that an expression's value may be. Whatever isn't known is taken for a whole token.
type Origin =
  | field(Field)
  | stand_in      // A literal or a kind's name, which is given where there's no token.
  | changed_text  // As in `token.text.lower()`.

// Returns the field that a named helper gives. It's none for something that's made from a text.
pub fn returned_by(catalog: Catalog, helper: Int) -> Field? {
  found = results_of(catalog, helper, [])
  real = found.filter(origin => origin is not :stand_in)
  if not real.any(origin => origin is :field(:text) | :changed_text) { return Field.whole }
  if not real.all(origin => origin is :field(:text)) { return none }
  if found.has(:stand_in) { Field.text_or_none } else { Field.text }
}

// A kind that's reached by way of a variable or a call counts as the token itself, as it does
// where a rule asks a peek for it.
pub fn field_of(catalog: Catalog, within: Int, value: Expression) -> Field {
  real = origins(catalog, within, value, []).filter(origin => origin is not :stand_in)
  if not real.is_empty() and real.all(origin => origin is :field(:text)) { return :text }
  if real is [:field(:kind)] and value.form is :attribute(_, _) { :kind } else { :whole }
}

pub fn may_be_kind(catalog: Catalog, within: Int, value: Expression) -> Bool {
  origins(catalog, within, value, []).has(:field(:kind))
}

// A parser may have one peek for each field, such as `self.type` and `peek_value()`.
pub fn is_named_for_text(peek: Expression) -> Bool {
  values.field_named(peek.source.split_in(name_separators).last() else "") is some(:text)
}

const name_separators = ascii_set("._")

// Something whose values are being followed.
type Followed = local(function: Int, Text) | result(function: Int)
type Pending = List<Followed>

fn results_of(catalog: Catalog, id: Int, pending: Pending) -> List<Origin> {
  function = catalog.function(id)
  found = follow(catalog, id, :result(id), function.results(), pending)
  may_fall_through = function.body.last()?.action is some(:decide(_, []))
  if may_fall_through { found + [Origin.stand_in] } else { found }
}

// `given` has the values that `next` is given.
fn follow(
  catalog: Catalog,
  within: Int,
  next: Followed,
  given: [Expression],
  pending: Pending,
) -> List<Origin> {
  if given.is_empty() or pending.has(next) { return [:field(:whole)] }
  followed = pending + [next]
  given.flat_map(value => origins(catalog, within, value, followed))
}

fn origins(catalog: Catalog, within: Int, value: Expression, pending: Pending) -> List<Origin> {
  (callee, arguments) = value.as_call()
  is_call = value.form is :call(_, _)
  meaning = catalog.meaning(callee, within, is_called: is_call)
  if meaning is :helper(:peek, _) and is_named_for_text(callee) { return [:field(:text)] }
  if arguments is [only] and is_text(catalog, within, only.value, pending)
      or is_call
        and callee.form is :attribute(text, _)
        and is_text(catalog, within, text, pending) {
    return [:changed_text]
  }

  // A lexer in another class makes whole tokens.
  if meaning is :helper(_, some(id)) | :function(id)
      and (meaning is :helper(_, _)
        or catalog.function(id).owner == catalog.function(within).owner) {
    return results_of(catalog, id, pending)
  }

  match value.form {
    :literal(_) => [:stand_in]
    :variable(name) if catalog.is_local(name, within) => follow(
      catalog,
      within,
      :local(within, name),
      catalog.function(within).values_of(name),
      pending,
    )
    :variable(name) | :attribute(_, name) if syntax.is_in_capitals(name) => [:stand_in]
    :attribute(object, "symbol") if object.source == "self" => [:field(:whole)]  // The next token.
    :attribute(object, "name" | "value")
      if origins(catalog, within, object, pending) is [:field(:kind)] => [:field(:kind)]
    :attribute(_, name) => [:field(values.field_named(name) else :whole)]
    :item(_, index) if index.source is "0" | "1" => [
      :field(values.field_named(index.source) else :whole),
    ]
    :conditional(_, yes, no) =>
      origins(catalog, within, yes, pending) + origins(catalog, within, no, pending)
    :all_of([.., last]) => origins(catalog, within, last, pending) + [Origin.stand_in]
    :any_of(parts) => parts.flat_map(part => origins(catalog, within, part, pending))
    else => [:field(:whole)]
  }
}

// The parser's own `self.text` is its whole input.
fn is_text(catalog: Catalog, within: Int, value: Expression, pending: Pending) -> Bool {
  value.source != "self.text"
    and origins(catalog, within, value, pending).any(each => each is :field(:text) | :changed_text)
}
