// What a named helper means. Its code isn't traced, but is read once for a Signature, which is all
// that a call of it goes by.
part arguments, leniency, requests, side_conditions

import graph
import ./catalog { Calls, Catalog, Role }
import ./conditions { Note }
import ./constants
import ./fields { field_of }
import ./syntax { Argument, Expression, Function, Statement }
import ./tokens { TokenSet }
import ./values { Field, Value, Vocabulary }

// The defaults are what's assumed of a helper whose code isn't in the file.
pub type Signature {
  pub readonly role: Role,
  definition: Int? = none,
  usages: List<Usage> = [],  // For each parameter.

  // Its decorators and its settings, which every call has a note on.
  pub readonly notes: List<Note> = [],

  pub readonly compared_attributes: List<Text> = [],
  returned_field: Field? = Field.whole,  // It's none for something that's made from a text.

  // These are only for a helper that consumes.
  pub readonly is_lenient: Bool = false,  // It leaves a wrong token, and doesn't raise.
  gives_next_token: Bool = false,
}

// The signatures of all the named helpers.
pub type Signatures { defined: Map<Int, Signature>, assumed: List<Signature> }

pub fn Signatures.new(catalog: Catalog) -> Signatures {
  assumed = Role.all.map(role => Signature { role, is_lenient: role is :accept })
  var defined = Map<Int, Signature>()
  for id in 0..catalog.module.functions.size {
    if catalog.meaning_of_function(id) is :helper(role, _) {
      defined[id] = signature_of(catalog, role, id)
    }
  }

  Signatures { defined, assumed }
}

pub fn Signatures.get(self, role: Role, definition: Int?) -> read Signature {
  if definition is some(id) { @defined[id] } else { @assumed[Int(role)] }
}

fn signature_of(catalog: Catalog, role: Role, id: Int) -> Signature {
  function = catalog.function(id)
  decorators =
    function.decorators.map(each => Note { line: each.line, source: each.source, kind: :decorator })
  settings = side_conditions(catalog, id)
    .map(each => Note { line: each.line, source: each.source, kind: :in_helper })
  Signature {
    role,
    definition: id,
    usages: function.parameters.map(parameter => usage_of(catalog, id, parameter)),
    notes: decorators + settings,
    compared_attributes: compared_attributes(function),
    returned_field: fields.returned_by(catalog, id),
    is_lenient: role is :accept or role is :consume and is_lenient(catalog, id),
    gives_next_token: role is :consume | :accept and gives_next_token(catalog, id),
  }
}

// Whether the parameter at this position says which token is wanted.
pub fn Signature.names_token(self, slot: Int) -> Bool { @usages[slot].field is not none }

// Returns the attributes that a helper compares with something, as in `token.type == kind`.
fn compared_attributes(helper: Function) -> List<Text> {
  var names = List<Text>()
  syntax.walk(helper.body, part => {
    :expression(used) = part else return
    (:equal(left, _) | :member(left, _)) = used.form else return
    if left.form is :attribute(_, name) { names.push(name) }
  })

  names
}

// Whether a helper that consumes returns the token after the one that it read.
fn gives_next_token(catalog: Catalog, helper: Int) -> Bool {
  some(:give(value)) = catalog.function(helper).body.last()?.action else return false
  is_next_token(catalog, helper, value)
}

// Whether this is a peek at the next token, or at its text.
fn is_next_token(catalog: Catalog, helper: Int, value: Expression) -> Bool {
  if value.form is :variable(local) and catalog.is_local(local, helper) { return false }
  if value.form is :attribute(token, _) | :item(token, _)
      and field_of(catalog, helper, value) is :text
      and is_next_token(catalog, helper, token) {
    return true
  }

  (callee, arguments) = value.as_call()
  if catalog.named_role(callee.source) is not some(:peek) { return false }
  arguments.is_empty()
    or arguments is [Argument { value: Expression { form: :literal(:number(number)), .. }, .. }]
      and catalog.meaning(callee, helper, is_called: true) is :helper(_, some(peek))
      and number == first_number_at(catalog.function(peek), arguments)
}

fn first_number_at(peek: Function, arguments: [Argument]) -> Int {
  first_number(peek.parameters[peek.slots(arguments)[0] else return 0])
}
