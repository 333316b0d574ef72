part of catalog

// How values get from one name to another. holders.stet follows parsers along these ways, and
// token_lookups.stet follows tokens.

// Somewhere that a value can be.
type Cell =
  | local(function: Int, Text)
  | shared(Text)  // A global, or an attribute with its dot.
  | object(class: Int)  // That class's `self`.
  | argument(Int)  // What's passed at that position to any function that's itself passed around.
  | result(function: Int)
  | input  // What a named helper takes its tokens from.

// Calls `visit` with each value that this part of a function assigns or passes, and where it goes.
fn Catalog.for_each_transfer(self, part: Part, within: Int, visit: fn(Expression, [Cell])) {
  match part {
    :statement(Statement { action: :set_local(name, value), .. }) =>
      visit(value, [:local(within, name)])
    :statement(Statement { action: :set_shared(target, value), .. }) =>
      visit(value, @cells_named(syntax.last_part(target), within))
    :expression(Expression { form: :call(callee, written), .. }) if not written.is_empty() => {
      arguments = @passed(callee, written, within)
      for id in @functions_entered(callee, within) {
        function = @function(id)
        for at, slot in function.slots(arguments) {
          name = function.parameters[slot else continue].name
          visit(arguments[at].value, [:local(id, name)])
        }
      }
    }
    else => {}
  }
}

// Returns the functions that may get a call's arguments, but for a named helper.
fn Catalog.functions_entered(self, callee: Expression, within: Int) -> List<Int> {
  if @class_named(callee, within) is some(class) {
    return ["__init__"].filter_map(name => @method_of(class, name))
  }

  var found = @rivals(callee, within, is_called: true)
  if @meaning(callee, within, is_called: true) is :function(id) { found.push(id) }
  found
}

// Returns the cells whose values an expression may have, or have as its items.
fn Catalog.cells_in(self, value: Expression, within: Int) -> List<Cell> {
  match value.form {
    _ if is_super(value) => @cells_named("self", within)
    :variable(name) => @cells_named(name, within)
    :attribute(_, name) => [:shared(".{name}")]
    :after(_, inner) => @cells_in(inner, within)
    :conditional(_, yes, no) => @cells_in(yes, within) + @cells_in(no, within)
    :any_of(parts) | :collection(parts) => parts.flat_map(part => @cells_in(part, within))
    else => []
  }
}

fn Catalog.cells_named(self, name: Str, within: Int) -> List<Cell> {
  if @is_local(name, within) { return [:local(@original_of(within), name)] }
  function = @function(within)
  class = function.in_class else @classes_by_name.get(function.owner)
  if name is "self" | "cls" and class is some(own) { return [:object(own)] }
  outer = (@by_name.get(function.owner) else []).filter(id => @is_local(name, id))
  if outer.is_empty() { [:shared(name)] } else { outer.map(id => Cell.local(id, name)) }
}
