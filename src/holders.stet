part of catalog

// Which names hold a parser. One does if a helper is used on it, if its value goes on to such a
// name, or if it's given the value of another that does.

// Where the values in a file come from and go to, and the names that helpers are used on.
type Handling {
  sources: Links<Cell> = Links {},
  targets: Links<Cell> = Links {},
  used: Set<Cell> = Set(),
  captured: Set<Cell> = Set(),
}

fn Handling.pass(edit self, from: [Cell], to: [Cell]) {
  @sources.add(to, from)
  @targets.add(from, to)
}

fn Catalog.find_holders(edit self) {
  var handling = Handling {}
  for at, class in @module.classes {
    handling.pass([:object(at)], class.lineage.map(ancestor => Cell.object(ancestor)))
  }

  for id, function in @module.functions {
    if @roles.has(id) and function.in_class is some(class) { handling.used.add(:object(class)) }
    syntax.walk(function.body, part => {
      @for_each_transfer(part, id, (value, cells) => handling.pass(@cells_in(value, id), cells))
      if part is :expression(used) { @add_handling(edit handling, used, id) }
    })
  }

  @read_from = handling.sources.reached_from(handling.used.keys())
  @holders = handling.targets.reached_from(@read_from.keys())
  @captured = handling.captured
}

fn Catalog.add_handling(self, edit handling: Handling, used: Expression, within: Int) {
  if used.form is :variable(name) and not @is_local(name, within) {
    handling.captured.extend(@cells_named(name, within))
  }

  if used.form is :attribute(object, _) and @meaning(used, within, false) is :helper(_, _) {
    handling.used.extend(@cells_in(object, within) + @owner_of(object, within))
  }

  :call(callee, written) = used.form else return
  arguments = @passed(callee, written, within)
  meaning = @meaning(callee, within, is_called: true)
  if meaning is :helper(_, _) and @is_given_stream and callee.form is :variable(_) {
    handling.used.extend(arguments.first_items(1).flat_map(each => @cells_in(each.value, within)))
  }

  for at, argument in arguments {
    if meaning is :untraceable {
      handling.targets.add(@cells_in(argument.value, within), [:argument(at)])
    }

    :function(id) = @meaning(argument.value, within, is_called: false) else continue
    for slot, parameter in @function(id).parameters {
      handling.targets.add([:argument(slot)], [:local(id, parameter.name)])
    }
  }

  if meaning is not :function(_) { return }
  :attribute(object, _) = callee.form else return
  for id in @functions_entered(callee, within).filter(each => @function(each).takes_self) {
    own = @cells_named("self", id)
    handling.pass(@cells_in(object, within), own)
    handling.sources.add(own, @owner_of(object, within))
  }
}

// An object that reads by way of `self.lexer` is a parser too.
fn Catalog.owner_of(self, name: Expression, within: Int) -> List<Cell> {
  if name.source.starts_with("self.") { @cells_named("self", within) } else { [] }
}

fn Catalog.holds_parser(self, value: Expression, within: Int) -> Bool {
  @cells_in(value, within).any(cell => @holders.has(cell))
}

fn Catalog.is_read_from(self, name: Str, within: Int) -> Bool {
  @cells_named(name, within).any(cell => @read_from.has(cell))
}

// Whether this is a call that hands the parser to code in another file.
pub fn Catalog.hands_over(self, call: Expression, within: Int) -> Bool {
  :call(callee, arguments) = call.form else return false
  arguments.any(argument => @holds_parser(argument.value, within))
    and @is_imported(callee, within)
    and not @is_part_of_error(call, within)
}

// Code that's neither in the file nor built into Python must have been imported, by whatever name.
fn Catalog.is_imported(self, callee: Expression, within: Int) -> Bool {
  if @meaning(callee, within, is_called: true) is not :other or callee.is_setter() { return false }
  if @class_named(callee, within) is some(class) {
    return @method_of(class, "__new__") is none
      and @method_in(@module.classes[class].lineage, "__init__", class) is none
      and not @module.classes[class].lineage.any(ancestor => @module.classes[ancestor].is_data)
  }

  match callee.form {
    // A parser's own ancestor only sets it up.
    :attribute(_, name) if constructor_names.has(name) => not @is_read_from("self", within)
    _ if @module.imports.has(callee.source.cut('.').0) => true
    :attribute(_, name) => {
      not @module.built_ins.has(".{name}") and @rivals(callee, within, is_called: true).is_empty()
    }
    :variable(name) if @module.constants.get(name) is some(value) => {
      not @module.built_ins.has(value.source)
    }
    else => @module.imports.has("*") and not @module.built_ins.has(callee.source)
  }
}
