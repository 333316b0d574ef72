part of catalog

// Which names hold a parser. One does if a helper is used on it, if its value goes on to such a
// name, or if it's given the value of another that does.

type Holder =
  | local(function: Int, Text)
  | shared(Text)  // A global, or an attribute with its dot.
  | result(function: Int)
  | object(class: Int)  // That class's `self`.
  | argument(Int)  // What's passed at that position to any function that's itself passed around.

// For each name or function, those that it leads to.
type Links<T: Key + Copy + Owned> { next: Map<T, List<T>> = Map() }

fn Links.add(edit self, from: [T], to: [T]) {
  for each in from { @next.get_or_insert(each, []).extend(to) }
}

fn Links.reached_from(self, starts: [T]) -> Set<T> {
  graph.reachable(starts, each => @next.get(each) else [])
}

// Where the values in a file come from and go to, and the names that helpers are used on.
type Handling {
  sources: Links<Holder> = Links {},
  targets: Links<Holder> = Links {},
  used: Set<Holder> = Set(),
  captured: Set<Holder> = Set(),
}

fn Handling.pass(edit self, from: [Holder], to: [Holder]) {
  @sources.add(to, from)
  @targets.add(from, to)
}

fn Catalog.find_holders(edit self) {
  var handling = Handling {}
  for at, class in @module.classes {
    handling.pass([:object(at)], class.lineage.map(ancestor => Holder.object(ancestor)))
  }

  for id, function in @module.functions {
    if @roles.has(id) and function.in_class is some(class) { handling.used.add(:object(class)) }
    syntax.walk(function.body, part => match part {
      :statement(Statement { action: :set_local(name, value), .. }) => {
        handling.pass(@holders_in(value, id), [:local(id, name)])
      }
      :statement(Statement { action: :set_shared(target, value), .. }) => {
        handling.pass(@holders_in(value, id), @holders_named(syntax.last_part(target), id))
      }
      :statement(_) => {}
      :expression(used) => @add_handling(edit handling, used, id)
    })
  }

  @read_from = handling.sources.reached_from(handling.used.keys())
  @holders = handling.targets.reached_from(@read_from.keys())
  @captured = handling.captured
}

fn Catalog.add_handling(self, edit handling: Handling, used: Expression, within: Int) {
  if used.form is :variable(name) and not @is_local(name, within) {
    handling.captured.extend(@holders_named(name, within))
  }

  if used.form is :attribute(object, _) and @meaning(used, within, false) is :helper(_, _) {
    handling.used.extend(@holders_in(object, within) + @owner_of(object, within))
  }

  :call(callee, written) = used.form else return
  arguments = @passed(callee, written, within)
  meaning = @meaning(callee, within, is_called: true)
  if meaning is :helper(_, _) and @is_given_stream and callee.form is :variable(_) {
    handling.used.extend(arguments.first_items(1).flat_map(each => @holders_in(each.value, within)))
  }

  for at, argument in arguments {
    if meaning is :untraceable {
      handling.targets.add(@holders_in(argument.value, within), [:argument(at)])
    }

    :function(id) = @meaning(argument.value, within, is_called: false) else continue
    for slot, parameter in @function(id).parameters {
      handling.targets.add([:argument(slot)], [:local(id, parameter.name)])
    }
  }

  for id in @functions_entered(callee, within) {
    function = @function(id)
    for at, slot in function.slots(arguments) {
      name = function.parameters[slot else continue].name
      handling.pass(@holders_in(arguments[at].value, within), [:local(id, name)])
    }

    if function.takes_self and meaning is :function(_) and callee.form is :attribute(object, _) {
      own = @holders_named("self", id)
      handling.pass(@holders_in(object, within), own)
      handling.sources.add(own, @owner_of(object, within))
    }
  }
}

// Returns the functions that may get a call's arguments, but for a named helper.
fn Catalog.functions_entered(self, callee: Expression, within: Int) -> List<Int> {
  if @class_named(callee, within) is some(class) {
    return ["__init__"].filter_map(name => @method_of(class, name))
  }

  var found = @rivals(callee, within, is_called: true)
  if @meaning(callee, within, is_called: true) is :function(id) { found.push(id) }
  found
}

// An object that reads by way of `self.lexer` is a parser too.
fn Catalog.owner_of(self, name: Expression, within: Int) -> List<Holder> {
  if name.source.starts_with("self.") { @holders_named("self", within) } else { [] }
}

// Returns the names whose values an expression may have, or have as its items.
fn Catalog.holders_in(self, value: Expression, within: Int) -> List<Holder> {
  match value.form {
    _ if is_super(value) => @holders_named("self", within)
    :variable(name) => @holders_named(name, within)
    :attribute(_, name) => [:shared(".{name}")]
    :after(_, inner) => @holders_in(inner, within)
    :conditional(_, yes, no) => @holders_in(yes, within) + @holders_in(no, within)
    :any_of(parts) | :collection(parts) => parts.flat_map(part => @holders_in(part, within))
    else => []
  }
}

fn Catalog.holders_named(self, name: Str, within: Int) -> List<Holder> {
  if @is_local(name, within) { return [:local(@original_of(within), name)] }
  function = @function(within)
  class = function.in_class else @classes_by_name.get(function.owner)
  if name is "self" | "cls" and class is some(own) { return [:object(own)] }
  outer = (@by_name.get(function.owner) else []).filter(id => @is_local(name, id))
  if outer.is_empty() { [:shared(name)] } else { outer.map(id => Holder.local(id, name)) }
}

fn Catalog.holds_parser(self, value: Expression, within: Int) -> Bool {
  @holders_in(value, within).any(holder => @holders.has(holder))
}

fn Catalog.is_read_from(self, name: Str, within: Int) -> Bool {
  @holders_named(name, within).any(holder => @read_from.has(holder))
}

// Whether this is a call that hands the parser to code in another file.
pub fn Catalog.hands_over(self, call: Expression, within: Int) -> Bool {
  :call(callee, arguments) = call.form else return false
  arguments.any(argument => @holds_parser(argument.value, within))
    and @is_imported(callee, within)
    and not @is_part_of_error(call, within)
}

// Code that's neither in the file nor built into Python must have been imported, by whatever name.
fn Catalog.is_imported(self, callee: Expression, within: Int) -> Bool {
  if @meaning(callee, within, is_called: true) is not :other or callee.is_setter() { return false }
  if @class_named(callee, within) is some(class) {
    return @method_of(class, "__new__") is none
      and @method_in(@module.classes[class].lineage, "__init__", class) is none
      and not @module.classes[class].lineage.any(ancestor => @module.classes[ancestor].is_data)
  }

  match callee.form {
    // A parser's own ancestor only sets it up.
    :attribute(_, name) if constructor_names.has(name) => not @is_read_from("self", within)
    _ if @module.imports.has(callee.source.cut('.').0) => true
    :attribute(_, name) => {
      not @module.built_ins.has(".{name}") and @rivals(callee, within, is_called: true).is_empty()
    }
    :variable(name) if @module.constants.get(name) is some(value) => {
      not @module.built_ins.has(value.source)
    }
    else => @module.imports.has("*") and not @module.built_ins.has(callee.source)
  }
}
