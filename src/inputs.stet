part of catalog

// Whose input a call reads. A function's own is the one that it's given, or that the file shares.
// A parser that it makes has another.

// Whether this is a call, or a peeked attribute, that reads from a new parser. `kept` has the
// locals that don't count as new.
fn Catalog.is_on_new_parser(self, used: Expression, within: Int, kept: [Text] = []) -> Bool {
  @parsers_read_by(used, within).any(parser => @is_new(parser, within, kept))
    and not (@class_named(used.as_call().0, within) is not none
      and @becomes_own(used, within, kept))
}

// Whether an object that's made is kept as the function's own input, or as the file's.
fn Catalog.becomes_own(self, making: Expression, within: Int, kept: [Text]) -> Bool {
  @function(within).has_part(part => {
    :statement(statement) = part else return false
    (:set_local(name, value) | :set_shared(name, value)) = statement.action else return false
    value == making
      and (kept.has(name)
        or not @is_private(name, within) and not @is_kept_in_self(name, within, []))
  })
}

// Returns the parsers that a call is handed, or if there's none, the one that it's made on.
fn Catalog.parsers_read_by(self, used: Expression, within: Int) -> List<Expression> {
  (callee, written) = used.as_call()
  arguments = @passed(callee, written, within)
  is_helper = @meaning(callee, within, is_called: used.form is :call(_, _)) is :helper(_, _)
  if is_helper and callee.form is :attribute(object, _) { return [object] }
  if is_helper {
    return arguments.first_items(Int(@is_given_stream)).map(each => each.value)
  }

  if used.form is not :call(_, _) { return [] }

  var handed = List<Expression>(), is_method = false
  for id in @functions_run(callee, within) {
    function = @function(id)
    for at, slot in function.slots(arguments) {
      if @is_read_from(function.parameters[slot else continue].name, id) {
        handed.push(arguments[at].value)
      }
    }

    if function.takes_self and @is_read_from("self", id) { is_method = true }
  }

  if not handed.is_empty() or not is_method { return handed }
  if @class_named(callee, within) is not none { return [used] }
  if callee.form is :attribute(object, _) { [object] } else { [] }
}

// Returns the functions that a call may run, but for a named helper.
pub fn Catalog.functions_run(self, callee: Expression, within: Int) -> List<Int> {
  if @class_named(callee, within) is some(class) { return @made[class].constructors }
  if callee.form is :attribute(object, name) and @is_kept_in_self(object.source, within, []) {
    return @methods_named(name)
  }

  @functions_entered(callee, within)
}

// Whether a value is made afresh, and doesn't share the input of a parser that's there already.
fn Catalog.is_new(self, value: Expression, within: Int, kept: [Text], callers: [Int] = []) -> Bool {
  function = @function(within)
  match value.form {
    :variable(name) => @is_private(name, within)
      and not kept.has(name)
      and (function.values_of(name).any(each => @is_new(each, within, kept + [name], callers))
        or function.values_of(name)
          .all(each => each.form is :other(_) | :collection(_) | :joined(_, _)))
    :attribute(object, _) =>
      @is_kept_in_self(value.source, within, kept) or @is_new(object, within, kept, callers)
    :call(callee, arguments) if not is_super(value) => {
      if @class_named(callee, within) is some(class) and @has_consuming_helper(class) {
        return @parsers_read_by(value, within)
          .all(stream => stream == value or not @is_existing(stream, within, kept, callers))
      }

      if arguments.any(each => @is_existing(each.value, within, kept, callers)) { return false }
      match @meaning(callee, within, is_called: true) {
        :function(id) => not callers.has(id) and @function(id).results().all(result => {
          @is_new(result, id, [], callers + [id])
            or result.form is not :attribute(_, _) | :call(_, _) and not @holds_parser(result, id)
        })
        :other =>
          not (callee.form is :attribute(object, _) and @is_existing(object, within, kept, callers))
        :helper(_, _) | :untraceable => false
      }
    }
    else => false
  }
}

fn Catalog.is_existing(self, value: Expression, within: Int, kept: [Text], callers: [Int]) -> Bool {
  @holds_parser(value, within) and not @is_new(value, within, kept, callers)
}

// Whether a local is neither given to its function, nor stored or captured for others to read from.
fn Catalog.is_private(self, name: Str, within: Int) -> Bool {
  function = @function(within)
  @is_local(name, within)
    and not function.parameters.any(each => each.name == name)
    and not @captured.has(:local(@original_of(within), name))
    and not function.has_part(part => {
      part is :statement(Statement { action: :set_shared(_, value), .. }) and value.source == name
    })
}

// Whether a method has made another of its own sort, as in `self.inner = Parser(text)`.
fn Catalog.is_kept_in_self(self, name: Str, within: Int, kept: [Text]) -> Bool {
  own = @function(within).in_class else return false
  name.starts_with("self.") and not kept.has(name) and @function(within).has_part(part => {
    part is :statement(Statement { action: :set_shared(target, value), .. })
      and target == name
      and @class_made_by(value, within) is some(class)
      and @module.classes[class].lineage.any(each => @module.classes[own].lineage.has(each))
      and @is_new(value, within, kept + [name])
  })
}

// Returns the class of an object that a call makes, itself or by a function that returns it.
fn Catalog.class_made_by(self, call: Expression, within: Int) -> Int? {
  :call(callee, _) = call.form else return none
  :function(id) = @meaning(callee, within, is_called: true) else return @class_named(callee, within)
  @function(id).results().filter_map(result => @class_named(result.as_call().0, id)).first()
}

fn Catalog.has_consuming_helper(self, class: Int) -> Bool {
  @module.classes[class].lineage.any(ancestor => {
    @methods[ancestor].any((_, id) => @roles.get(id) is some(:consume | :accept))
  })
}

// Returns what a function's names and calls mean, but for those that read from a new parser.
fn Catalog.uses_on_own_input(self, id: Int) -> List<Meaning> {
  var found = List<Meaning>(), callees = Set<(Int, Text)>()
  syntax.walk(@function(id).body, part => match part {
    :statement(Statement { action: :set_shared(target, value), .. }) => {
      move = @cursor.move_by_assigning(target, value, @function(id))
      if move is some(:step) and not @is_private(target.cut('.').0, id) {
        found.push(:helper(:consume, none))
      }
    }
    :statement(_) => {}
    :expression(used) => {
      if used.form is :call(callee, _) {
        callees.add((callee.line, callee.source))
        if @is_on_new_parser(used, id) { return }
        found.push(@meaning(callee, id, is_called: true))
        found += @functions_run(callee, id).map(each => Meaning.function(each))
      } else if not callees.has((used.line, used.source)) and not @is_on_new_parser(used, id) {
        meaning = @meaning(used, id, is_called: false)
        if not @is_unbound(used, meaning) { found.push(meaning) }
      }
    }
  })

  found
}

// Whether a name is of a function that has yet to be given its parser, as `Parser.item` is.
fn Catalog.is_unbound(self, name: Expression, meaning: Meaning) -> Bool {
  (:function(id) | :helper(_, some(id))) = meaning else return false
  if name.form is :attribute(object, _) { return @module.has_class(object.source) }
  @is_given_stream or @function(id).parameters.any(each => @is_read_from(each.name, id))
}

// Returns, for each function, those that call it on their own input.
fn Catalog.find_own_readers(edit self) -> Links<Int> {
  var callers = Links<Int> {}, readers = Set<Int>()
  for id in 0..@module.functions.size {
    for use in @uses_on_own_input(id) {
      if use is :function(callee) { callers.add([callee], [id]) }
      if use is :helper(_, _) { readers.add(id) }
    }
  }

  @own_readers = callers.reached_from(readers.keys())
  for id in 0..@module.functions.size {
    if not @own_readers.has(id) and @adopted_parser(id) is some(name) { @adopted[id] = name }
  }

  callers
}

// A function that has no input of its own may take one that it makes for that, by doing more with
// it than to call one rule. Returns the local that holds it.
fn Catalog.adopted_parser(self, id: Int) -> Text? {
  var seen = Set<Text>(), adopted = Set<Text>()
  syntax.walk(@function(id).body, part => {
    :expression(used) = part else return
    (callee, arguments) = used.as_call()
    is_helper = @meaning(callee, id, is_called: true) is :helper(_, _)
      or arguments.any(each => each.value.form is :literal(:string(_)))
    for parser in @parsers_read_by(used, id) {
      if is_helper or not seen.add(parser.source) { adopted.add(parser.source) }
    }
  })

  @locals[id].keys().first_where(name => adopted.has(name))
}

// Whether this reads from a second parser, while the functions in `active` are under way. The last
// of those is the one that it's in.
pub fn Catalog.is_on_second_parser(self, used: Expression, active: [Int]) -> Bool {
  within = active[active.size - 1]
  callee = used.as_call().0
  if @meaning(callee, within, is_called: true) is :function(id) and @only_runs_new_parsers(id) {
    return active.any(each => @own_readers.has(each) or @adopted.has(each))
  }

  @is_on_new_parser(used, within)
    and (active.any(each => @own_readers.has(each))
      or @adopted.get(within) is some(own) and @is_on_new_parser(used, within, [own]))
}

// Whether a function only reads from parsers that it makes, and returns none of them.
fn Catalog.only_runs_new_parsers(self, id: Int) -> Bool {
  @effects[id] is :consumes
    and not @own_readers.has(id)
    and not @function(id).results().any(result => {
      @holds_parser(result, id)
        or @class_named(result.as_call().0, id) is some(class) and @read_from.has(:object(class))
    })
}
