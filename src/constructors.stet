part of catalog

// What `self.check()` or `super().__init__()` means in a constructor depends on the class that's
// being made. So each such class gets its own copy of the methods that run as it's made, and those
// are then read like any other function.

const constructor_names: List<Text> = ["__new__", "__init__", "__post_init__"]

pub data MadeClass {
  constructors: List<Int> = [],  // The copies that run, in order.
  is_parser: Bool,
}

// Returns the class that a call makes an object of, if it's in the file.
pub fn Catalog.class_named(self, callee: Expression, within: Int) -> Int? {
  match callee.form {
    :variable(name) if @is_local(name, within) => none
    :variable("cls") => @copied_for.get(within) else @function(within).in_class
    :variable(name) => @classes_by_name.get(name)
    :attribute(object, name) if not @is_foreign(object, within) => @classes_by_name.get(".{name}")
    else => none
  }
}

// A constructor only counts as called if it can refuse its object, or may read its tokens.
fn Catalog.add_constructors(edit self) {
  // The copies are added to the functions, so the classes that they make are found too.
  var called = List<List<Int>>()
  while called.size < @module.functions.size {
    var constructors = List<Int>()
    for class in @classes_made_by(called.size) {
      if not @made.has(class) { @copy_constructors(class) }
      constructors += @made[class].constructors
    }

    called.push(constructors)
  }

  callers = @find_own_readers()
  if @copies.is_empty() { return }
  for id in @uses.size..called.size { @uses.push(@find_uses(id)) }
  @refusing = @find_refusing(called)
  @choose_constructors(callers)
  for id, constructors in called {
    for each in constructors {
      if @is_written_out(each) { @uses[id].push_unique(:function(each)) }
    }
  }

  @effects = @find_effects()
}

// `callers` has those that call each function on their own input. A parser's constructor only moves
// by hand to set itself up.
fn Catalog.choose_constructors(edit self, callers: Links<Int>) {
  all = List.filled_by(@uses.size, id => id)
  moving = callers.reached_from(all.filter(id => @moves_by_hand(id)))
  handing = callers.reached_from(all.filter(id => @hands_parser_on(id)))
  for _, made in @made {
    for id in made.constructors {
      if @may_refuse(id) or handing.has(id) or moving.has(id) and not made.is_parser {
        @written_out.add(id)
      } else if @own_readers.has(id) {
        @written_out.add(id)
        @on_trial.add(id)
      }
    }
  }
}

fn Catalog.moves_by_hand(self, id: Int) -> Bool {
  @function(id).has_part(part => match part {
    :expression(used) => @cursor.is_moved_by(used, @function(id))
    :statement(statement) => statement.action is :set_shared(target, value)
      and @cursor.move_by_assigning(target, value, @function(id)) is some(:jump)
  })
}

// Whether a function hands the parser to code that can't be followed.
fn Catalog.hands_parser_on(self, id: Int) -> Bool {
  @function(id).has_part(part => {
    :expression(used) = part else return false
    (callee, arguments) = used.as_call()
    @hands_over(used, id)
      or arguments.any(each => @holds_parser(each.value, id))
        and @meaning(callee, id, is_called: true) is :untraceable
  })
}

pub fn Catalog.is_written_out(self, constructor: Int) -> Bool { @written_out.has(constructor) }

pub fn Catalog.makes_parser(self, constructor: Int) -> Bool {
  @made[@copied_for[constructor]].is_parser
}

// Ends the trial of the constructors, of which these were found only to peek or to load.
pub fn Catalog.leave_out(edit self, idle: Set<Int>) {
  @on_trial.clear()
  @written_out = @written_out.difference(idle)
  for edit uses in @uses {
    uses.retain(use => not (use is :function(id) and idle.has(id)))
  }

  @effects = @find_effects()
}

fn Catalog.classes_made_by(self, id: Int) -> List<Int> {
  var classes = List<Int>()
  syntax.walk(@function(id).body, part => {
    :expression(Expression { form: :call(callee, _), .. }) = part else return
    if @class_named(callee, id) is some(class) { classes.push_unique(class) }
  })

  classes
}

fn Catalog.copy_constructors(edit self, class: Int) {
  lineage = copy @module.classes[class].lineage
  is_parser = lineage.any(ancestor => @consumes_by_itself(ancestor)) and not @is_lent_parser(class)
  var made = MadeClass { is_parser }
  var next = @module.functions.size
  for name in ["__new__", "__init__"] {
    if @method_in(lineage, name, class) is some(id) { made.constructors.push(@copy_of(id, class)) }
  }

  @made[class] = made
  while next < @module.functions.size {
    var named = List<Int>()
    syntax.walk(@function(next).body, part => {
      if part is :expression(used) and @own_method(used, next) is some(id) { named.push(id) }
    })

    // A rule or a helper stays the one that it is everywhere else.
    for id in named {
      is_shared = @roles.has(id) or @effects[id] is :consumes
      if not is_shared or constructor_names.has(@function(id).name) { _ = @copy_of(id, class) }
    }

    next += 1
  }
}

fn Catalog.copy_of(edit self, original: Int, class: Int) -> Int {
  if @copies.get((original, class)) is some(known) { return known }
  var function = copy @function(original)

  // Its arguments aren't those of the call that makes the object, so they're left unknown.
  if function.name == "__post_init__" { function.parameters.clear() }
  id = @module.functions.size
  @module.functions.push(function)
  @locals.push(copy @locals[original])
  @copies[(original, class)] = id
  @copied_for[id] = class
  @originals[id] = original
  id
}

// Whether a class has a consuming helper, or calls one through `self`.
fn Catalog.consumes_by_itself(self, class: Int) -> Bool {
  @methods[class].any((_, id) => {
    @roles.get(id) is some(:consume | :accept) or @function(id).has_part(part => {
      part is :expression(Expression { form: :call(callee, _), .. })
        and callee.source.starts_with("self.")
        and @meaning(callee, id, is_called: true) is :helper(:consume | :accept, _)
    })
  })
}

// Whether a class reads from a parser that's already under way when it's handed one. A function
// that only hands it a stream and calls its rules is starting a parser instead.
fn Catalog.is_lent_parser(self, class: Int) -> Bool {
  if @has_consuming_helper(class) { return false }
  lineage = @module.classes[class].lineage
  inside = Set.of(lineage.flat_map(ancestor => @methods[ancestor].values()))
  outside = List.filled_by(@uses.size, id => id).filter(id => not inside.has(id))
  has_rules = outside.any(
    id => @callees(id).any(callee => inside.has(callee) and @effects[callee] is :consumes)
  )
  outside.any(id => @function(id).has_part(part => {
    :expression(Expression { form: :call(callee, arguments), .. }) = part else return false
    @class_named(callee, id) == class and arguments.any(each => {
      @holds_parser(each.value, id)
        and (each.value.source == "self" or not has_rules or @reads_apart_from(inside, id))
    })
  }))
}

fn Catalog.reads_apart_from(self, methods: Set<Int>, id: Int) -> Bool {
  @uses[id].any(use => {
    use is :helper(_, _)
      or use is :function(callee) and @effects[callee] is :consumes and not methods.has(callee)
  })
}

// Returns the method that these classes give an object of the class `made`. All that a data
// class's `__init__` does of note is to call `__post_init__`, if that class has one.
fn Catalog.method_in(self, classes: [Int], name: Str, made: Int) -> Int? {
  for class in classes {
    if @methods[class].get(name) is some(id) { return id }
    if name == "__init__" and @module.classes[class].is_data {
      _ = try @method_in(@module.classes[class].lineage, "__post_init__", made)
      return @method_in(@module.classes[made].lineage, "__post_init__", made)
    }
  }

  none
}

// Returns the method that a copy means by `self.name`, `super().name` or `Ancestor.name`.
fn Catalog.own_method(self, expression: Expression, within: Int) -> Int? {
  :attribute(object, name) = expression.form else return none
  class = try @copied_for.get(within)
  lineage = @module.classes[class].lineage
  if is_super(object) {
    at = try lineage.find(try @function(within).in_class)
    return @method_in(lineage[at + 1..], name, class)
  }

  named = if is_self(object) { class } else { try @class_named(object, within) }
  if lineage.has(named) { @method_in(@module.classes[named].lineage, name, class) } else { none }
}

// Returns what a name means in a copy, where that isn't what it would mean anywhere else.
fn Catalog.meaning_in_copy(
  self,
  expression: Expression,
  within: Int,
  unknown: Meaning,
) -> Meaning? {
  :attribute(object, name) = expression.form else return none
  class = try @copied_for.get(within)
  if @own_method(expression, within) is some(id) {
    return @meaning_of_function(@copies.get((id, class)) else id)
  }

  if constructor_names.has(name) { return Meaning.other }

  // A node's `self.token` is its own, whatever the parser's is called.
  if is_self(object) and not @made[class].is_parser { unknown } else { none }
}

// Whether a function tells a named helper which token to consume.
pub fn Catalog.insists(self, id: Int) -> Bool {
  @function(id).has_part(part => {
    part is :expression(Expression { form: :call(callee, arguments), .. })
      and arguments.size > Int(@is_given_stream)
      and @meaning(callee, id, is_called: true) is :helper(:consume, _)
  })
}

pub fn Catalog.is_copy(self, id: Int) -> Bool { @originals.has(id) }
pub fn Catalog.original_of(self, id: Int) -> Int { @originals.get(id) else id }

// Whether a function is only run as a part of making an object.
pub fn Catalog.is_constructor(self, id: Int) -> Bool {
  name = @function(id).name
  name == "__init__"
    or @is_copy(id)
    or constructor_names.has(name) and @originals.any((_, original) => original == id)
}

// Returns a call's arguments, without the `self` in `Ancestor.__init__(self, text)`.
pub fn Catalog.passed(self, callee: Expression, arguments: [Argument], within: Int) -> [Argument] {
  is_given_self = callee.form is :attribute(object, _)
    and @class_named(object, within) is not none
    and not is_self(object)
    and arguments.first()?.value.form is some(:variable(_))
    and (@own_method(callee, within) is not none and is_self(arguments[0].value)
      or @definitions(callee, within, true, false).any(id => @function(id).takes_self))
  arguments[Int(is_given_self)..]
}

// Whether this is a field of a data class that's being made, whose default is no constant.
pub fn Catalog.is_field(self, name: Expression, within: Int) -> Bool {
  :attribute(object, field) = name.form else return false
  class = @copied_for.get(within) else return false
  is_self(object)
    and not syntax.is_in_capitals(field)
    and @module.classes[class].lineage.any(ancestor => @module.classes[ancestor].is_data)
}
