// Works out what the names in a parser refer to, and what each function does to its tokens.
part constructors, errors, holders, inputs, targets, token_lookups, transfers

import graph
import ./cursor { Cursor }
import ./links { Links }
import ./syntax { Argument, Expression, Function, Lookup, Module, Part, Statement }
import ./values

pub type Role = peek | consume | accept | at_end

// `name` is the end of a dotted name, such as `peek` or `tokens.pop`.
pub data Helper { name: Text, role: Role }

// A function is known by its position in `Module.functions`.
pub type Meaning =
  | helper(Role, definition: Int?)
  | function(Int)
  // A method of `self` that isn't in this file, other code outside it that's handed the parser, or
  // a function that's chosen as it runs.
  | untraceable
  | other

// The most that a function does, by itself or through what it calls. A call that can't be traced
// counts as a peek.
pub type Effect = plain | rejects | peeks | consumes

pub data UnusedHelper { name: Text }

pub type Catalog {
  pub readonly module: Module,
  pub readonly top_level: Int? = none,  // Where it is among the functions, if it's been added.
  helpers: List<Helper>,
  by_name: Map<Text, List<Int>> = Map(),

  // For each function, its local names, and whether each of those may hold a parser.
  locals: List<Map<Text, Bool>> = [],

  roles: Map<Int, Role> = Map(),  // The helpers that are taken at the user's word.
  pub readonly cursor: Cursor = Cursor(),
  pub readonly uses: List<List<Meaning>> = [],
  pub readonly effects: List<Effect> = [],
  lookups: Map<Int, List<Lookup>> = Map(),  // For each function, those that may refuse a token.
  pub readonly called_by_decorators: Set<Int> = Set(),
  never_returning: Set<Int> = Set(),

  // The helpers are plain functions that are handed the tokens first, as in `peek(stream)`.
  pub readonly is_given_stream: Bool = false,

  read_from: Set<Cell> = Set(),     // The names whose values may have a helper used on them.
  holders: Set<Cell> = Set(),       // Those, and any other that may be given a parser.
  captured: Set<Cell> = Set(),      // The locals that a nested function names.
  own_readers: Set<Int> = Set(),    // The functions that read an input that they didn't make.
  adopted: Map<Int, Text> = Map(),  // The local that holds the main parser of any other.

  classes_by_name: Map<Text, Int> = Map(),  // A nested class has a dot before its name.
  methods: List<Map<Text, Int>> = [],  // For each class, those that are written in it.
  pub readonly made: Map<Int, MadeClass> = Map(),  // The classes that some function makes.
  copies: Map<(Int, Int), Int> = Map(),  // By the original and the class that's being made.
  copied_for: Map<Int, Int> = Map(),  // Each copy's class.
  originals: Map<Int, Int> = Map(),  // What each copy is of.
  refusing: Set<Int> = Set(),  // This is only worked out if there are copies.

  // The constructors that are written out only for the tokens that they may read with a helper.
  pub readonly on_trial: Set<Int> = Set(),
  written_out: Set<Int> = Set(),  // Those, and all the others that are.
}

pub fn Catalog.new(take module: Module, helpers: [Helper], has_top_level: Bool = false) -> Catalog {
  var catalog = Catalog { module, helpers }
  catalog.methods = catalog.module.classes.map(_ => Map())
  for at, class in catalog.module.classes {
    catalog.classes_by_name[if class.is_nested { ".{class.name}" } else { class.name }] = at
  }

  for id, function in catalog.module.functions {
    for name in function.names() {
      if function.in_class is some(class) { catalog.methods[class][name] = id }
      catalog.by_name.get_or_insert(name, []).push(id)
    }

    catalog.locals.push(locals_of(function, catalog.module))
  }

  if has_top_level {
    catalog.top_level = catalog.module.functions.size
    catalog.module.functions.push(catalog.module.top_level)
    catalog.locals.push(locals_of(catalog.module.top_level, catalog.module))
  }

  catalog.find_helpers()
  catalog.cursor = catalog.find_cursor()
  catalog.is_given_stream = catalog.finds_stream_given()
  catalog.find_holders()
  catalog.uses = List.filled_by(catalog.locals.size, id => catalog.find_uses(id))

  // The effects are found twice, since lookups and decorators both go by them and add to them. It
  // takes the effects to tell which lookups only lead to an error, and which decorators read.
  catalog.effects = catalog.find_effects()
  catalog.find_never_returning()
  catalog.find_lookups()
  catalog.add_decorators()
  catalog.effects = catalog.find_effects()

  catalog.add_constructors()
  catalog
}

pub fn Catalog.function(self, id: Int) -> read Function { @module.functions[id] }
pub fn Catalog.is_local(self, name: Str, within: Int) -> Bool { @locals[within].has(name) }

pub fn Catalog.callees(self, id: Int) -> List<Int> {
  @uses[id].filter_map(meaning => {
    if meaning is :function(callee) and callee != id { callee } else { none }
  })
}

// Reads each stop with status 0 in this function as a return, which changes none of its uses.
pub fn Catalog.make_outermost(edit self, id: Int) {
  edit function = @module.functions[id]
  if function.body_if_outermost.take() is some(body) { function.body = body }
}

// Returns a function and all that it calls, directly or not.
pub fn Catalog.reached_from(self, id: Int) -> Set<Int> {
  graph.reachable([id], each => @callees(each))
}

fn locals_of(function: Function, module: Module) -> Map<Text, Bool> {
  var locals = Map.of(function.parameters, parameter => (parameter.name, true))
  syntax.walk(function.body, part => {
    if part is :statement(statement) and statement.action is :set_local(name, value) {
      edit may_be_parser = locals.get_or_insert(name, false)
      if value.form is :attribute(_, _) or is_new_object(value, module) { may_be_parser = true }
    } else if part is :statement(statement) and statement.action is :for_loop(each) {
      locals[each.variable] = false
    }
  })

  locals
}

fn is_new_object(value: Expression, module: Module) -> Bool {
  value.form is :call(callee, _) and callee.form is :variable(name) and module.has_class(name)
}

// A helper that consumes by way of another helper is read like any other function, since its own
// code says best what it does.
fn Catalog.find_helpers(edit self) {
  for helper in @helpers {
    name = syntax.bare_name(helper.name)
    mentions = @module.functions.any(function => function.has_part(part => {
      part is :expression(used) and used.dotted_name() is some(dotted) and helper.is_named(dotted)
    }))

    if not mentions and not @by_name.has(name) { fail UnusedHelper { name: helper.name } }

    for id in @by_name.get(name) else [] {
      is_built_on_another = helper.role is :consume | :accept and @function(id).has_part(part => {
        part is :expression(Expression { form: :call(callee, _), .. })
          and callee.dotted_name() is some(dotted)
          and not helper.is_named(dotted)
          and @named_role(dotted) is some(:consume | :accept)
      })

      if not is_built_on_another { @roles[id] = helper.role }
    }
  }
}

fn Catalog.find_cursor(self) -> Cursor {
  consuming = @roles.filter((_, role) => role is :consume | :accept).keys()
  var found = Cursor()
  for id in consuming {
    found.learn(@function(id), name => @named_role(name) is some(:peek))
  }

  for id in consuming {
    found.learn_steps(@function(id), is_helper: true, name => @is_read_by_peek(name))
  }

  for use in consuming.flat_map(id => @find_uses(id)) {
    if use is :function(id) {
      found.learn_steps(@function(id), is_helper: false, name => @is_read_by_peek(name))
    }
  }

  found
}

fn Catalog.is_read_by_peek(self, variable: Str) -> Bool {
  @roles.any((id, role) => {
    role is :peek
      and @function(id).has_part(part => { part is :expression(used) and used.source == variable })
  })
}

fn Helper.is_named(self, dotted: Str) -> Bool { dotted == @name or dotted.ends_with(".{@name}") }

pub fn Catalog.named_role(self, dotted: Str) -> Role? {
  @helpers.first_where(helper => helper.is_named(dotted))?.role
}

pub fn Catalog.meaning_of_function(self, id: Int) -> Meaning {
  if @roles.get(id) is some(role) { :helper(role, id) } else { :function(id) }
}

// Returns what a name means inside the function `within`.
pub fn Catalog.meaning(self, expression: Expression, within: Int, is_called: Bool) -> Meaning {
  unknown: Meaning = if is_called and not expression.is_setter() { :untraceable } else { :other }
  if @meaning_in_copy(expression, within, unknown) is some(meaning) { return meaning }
  dotted = expression.dotted_name() else return unknown
  if expression.form is :variable(name) and @is_local(name, within) { return unknown }
  role = @named_role(dotted)
  if expression.binding is :hiding and role is none { return unknown }
  if @definitions(expression, within, is_called, role is not none).last() is some(id) {
    return @meaning_of_function(id)
  }

  if role is some(named) {
    is_exact = dotted.has('.') and @helpers.any(helper => helper.name == dotted)
    is_defined = @by_name.has(syntax.bare_name(dotted))
    is_foreign = expression.form is :attribute(object, _) and @is_foreign(object, within)
    if is_exact or not (is_defined or is_foreign) { return :helper(named, none) }
  }

  match expression.form {
    :attribute(object, _) if is_self(object) => unknown
    :variable(name) if is_called and @may_hold_function(name, within) => :untraceable
    else => :other
  }
}

fn is_self(object: Expression) -> Bool { object.source is "self" | "cls" or is_super(object) }

fn is_super(object: Expression) -> Bool {
  object.form is :call(callee, _) and callee.source == "super"
}

// Whether this is a module or a constant, whose `match` or `pop` has nothing to do with the parser.
pub fn Catalog.is_foreign(self, object: Expression, within: Int) -> Bool {
  :variable(name) = object.form else return false
  if @is_local(name, within) { return false }
  @module.imports.has(name)
    or @module.constants.get(name) is some(value) and not is_new_object(value, @module)
}

fn Catalog.find_uses(self, id: Int) -> List<Meaning> {
  var found = List<Meaning>()
  syntax.walk(@function(id).body, part => {
    meaning: Meaning = match part {
      :expression(used) if @cursor.is_moved_by(used, @function(id)) => :untraceable
      :expression(used) if @hands_over(used, id) => :untraceable
      :expression(Expression { form: :call(callee, _), .. }) =>
        @meaning(callee, id, is_called: true)
      :expression(used) => @meaning(used, id, is_called: false)
      :statement(Statement { action: :set_shared(target, value), .. }) => {
        match @cursor.move_by_assigning(target, value, @function(id)) {
          some(:step) => :helper(:consume, none)
          some(:reset | :jump) => :untraceable
          none => :other
        }
      }
      :statement(_) => :other
    }

    if meaning is :helper(_, _) | :function(_) | :untraceable { found.push_unique(meaning) }
    if part is :expression(Expression { form: :call(callee, _), .. }) {
      for rival in @rivals(callee, id, is_called: true) { found.push_unique(:function(rival)) }
    }
  })

  if id == @top_level { @without_listed(found, id) } else { found }
}

// A table at the top level only lists its rules, for other code to call.
fn Catalog.without_listed(self, found: [Meaning], id: Int) -> List<Meaning> {
  var called = Set<Int>()
  syntax.walk(@function(id).body, part => {
    :expression(Expression { form: :call(callee, arguments), .. }) = part else return
    called.extend(@functions_entered(callee, id))
    for argument in arguments {
      if @meaning(argument.value, id, is_called: false) is :function(given) { called.add(given) }
    }
  })

  found.filter(
    use => not (use is :function(each) and not called.has(each) and not @function(each).is_property)
  )
}

// A function that reads nothing itself can't be passed over if its decorator may.
fn Catalog.add_decorators(edit self) {
  wrapping = List.filled_by(@uses.size, id => id).filter(id => @function(id).is_decorator)
  @called_by_decorators = Set.of(wrapping.flat_map(id => @callees(id)))
  if not wrapping.any(id => @effects[id] is :consumes) { return }
  for id, function in @module.functions {
    names =
      function.decorators.map(each => each.source.cut('(').0.split_in(name_marks).last() else "")
    if @effects[id] is :plain and names.any(name => @by_name.has(name) or @module.has_class(name)) {
      @uses[id].push(:untraceable)
    }
  }
}

const name_marks = ascii_set("@.")

fn Catalog.find_effects(self) -> List<Effect> {
  var effects = List.filled_by(@module.functions.size, id => if @may_refuse_by_itself(id) {
    Effect.rejects
  } else {
    Effect.plain
  })

  var has_changed = true
  while has_changed {
    has_changed = false
    for id in reverse 0..effects.size {
      for meaning in @uses[id] {
        effect: Effect = match meaning {
          :helper(:consume | :accept, _) => :consumes
          :helper(:peek | :at_end, _) | :untraceable => :peeks
          :function(callee) => effects[callee]
          :other => :plain
        }

        if Int(effect) > Int(effects[id]) {
          effects[id] = effect
          has_changed = true
        }
      }
    }
  }

  effects
}

fn Catalog.finds_stream_given(self) -> Bool {
  var with_stream = 0, without = 0
  for function in @module.functions {
    syntax.walk(function.body, part => {
      :expression(Expression { form: :call(callee, arguments), .. }) = part else return
      if @named_role(callee.source) is not some(:peek) { return }
      is_given = callee.form is :variable(_) and arguments.first()?.value.form is some(:variable(_))
      if is_given { with_stream += 1 } else { without += 1 }
    })
  }

  with_stream > 0 and without == 0
}
