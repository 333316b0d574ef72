part of catalog

// Which functions a name may mean. There can be several, as there are for a method that a subclass
// overrides. `meaning` has the last of them, and `rivals` has the others.

// Returns what else a name may mean. A named helper does the same whichever it is.
pub fn Catalog.rivals(self, name: Expression, within: Int, is_called: Bool) -> List<Int> {
  dotted = name.dotted_name() else return []
  if @is_local(dotted, within) or name.binding is :hiding { return [] }
  if @named_role(dotted) is not none { return [] }
  if @meaning_in_copy(name, within, :other) is not none { return [] }
  found = @definitions(name, within, is_called, is_helper: false)
  if not found.is_empty() { return found[..found.size - 1] }
  :attribute(object, method) = name.form else return []
  if is_called and @may_be_of_any_class(object, within, []) { @methods_named(method) } else { [] }
}

fn Catalog.definitions(
  self,
  expression: Expression,
  within: Int,
  is_called: Bool,
  is_helper: Bool,
) -> List<Int> {
  if expression.form is :variable(name) { return @functions_named(name, expression.line, within) }
  :attribute(object, name) = expression.form else return []
  methods = @methods_named(name)
  if methods.is_empty() { return [] }

  lineages = @lineages_of(object, within)
  found = lineages.filter_map(lineage => @first_method(lineage, name))
  if not found.is_empty() or expression.is_setter() and not lineages.is_empty() {
    return @without_stubs(found.flat_map(id => @with_variants(id)))
  }

  if is_super(object) { return [] }
  if is_self(object) { return methods }

  is_parser = match object.form {
    :variable(local) if @is_local(local, within) => is_helper or @locals[within][local]
    :variable(_) => not @is_foreign(object, within)
    :attribute(inner, _) => is_helper or is_self(inner)
    else => is_new_object(object, @module)
  }

  if not is_parser or not (is_called or is_helper) { return [] }

  // In `self.stack.pop()`, the method is the stack's, even if the parser has a `pop` too.
  if object.form is not :attribute(_, _) { return methods }
  methods.filter(id => @function(id).owner != @function(within).owner)
}

pub fn Catalog.method_of(self, class: Int, name: Str) -> Int? {
  @first_method(@module.classes[class].lineage, name)
}

fn Catalog.first_method(self, classes: [Int], name: Str) -> Int? {
  classes.filter_map(class => @methods[class].get(name)).first()
}

fn Catalog.methods_named(self, name: Str) -> List<Int> {
  (@by_name.get(name) else return []).filter(id => @function(id).is_method())
}

fn Catalog.functions_named(self, name: Str, line: Int, within: Int) -> List<Int> {
  caller = @function(within)
  visible = (@by_name.get(name) else return []).filter(id => not @function(id).is_method())
  nested = visible
    .filter(id => @function(id).owner != "")
    .filter(id => [caller.name, caller.owner].has(@function(id).owner))
    .min_by(id => (@function(id).line - line).abs())
  @with_variants(nested else visible.last_where(id => @function(id).owner == "") else return [])
}

// A definition inside an `if` or a `try` needn't replace another in the same scope.
fn Catalog.with_variants(self, id: Int) -> List<Int> {
  chosen = @function(id)
  if not chosen.is_conditional { return [id] }
  @by_name[chosen.names()[0]].filter(other => {
    @function(other).owner == chosen.owner and @function(other).in_class == chosen.in_class
  })
}

// A method that only raises is there to be overridden.
fn Catalog.without_stubs(self, found: [Int]) -> List<Int> {
  all = Set.of(found.sorted()).keys()
  real = all.filter(id => @function(id).body is not [Statement { action: :reject, .. }])
  if real.is_empty() { all } else { real }
}

// For each class that an object may have, returns those in which its methods are looked for.
fn Catalog.lineages_of(self, object: Expression, within: Int) -> List<List<Int>> {
  caller = @function(within)
  if is_self(object) {
    own = caller.in_class else @classes_by_name.get(caller.owner) else return []
    return @module.classes.filter_map(class => {
      at = try class.lineage.find(own)
      copy class.lineage[(if is_super(object) { at + 1 } else { 0 })..]
    })
  }

  if @class_named(object, within) is some(class) { return [@module.classes[class].lineage] }
  given: List<Expression> = match object.form {
    :variable(local) if not caller.parameters.any(each => each.name == local) =>
      caller.values_of(local)
    else => [object]
  }

  classes = given.filter_map(value => {
    if value.form is :call(callee, _) { @class_named(callee, within) } else { none }
  })

  if classes.size < given.size { [] } else { classes.map(class => @module.classes[class].lineage) }
}

// Whether an object comes out of a collection, or from a function in the file. `pending` has the
// locals that are being followed.
fn Catalog.may_be_of_any_class(self, object: Expression, within: Int, pending: [Text]) -> Bool {
  match object.form {
    :item(_, _) | :conditional(_, _, _) => true
    :call(callee, _) => @by_name.has(syntax.bare_name(callee.source))
      and not (callee.form is :attribute(owner, _) and @is_foreign(owner, within))
    :variable(local) if not pending.has(local) => @function(within)
      .values_of(local)
      .any(value => { @may_be_of_any_class(value, within, pending + [local]) })
    else => false
  }
}

// Whether a name that has no `def` may be given a function as the file runs.
fn Catalog.may_hold_function(self, name: Str, within: Int) -> Bool {
  outer = @by_name.get(@function(within).owner) else []
  if @module.variables.has(name) or outer.any(id => @is_local(name, id)) { return true }
  value = @module.constants.get(name) else return false
  parts = if value.form is :call(_, arguments) {
    arguments.map(each => each.value)
  } else {
    [copy value]
  }

  parts.any(part => {
    part.dotted_name() is some(dotted)
      and (@by_name.has(syntax.bare_name(dotted)) or @named_role(dotted) is not none)
  })
}
