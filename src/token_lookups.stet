part of catalog

// Which lookups may have a token for their key. It goes by names, and follows a token through
// variables, arguments, results and the lists that it's added to.

fn Catalog.find_lookups(edit self) {
  if @module.functions.all(function => function.lookups.is_empty()) { return }
  var flows = Links<Cell> {}
  for id in 0..@module.functions.size { @add_flows(edit flows, id) }
  with_tokens = flows.reached_from([:input])
  for id, function in @module.functions {
    found = function.lookups.filter(lookup => {
      @sources_of(lookup.key(), id).any(source => with_tokens.has(source))
        and not function.caught_at(lookup.line).has(lookup.error)
        and not @is_read_by_peek(lookup.table().source)
        and not @only_leads_to_error(lookup, id)
    })

    if not found.is_empty() { @lookups[id] = found }
  }
}

pub fn Catalog.has_lookups(self) -> Bool { not @lookups.is_empty() }

// Returns the lookups in a function that may refuse a token.
pub fn Catalog.lookups_in(self, id: Int) -> [Lookup] {
  if @lookups.get(@original_of(id)) is some(found) { found } else { [] }
}

// Unlike a parser, a token is also followed out of a function, and into and out of a list.
fn Catalog.add_flows(self, edit flows: Links<Cell>, id: Int) {
  syntax.walk(@function(id).body, part => {
    @for_each_transfer(part, id, (value, cells) => flows.add(@sources_of(value, id), cells))
    match part {
      :statement(Statement { action: :give(value), .. }) =>
        flows.add(@sources_of(value, id), [:result(id)])
      :statement(Statement { action: :for_loop(each), .. }) =>
        flows.add(@sources_of(each.items, id), [:local(id, each.variable)])
      :expression(Expression { form: :call(callee, written), .. }) => {
        if callee.form is :attribute(list, "append" | "add")
            and @passed(callee, written, id) is [item] {
          flows.add(@sources_of(item.value, id), @cells_in(list, id))
        }
      }
      else => {}
    }
  })
}

// Returns the cells from which a value may come, as a whole or as a token's kind or text.
fn Catalog.sources_of(self, value: Expression, within: Int) -> List<Cell> {
  callee = value.as_call().0
  match @meaning(callee, within, is_called: value.form is :call(_, _)) {
    :helper(:peek | :consume | :accept, _) => return [:input]
    :function(id) =>
      return (@rivals(callee, within, is_called: true) + [id]).map(each => Cell.result(each))
    else => {}
  }

  match value.form {
    _ if @roles.has(within) and @is_taken_from_list(value, within) => [:input]
    :variable(name) => @cells_named(name, within)
    :attribute(object, name) if is_self(object) => [:shared(".{name}")]
    :attribute(object, name) if name == "name" or values.field_named(name) is not none =>
      @sources_of(object, within)
    :item(object, index) if index.source is "0" | "1" | "-1" => @sources_of(object, within)
    :after(_, inner) | :collection([inner]) => @sources_of(inner, within)
    :conditional(_, yes, no) => @sources_of(yes, within) + @sources_of(no, within)
    :all_of(parts) | :any_of(parts) => parts.flat_map(part => @sources_of(part, within))
    else => []
  }
}

// Whether this is like `self.tokens[self.pos]` or `self.tokens.pop(0)`.
fn Catalog.is_taken_from_list(self, value: Expression, within: Int) -> Bool {
  @cursor.is_moved_by(value, @function(within))
    or value.form is :item(_, index)
      and index.has_part(used => @cursor.has(used.source, @function(within)))
}
