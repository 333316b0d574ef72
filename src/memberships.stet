// What a route knows from tests such as `name in self.classes`, so that a lookup needn't repeat
// one.
import ./values { Field, Value }

// That a key is in a table. `table` is as it's written.
pub data Membership { table: Text, key: Key }

pub type Key =
  | token(distance: Int, Field)
  | local(frame: Int, name: Text, Field?)  // A variable, or a field of the token that it holds.
  | written(Text)                          // Anything else, such as `self.name`.

pub fn key_of(value: Value) -> Key? {
  (distance, field) = try value.as_token()
  :token(distance, if field.is_text() { :text } else { field })
}

// Returns the memberships about `holder`, as they are about a local that has its value.
pub fn for_local(known: [Membership], holder: Key, frame: Int, name: Str) -> List<Membership> {
  known.filter_map(each => {
    field: Field? = match each.key {
      _ if each.key == holder => none
      :token(distance, part) if holder == :token(distance, :whole) => part
      :local(at, own, part) if holder == :local(at, own, none) => part
      else => return none
    }

    Membership { table: each.table, key: :local(frame, name, field) }
  })
}

// Returns the membership as it is once the input has moved on, and `change` has been made to each
// value.
pub fn Membership.moved(self, change: fn(Value) -> Value) -> Membership? {
  match @key {
    :token(distance, field) => Membership {
      ..self,
      key: try key_of(change(:token(distance, field))),
    }
    :local(_, _, _) => self
    :written(_) => none
  }
}

// Whether an assignment to this name may make it untrue.
pub fn Membership.goes_by(self, frame: Int, name: Str) -> Bool {
  @table == name or match @key {
    :token(_, _) => false
    :local(at, own, _) => at == frame and own == name
    :written(source) => source.contains(name)
  }
}
