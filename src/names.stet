// The names that a plan declares for one kind of thing.
import ./statement { Invalid, Location, Statement }

pub type Names<T> { noun: Text, declared: Map<Text, (T, Location)> }

pub fn Names.new<T>(noun: Str) -> Names<T> { Names { noun, declared: Map() } }

// Declares the statement's subject as the name of `value`.
pub fn Names.declare(edit self, statement: Statement, take value: T) {
  name = statement.subject()
  if @declared.get(name) is some((_, earlier)) {
    fail Invalid { message: "there's already a {@noun} named `{name}`, at {earlier}" }
  }

  @declared[name] = (value, statement.location)
}

pub fn Names.find(self, name: Str) -> read T {
  found = @declared.get(name) else fail Invalid { message: "there's no {@noun} named `{name}`" }
  found.0
}
