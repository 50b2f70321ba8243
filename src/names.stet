// The names that a plan declares for one kind of thing. Names that look alike are the same name.
import ./appearance
import ./statement { Invalid, Location, Statement }

pub type Names<T> { noun: Text, declared: Map<Text, (T, Location)> }

pub fn Names.new<T>(noun: Str) -> Names<T> { Names { noun, declared: Map() } }

// Declares the statement's subject as the name of `value`.
pub fn Names.declare(edit self, statement: Statement, take value: T) {
  name = statement.subject()
  key = appearance.of(name)
  if @declared.get(key) is some((_, earlier)) {
    fail Invalid { message: "there's already a {@noun} named `{name}`, at {earlier}" }
  }

  @declared[key] = (value, statement.location)
}

pub fn Names.has(self, name: Str) -> Bool { @declared.has(appearance.of(name)) }

pub fn Names.find(self, name: Str) -> read T {
  found = @declared.get(appearance.of(name))
    else fail Invalid { message: "there's no {@noun} named `{name}`" }
  found.0
}
