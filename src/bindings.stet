// The values that names have been given so far.

pub data Binding { name: Text, value: List<u8> }

// The entries are sorted by name, so the order in which names were bound doesn't affect `==`.
pub type Bindings { pub readonly entries: List<Binding> = [] }

pub fn Bindings.new() -> Bindings { Bindings {} }

fn Bindings.place_for(self, name: Str) -> Int {
  @entries.partition_point(entry => entry.name < name)
}

pub fn Bindings.get(self, name: Str) -> [u8]? {
  entry = try @entries.get(@place_for(name))
  if entry.name == name { entry.value } else { none }
}

pub fn Bindings.bind(edit self, name: Str, value: [u8]) {
  if @get(name) is not none { panic("a name is bound only once") }
  @entries.insert(@place_for(name), Binding { name, value })
}

// Returns the entries of both, which have no name in common.
pub fn Bindings.joined(self, other: Bindings) -> Bindings {
  var entries = List<Binding>(), copied = 0
  entries.reserve(@entries.size + other.entries.size)
  for entry in other.entries {
    if @get(entry.name) is not none { panic("a name is bound only once") }
    place = @place_for(entry.name)
    entries.extend(@entries[copied..place])
    entries.push(entry)
    copied = place
  }

  entries.extend(@entries[copied..])
  Bindings { entries }
}

pub fn Bindings.filter(self, keeps_name: fn(Str) -> Bool) -> Bindings {
  Bindings { entries: @entries.filter(entry => keeps_name(entry.name)) }
}

// About how much memory a copy takes.
pub fn Bindings.size_in_bytes(self) -> Int {
  @entries.sum(entry => entry_bytes(entry.name, entry.value))
}

pub fn entry_bytes(name: Str, value: [u8]) -> Int { 96 + name.size + value.size }

// The values that a pattern can see: its ending's, and those of the rounds that it's in.
pub data Known { shared: read Bindings, own: read Bindings }

pub fn Known.get(self, name: Str) -> [u8]? { @shared.get(name) else @own.get(name) }
