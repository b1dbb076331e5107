// The values that names have been given so far.

pub data Binding { name: Text, value: List<u8> }

// The entries are sorted by name, so the order in which names were bound doesn't affect `==`.
pub type Bindings { pub readonly entries: List<Binding> = [] }

pub fn Bindings.new() -> Bindings { Bindings {} }

fn Bindings.place_for(self, name: Str) -> Int {
  @entries.partition_point(entry => entry.name < name)
}

pub fn Bindings.get(self, name: Str) -> [u8]? {
  entry = try @entries.get(@place_for(name))
  if entry.name == name { entry.value } else { none }
}

pub fn Bindings.bind(edit self, name: Str, value: [u8]) {
  if @get(name) is not none { panic("a name is bound only once") }
  @entries.insert(@place_for(name), Binding { name, value })
}

// About how much memory a copy takes.
pub fn Bindings.size_in_bytes(self) -> Int {
  @entries.sum(entry => 96 + entry.name.size + entry.value.size)
}
