// Stores each distinct set of bindings once, so that it can be known by its number.
import ./bindings { Bindings }
import ./budget { Budget }

pub type Scope = Int

// The scope in which no name has a value.
pub const empty: Scope = 0

pub type Scopes { all: Set<Bindings> }

pub fn Scopes.new() -> Scopes { Scopes { all: Set.of([Bindings()]) } }

pub fn Scopes.at(self, scope: Scope) -> read Bindings { @all.key_at(scope) }

// `fresh` has none of the scope's names.
pub fn Scopes.extend(edit self, scope: Scope, fresh: Bindings, edit budget: Budget) -> Scope {
  if fresh.entries.is_empty() { scope } else { @intern(@at(scope).joined(fresh), edit budget) }
}

// The scopes have no name in common.
pub fn Scopes.join(edit self, outer: Scope, inner: Scope, edit budget: Budget) -> Scope {
  if outer == empty { return inner }
  if inner == empty { return outer }
  @intern(@at(outer).joined(@at(inner)), edit budget)
}

fn Scopes.intern(edit self, take values: Bindings, edit budget: Budget) -> Scope {
  budget.spend_bytes(values.size_in_bytes())
  if @all.position(values) is some(known) { return known }
  @all.put(values)
  @all.size - 1
}
