// Reads the lists that follow `each`, and checks them against the names that patterns use.
part of syntax

// What one ending has done with names so far.
type NameUses {
  enclosing: Map<Text, Listing> = Map(),  // those that are listed around what's being read
  first_listed_at: Map<Text, Size> = Map(),
  first_unlisted_line: Map<Text, Int> = Map(),
}

type Listing { offset: Size, is_distinct: Bool, is_used: Bool = false }

// Reads `each (NAME, ...)`, if it comes next.
fn Parser.begin_each(edit self) -> List<OwnName> {
  if not @input.eat_keyword("each", keyword_bytes) { return [] }
  opening = @token_start()
  @input.expect_token("(")
  if @input.eat_token(")") {
    fail @input.error_at(opening, "each needs at least one name")
  }

  var own_names: List<OwnName> = [@own_name(opening)]
  while @input.eat_token(",") { own_names.push(@own_name(opening)) }
  @input.expect_token(")")
  own_names
}

// Reads one name of the list that began at `opening`.
fn Parser.own_name(edit self, opening: Size) -> OwnName {
  var offset = @token_start(), name = @input.eat_word(pattern.name_bytes)
  is_distinct =
    name == "distinct" and @input.skip_to_token() is some(byte) and pattern.name_bytes.has(byte)
  if is_distinct {
    offset = @token_start()
    name = @input.eat_word(pattern.name_bytes)
  }

  if name.is_empty() { fail @input.error_at(offset, "expected a name") }
  if name == "_" {
    fail @input.error_at(offset, "`_` isn't a name, so it can't be listed")
  }

  if @names.enclosing.get(name) is some(earlier) {
    problem = if earlier.offset > opening { "twice" } else { "by an enclosing each too" }
    fail @input.error_at(offset, "`{name}` is listed {problem}")
  }

  @names.enclosing[name] = Listing { offset, is_distinct }
  _ = @names.first_listed_at.get_or_insert(name, offset)
  OwnName { name, is_distinct }
}

fn Parser.note_uses(edit self, line: Pattern, index: Int) {
  for piece in line.pieces {
    :named(name, _) = piece else continue
    if edit @names.enclosing.get(name) is some(listing) {
      listing.is_used = true
      if listing.is_distinct { @distinct_uses.add((index, name)) }
    } else {
      _ = @names.first_unlisted_line.get_or_insert(name, line.source_line)
    }
  }
}

// This follows the shape that these names were listed for.
fn Parser.end_each(edit self, own_names: [OwnName]) {
  for own in own_names {
    listing = @names.enclosing.swap_remove(own.name) else panic("the name was listed")
    if not listing.is_used {
      fail @input.error_at(
        listing.offset,
        "`{own.name}` is listed, but no pattern in this shape uses it",
      )
    }
  }
}

// This follows an ending.
fn Parser.finish_names(edit self) {
  names = replace(edit @names, NameUses {})
  for name, offset in names.first_listed_at {
    line = names.first_unlisted_line.get(name) else continue
    fail @input.error_at(
      offset,
      "`{name}` is listed here, but line {line} uses it where no each lists it",
    )
  }
}
