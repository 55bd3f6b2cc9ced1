// Matches two files' columns by name, and compares a pair of rows by them.
import ./fields { Fields, shown }
import ./refusals { Refusal }

pub type Name = List<u8>

// The names that were given with --key and --ignore.
pub data Choices { keys: List<Name> = [], ignored: List<Name> = [] }

// A column that's in both files, and its position in each.
pub data Shared { name: Name, old_at: Size, new_at: Size }

// Rows match if they agree in `keys`. Unless some were chosen, those are all that are compared.
pub type Columns {
  pub readonly removed: List<Name>,
  pub readonly added: List<Name>,
  pub readonly compared: List<Shared>,
  pub readonly keys: List<Shared>,
}
  claim not @compared.is_empty()

// A file's name, and those of its columns, which are all different.
pub data Header { file_name: Text, names: List<Name> }

pub fn Columns.new(before: Header, after: Header, choices: Choices) -> Columns {
  // The columns that are compared are just those that are in both files and aren't ignored.
  claim if succeeds {
    every column in result.compared {
      column.is_in(before, after) and not choices.ignored.has(column.name)
    }
  }

  claim if succeeds {
    every name in after.names {
      if before.names.has(name) and not choices.ignored.has(name) {
        any column in result.compared { column.name == name }
      }
    }
  }

  // Any other column that isn't ignored is a difference.
  claim every name: Name {
    if succeeds {
      result.removed.has(name) == is_only_in(name, before, after, choices)
        and result.added.has(name) == is_only_in(name, after, before, choices)
    }
  }

  // Rows are matched by the keys that were given, or else by all that's compared.
  claim if succeeds and choices.keys.is_empty() { result.keys == result.compared }
  claim if succeeds and not choices.keys.is_empty() {
    result.keys.size == choices.keys.size and every k, key in result.keys {
      key.name == choices.keys[k] and key.is_in(before, after) and not choices.ignored.has(key.name)
    }
  }

  // A key is compared too, so rows that are the same have the same key.
  claim if succeeds { result.compares_keys() }

  (old_places, new_places) = (places_of(before.names), places_of(after.names))
  ignored = Set.of(choices.ignored)
  var keys = List<Shared>()
  for k, name in choices.keys {
    invariant every key in keys { old_places.get(key.name) == key.old_at }

    if choices.keys[..k].has(name) { fail bad_key(name, "is given twice") }
    if ignored.has(name) { fail bad_key(name, "is also ignored") }
    old_at = old_places.get(name) else fail bad_key(name, "isn't a column of {before.file_name}")
    new_at = new_places.get(name) else fail bad_key(name, "isn't a column of {after.file_name}")
    keys.push(Shared { name, old_at, new_at })
  }

  for name in choices.ignored {
    if not old_places.has(name) and not new_places.has(name) {
      fail Refusal { message: "--ignore {shown(name)} isn't a column of either file" }
    }
  }

  var compared = List<Shared>()
  for new_at, name in after.names {
    invariant every key in keys { key.new_at >= new_at or compared.has(key) }

    if not ignored.has(name) and old_places.get(name) is some(old_at) {
      compared.push(Shared { name, old_at, new_at })
    }
  }

  if compared.is_empty() {
    fail Refusal {
      message: "there's no column to compare, since the files share none that isn't ignored",
    }
  }

  Columns {
    removed: before.names.filter(name => not ignored.has(name) and not new_places.has(name)),
    added: after.names.filter(name => not ignored.has(name) and not old_places.has(name)),
    keys: if keys.is_empty() { compared } else { keys },
    compared,
  }
}

// The same columns, as if no key had been chosen.
pub fn Columns.without_keys(self) -> Columns {
  claim result.compared == @compared and result.keys == @compared

  Columns { ..self, keys: @compared }
}

// The key's positions in each file.
pub fn Columns.old_key(self) -> List<Size> { @keys.map(key => key.old_at) }

pub fn Columns.new_key(self) -> List<Size> { @keys.map(key => key.new_at) }

spec fn Columns.compares_keys(self) -> Bool {
  every key in @keys { @compared.has(key) }
}

spec fn Shared.is_in(self, before: Header, after: Header) -> Bool {
  @old_at < before.names.size
    and before.names[@old_at] == @name
    and @new_at < after.names.size
    and after.names[@new_at] == @name
}

spec fn is_only_in(name: Name, own: Header, other: Header, choices: Choices) -> Bool {
  own.names.has(name) and not other.names.has(name) and not choices.ignored.has(name)
}

fn places_of(names: [Name]) -> Map<Name, Size> {
  claim every name: Name { result.has(name) == names.has(name) }
  claim every name, at in result { at < names.size and names[at] == name }

  var places = Map<Name, Size>()
  for at, name in names { places[name] = at }
  places
}

fn bad_key(name: Name, problem: Str) -> Refusal {
  Refusal { message: "--key {shown(name)} {problem}" }
}

pub inline fn Shared.differs(self, old_row: Fields, new_row: Fields) -> Bool {
  old_row.value(@old_at) != new_row.value(@new_at)
}

pub type Likeness = same | changed | keys_differ

pub fn Columns.likeness(self, old_row: Fields, new_row: Fields) -> Likeness {
  // Two rows are only called the same if all their compared bytes agree, and then always are.
  claim (result is :same) == agree(@compared, old_row, new_row)
  claim (result is :changed)
    == (agree(@keys, old_row, new_row) and not agree(@compared, old_row, new_row))

  // They're never called the same without comparing a column.
  claim if result is :same {
    any column in @compared { old_row.value(column.old_at) == new_row.value(column.new_at) }
  }

  // Rows whose keys differ are never a pair.
  claim if @compares_keys() and result is not :keys_differ { agree(@keys, old_row, new_row) }

  if not @compared.any(column => column.differs(old_row, new_row)) { return :same }
  if @keys.any(column => column.differs(old_row, new_row)) { :keys_differ } else { :changed }
}

spec fn agree(columns: [Shared], old_row: Fields, new_row: Fields) -> Bool {
  every column in columns { old_row.value(column.old_at) == new_row.value(column.new_at) }
}
