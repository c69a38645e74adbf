// Finds the Groups and Pools in a value of any type.

part of groupscope

// A type that can be searched for Groups and Pools. Records, variants and tuples meet it if their
// parts do. A type that the search can't see into is a compile error, since taking it to hold no
// group would let a leak pass unnoticed.
pub trait Config reads {
  else "If it's yours, and has private fields or skips some for another trait, write `T is Config \{ may read }` in its module. If it holds no group, the record that has it can leave it out, by `is Config \{ skip field }`. If it or its `Config` comes from a second copy of groupscope, have the program and its libraries add the same version, under the same name."

  // Adds each Group and Pool in this value to `found`. `path` is where the value is in the
  // configuration.
  collect_groups(self, path: Str, edit found: List<Field>) uses nothing {
    claim adds_exactly(old found, found, @groups_at(path))
  }

  // What the value holds, and at which paths. Only proofs use it. A user who writes their own
  // `collect_groups` can leave it out, and then has nothing to prove.
  spec groups_at(self, _path: [u8]) -> [Finding] { [:unknown] }

  // These two, and each line below that says `copy` or `copied`, are for a second copy of this
  // package (copies.stet). They do nothing to the search of any other type. They're here because a
  // trait has just one block for each shape, so a copy's types come through the same ones.
  internal const copy_role: CopyRole = :other
  internal copied_group(self) -> Group? uses nothing { none }
}

// Lists a configuration's groups and pools, scoped or not, in the order that its fields are
// declared.
pub fn find_groups(config: any Config) -> List<Field> {
  claim adds_exactly([], result, config.groups_at(""))

  var found = List<Field>()
  config.collect_groups("", edit found)
  found
}

// Searches one of a value's several parts. A user's `collect_groups` can do anything to the list
// that it's given, so each part gets an empty one, and can't lose what was found in the others.
fn collect_part(value: any Config, path: Str, edit found: List<Field>) {
  claim adds_exactly(old found, found, value.groups_at(path))
  claim keeps(old found, found)

  var own = List<Field>()
  value.collect_groups(path, edit own)
  found.append(own)
}

pub Group is Config {
  fn collect_groups(self, path: Str, edit found: List<Field>) {
    found.push(Field { path, pool: @to_pool() })
  }

  spec fn groups_at(self, path: [u8]) -> [Finding] {
    [:pool(path, Pool { first: self, last: self })]
  }
}

// Without this, a Pool would be searched as a record, and only its two ends would be checked.
pub Pool is Config {
  fn collect_groups(self, path: Str, edit found: List<Field>) {
    found.push(Field { path, pool: self })
  }

  spec fn groups_at(self, path: [u8]) -> [Finding] { [:pool(path, self)] }
}

// Marks a type that holds no group address, so that the search stops there.
trait Leaf {}

every Leaf is Config {
  fn collect_groups(self, _: Str, edit _: List<Field>) {}
  spec fn groups_at(self, _: [u8]) -> [Finding] { [] }
}

// Nothing is sent to the Group inside a Prefix, so a configuration can carry its own zones.
pub Prefix is Leaf

every record of Config is Config {
  fn collect_groups(self, path: Str, edit found: List<Field>) {
    if is_copied_address<Self>() { return collect_copied(self, path, edit found) }

    spec var done = List<Finding>()
    for part in Self {
      // This lets the proof take one part at a time, however many there are.
      invariant adds_exactly(old found, found, done)

      spec before = found
      spec next = self[part].groups_at(dotted(path, label(part.name, part.index)))
      collect_part(self[part], part_path(path, part.name, part.index), edit found)

      // This package's types don't need this step. But a user's proof repeats this one, and is lost
      // without it if their record is wide (test/importer.sh).
      proof adds_in_turn(old found, before, found, done, next)
      spec done += next
    }
  }

  spec fn groups_at(self, path: [u8]) -> [Finding] {
    if is_copied_address<Self>() { return copied_at(self, path) }

    var all = List<Finding>()
    for part in Self {
      all += self[part].groups_at(dotted(path, label(part.name, part.index)))
    }

    all
  }

  copy_role = role_of_record<Self>()
  fn copied_group(self) -> Group? { group_in(self, "bits") }
}

every variant of Config is Config {
  fn collect_groups(self, path: Str, edit found: List<Field>) {
    refuse_unreadable_copy<Self>()

    match self {
      for case(values) => {
        case_path = named_path(path, case.name)
        spec var done = List<Finding>()
        for part in case {
          // This lets the proof take one part at a time, however many there are.
          invariant adds_exactly(old found, found, done)

          spec before = found
          spec next =
            values[part].groups_at(in_case(path, case.name, case.size, part.name, part.index))
          if case.size == 1 and part.name.is_empty() {
            collect_part(values[part], case_path, edit found)
          } else {
            collect_part(values[part], part_path(case_path, part.name, part.index), edit found)
          }

          // As in a record, this step is for a user's case that has many values.
          proof adds_in_turn(old found, before, found, done, next)
          spec done += next
        }
      }
    }
  }

  spec fn groups_at(self, path: [u8]) -> [Finding] {
    var all = List<Finding>()
    match self {
      for case(values) => {
        for part in case {
          all += values[part].groups_at(in_case(path, case.name, case.size, part.name, part.index))
        }
      }
    }

    all
  }

  copy_role = role_of_variant<Self>()
}

// A refined or distinct type, a Box or a Frozen.
every wrapper of Config is Config {
  fn collect_groups(self, path: Str, edit found: List<Field>) {
    refuse_unreadable_copy<Self>()

    for part in Self { self[part].collect_groups(path, edit found) }
  }

  spec fn groups_at(self, path: [u8]) -> [Finding] {
    var all = List<Finding>()
    for part in Self { all += self[part].groups_at(path) }
    all
  }

  copy_role = role_of_wrapper<Self>()
}

// No type meets Unsearchable, so this block accepts nothing, and only changes an error's words.
// Without it, a type that skips a field for another trait would get Stet's advice in place of
// Config's. It has to be the last block, so groupscope.stet lists this file after standard_types.
trait Unsearchable {}

every other Unsearchable is Config {
  fn collect_groups(self, _: Str, edit _: List<Field>) {}
}

fn named_path(path: Str, name: Str) -> Text {
  claim result == dotted(path, name)

  if path.is_empty() { name } else { "{path}.{name}" }
}

// A part that has no name, such as a tuple's, goes by its position.
fn part_path(path: Str, name: Str, index: Int) -> Text {
  claim result == dotted(path, label(name, index))

  if name.is_empty() { named_path(path, "{index}") } else { named_path(path, name) }
}
