// Finds the Groups in a value of any type.

part of groupscope

// A type that can be searched for Groups. Records, variants and tuples meet it if their parts do.
//
// There's no block for `every other type`, on purpose. It would take a type whose fields it can't
// see to hold no group, and a leak would pass unnoticed.
pub trait Config reads {
  else "If it's yours and has private fields, write `T is Config \{ may read }` in its module. If it holds no group, the record that has it can leave it out, by `is Config \{ skip field }`."

  // Adds each Group in this value to `found`. `path` is where the value is in the configuration.
  collect_groups(self, path: Str, edit found: List<Field>) uses nothing
}

// Lists a configuration's groups, scoped or not, in the order that its fields are declared.
pub fn find_groups(config: any Config) -> List<Field> {
  var found = List<Field>()
  config.collect_groups("", edit found)
  found
}

pub Group is Config {
  fn collect_groups(self, path: Str, edit found: List<Field>) {
    found.push(Field { path, group: self })
  }
}

// Marks a type that holds no group address, so that the search stops there.
trait Leaf {}

every Leaf is Config {
  fn collect_groups(self, _: Str, edit _: List<Field>) {}
}

// Nothing is sent to the Group inside a Prefix, so a configuration can carry its own zones.
pub Prefix is Leaf

every record of Config is Config {
  fn collect_groups(self, path: Str, edit found: List<Field>) {
    for part in Self {
      self[part].collect_groups(part_path(path, part.name, part.index), edit found)
    }
  }
}

every variant of Config is Config {
  fn collect_groups(self, path: Str, edit found: List<Field>) {
    match self {
      for case(values) => {
        case_path = named_path(path, case.name)
        for part in case {
          if case.size == 1 and part.name.is_empty() {
            values[part].collect_groups(case_path, edit found)
          } else {
            values[part].collect_groups(part_path(case_path, part.name, part.index), edit found)
          }
        }
      }
    }
  }
}

// A refined or distinct type, a Box or a Frozen.
every wrapper of Config is Config {
  fn collect_groups(self, path: Str, edit found: List<Field>) {
    for part in Self { self[part].collect_groups(path, edit found) }
  }
}

fn named_path(path: Str, name: Str) -> Text {
  if path.is_empty() { name } else { "{path}.{name}" }
}

// A part that has no name, such as a tuple's, goes by its position.
fn part_path(path: Str, name: Str, index: Int) -> Text {
  if name.is_empty() { named_path(path, "{index}") } else { named_path(path, name) }
}
