// How the search treats the standard library's types.

part of groupscope

// The block for variants would put `.some` in the path.
pub Optional<T: Config> is Config {
  fn collect_groups(self, path: Str, edit found: List<Field>) {
    if self is some(value) { value.collect_groups(path, edit found) }
  }

  spec fn groups_at(self, path: [u8]) -> [Finding] {
    if self is some(value) { value.groups_at(path) } else { [] }
  }
}

pub Read<T: Config> is Config {
  fn collect_groups(self, path: Str, edit found: List<Field>) {
    T.collect_groups(self, path, edit found)
  }

  spec fn groups_at(self, path: [u8]) -> [Finding] { T.groups_at(self, path) }
}

pub Slice<T: Config> is Config {
  fn collect_groups(self, path: Str, edit found: List<Field>) {
    for index, item in self {
      invariant adds_exactly(old found, found, in_items(self, index, path))

      collect_part(item, "{path}[{index}]", edit found)
    }
  }

  spec fn groups_at(self, path: [u8]) -> [Finding] { in_items(self, @size, path) }
}

pub List<T: Config> is Config {
  fn collect_groups(self, path: Str, edit found: List<Field>) {
    self[..].collect_groups(path, edit found)
  }

  spec fn groups_at(self, path: [u8]) -> [Finding] { in_items(self, @size, path) }
}

pub Array<T: Config, n> is Config {
  fn collect_groups(self, path: Str, edit found: List<Field>) {
    self[..].collect_groups(path, edit found)
  }

  spec fn groups_at(self, path: [u8]) -> [Finding] { in_items(self[..], n, path) }
}

pub Deque<T: Config> is Config {
  fn collect_groups(self, path: Str, edit found: List<Field>) {
    for index, item in self {
      invariant adds_exactly(old found, found, in_deque(self, index, path))

      collect_part(item, "{path}[{index}]", edit found)
    }
  }

  spec fn groups_at(self, path: [u8]) -> [Finding] { in_deque(self, @size, path) }
}

pub Set<T: Config + Key> is Config {
  fn collect_groups(self, path: Str, edit found: List<Field>) {
    var index = 0
    for item in self {
      invariant adds_exactly(old found, found, in_set(self, index, path))

      collect_part(item, "{path}[{index}]", edit found)
      index += 1
    }
  }

  spec fn groups_at(self, path: [u8]) -> [Finding] { in_set(self, @size, path) }
}

// A key can be a group too, as in a table of rate limits.
pub Map<K: Config + Key + Shown, V: Config> is Config {
  fn collect_groups(self, path: Str, edit found: List<Field>) {
    for key, value in self {
      invariant adds_exactly(old found, found, in_map(self, @size - _rest.size(), path))

      name = key_text(key)
      collect_part(key, "{named_path(path, "keys")}[{name}]", edit found)
      collect_part(value, "{path}[{name}]", edit found)
    }
  }

  spec fn groups_at(self, path: [u8]) -> [Finding] { in_map(self, @size, path) }
}

// A claim can only say how a key of any type is printed by calling the same function as the code.
internal fn key_text(key: any Shown) -> Text { "{key}" }

pub Bool is Leaf
pub Char is Leaf
pub Int is Leaf
pub i8 is Leaf
pub i16 is Leaf
pub i32 is Leaf
pub i128 is Leaf
pub u8 is Leaf
pub u16 is Leaf
pub u32 is Leaf
pub u64 is Leaf
pub F32 is Leaf
pub F64 is Leaf
pub Text is Leaf
pub Str is Leaf
pub Duration is Leaf
pub Moment is Leaf
pub time.Timestamp is Leaf
pub Path is Leaf
pub Url is Leaf
pub net.Host is Leaf
pub system.Setting is Leaf

every Decimal is Config {
  fn collect_groups(self, _: Str, edit _: List<Field>) {}
  spec fn groups_at(self, _: [u8]) -> [Finding] { [] }
}

every Index is Config {
  fn collect_groups(self, _: Str, edit _: List<Field>) {}
  spec fn groups_at(self, _: [u8]) -> [Finding] { [] }
}
