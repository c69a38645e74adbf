// How the search treats the standard library's types.

part of groupscope

// The block for variants would put `.some` in the path.
pub Optional<T: Config> is Config {
  fn collect_groups(self, path: Str, edit found: List<Field>) {
    if self is some(value) { value.collect_groups(path, edit found) }
  }
}

pub Read<T: Config> is Config {
  fn collect_groups(self, path: Str, edit found: List<Field>) {
    T.collect_groups(self, path, edit found)
  }
}

pub Slice<T: Config> is Config {
  fn collect_groups(self, path: Str, edit found: List<Field>) {
    for index, item in self { item.collect_groups("{path}[{index}]", edit found) }
  }
}

pub List<T: Config> is Config {
  fn collect_groups(self, path: Str, edit found: List<Field>) {
    self[..].collect_groups(path, edit found)
  }
}

pub Array<T: Config, n> is Config {
  fn collect_groups(self, path: Str, edit found: List<Field>) {
    self[..].collect_groups(path, edit found)
  }
}

pub Deque<T: Config> is Config {
  fn collect_groups(self, path: Str, edit found: List<Field>) {
    for index, item in self { item.collect_groups("{path}[{index}]", edit found) }
  }
}

pub Set<T: Config + Key> is Config {
  fn collect_groups(self, path: Str, edit found: List<Field>) {
    var index = 0
    for item in self {
      item.collect_groups("{path}[{index}]", edit found)
      index += 1
    }
  }
}

// A key can be a group too, as in a table of rate limits.
pub Map<K: Config + Key + Shown, V: Config> is Config {
  fn collect_groups(self, path: Str, edit found: List<Field>) {
    for key, value in self {
      key.collect_groups("{named_path(path, "keys")}[{key}]", edit found)
      value.collect_groups("{path}[{key}]", edit found)
    }
  }
}

pub Bool is Leaf
pub Char is Leaf
pub Int is Leaf
pub i8 is Leaf
pub i16 is Leaf
pub i32 is Leaf
pub i128 is Leaf
pub u8 is Leaf
pub u16 is Leaf
pub u32 is Leaf
pub u64 is Leaf
pub F32 is Leaf
pub F64 is Leaf
pub Text is Leaf
pub Str is Leaf
pub Duration is Leaf
pub Moment is Leaf
pub time.Timestamp is Leaf
pub Path is Leaf
pub Url is Leaf
pub net.Host is Leaf
pub system.Setting is Leaf

every Decimal is Config {
  fn collect_groups(self, _: Str, edit _: List<Field>) {}
}

every Index is Config {
  fn collect_groups(self, _: Str, edit _: List<Field>) {}
}
