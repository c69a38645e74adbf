// Lets the search check the addresses of a second copy of this package, which a library can bring.
//
// To the compiler, that copy's Group, Pool and Prefix are ordinary records, whose types can't be
// named here. Searched by their fields, they'd seem to hold just numbers. So the blocks in
// walk.stet ask this file about each type that they're given. It knows a copy's types by their
// names and fields, when the program is compiled, and refuses to compile one that it can't read.

part of groupscope

// Recognizing a copy's types.

// The first three are a second copy's types, and `bits` is a u32.
internal type CopyRole = group | pool | prefix | bits | other

fn is_copied_address<R: Config>() -> Bool { R.copy_role is :group | :pool | :prefix }

// Generic code can't ask which type a field has, so each type gives its own role, through Config.
fn role_of_record<R: Config + record of Config>() -> CopyRole {
  var fields = List<(Text, CopyRole)>()
  for part<F> in R { fields.push((part.name, F.copy_role)) }
  role_of<R>(R.facts.full_name, fields)
}

// Every version that can be read has its addresses as records, so these only refuse, or give
// `:other`. There are two, since Stet gives a type's name only to code that asks for one shape.
fn role_of_variant<V: Config + variant of Config>() -> CopyRole {
  role_of<V>(V.facts.full_name, [])
}

fn role_of_wrapper<W: Config + wrapper of Config>() -> CopyRole {
  role_of<W>(W.facts.full_name, [])
}

// A role is a constant, so that a failure to work it out stops the build. But Stet only works out a
// constant that some code names, and the search of a variant or a wrapper has no other use for it.
fn refuse_unreadable_copy<T: Config>() { _ = T.copy_role }

// Another version's fields might mean anything, so this refuses those that it doesn't know.
fn role_of<T: Config>(full_name: Str, fields: [(Text, CopyRole)]) -> CopyRole {
  match name_in_copy(full_name, T.facts.has_line<FromText>()) else return :other {
    "Group" => if fields == [("bits", :bits)] { return :group }
    "Pool" => if fields == [("first", :group), ("last", :group)] { return :pool }
    "Prefix" => if fields == [("first", :group), ("length", :other)] { return :prefix }
    else => return :other
  }

  fail type_parts.Refused {
    message: "`{full_name}` comes from a second copy of groupscope, whose addresses this copy can't read. Have the program and its libraries add the same version, under the same name.",
  }
}

// Returns `Group` for `mc/groupscope/groupscope.Group`, or none for a type that isn't a copy's.
fn name_in_copy(full_name: Str, is_from_text: Bool) -> Str? {
  (without_arguments, _) = full_name.cut('<')
  (folder, name) = without_arguments.cut_text("/groupscope.")

  // A copy can also be among the program's files, which start with a dot, or in another package.
  // So can a module that just has this name, but a copy's addresses are all read from text.
  is_this_package = not folder.starts_with(".") and folder.contains("/groupscope")
  if is_this_package or is_from_text { name } else { none }
}

// Reading a copy's addresses.

// Lists a copy's Group or Pool just as this copy's would be. A Prefix adds nothing.
fn collect_copied<R: Config + record of Config>(record: R, path: Str, edit found: List<Field>) {
  claim adds_exactly(old found, found, copied_at(record, path))

  if copied_pool(record) is some(pool) { found.push(Field { path, pool }) }
}

spec fn copied_at<R: Config + record of Config>(record: R, path: [u8]) -> [Finding] {
  if copied_pool(record) is some(pool) { [:pool(path, pool)] } else { [] }
}

fn copied_pool<R: Config + record of Config>(record: R) -> Pool? {
  match R.copy_role {
    :group => (try record.copied_group()).to_pool()
    :pool => {
      first = try group_in(record, "first")
      last = try group_in(record, "last")

      // Only the fields of the copy's Pool are known, and not that it keeps its ends in order.
      span(min(first.bits, last.bits), max(first.bits, last.bits))
    }
    :prefix | :bits | :other => none
  }
}

// Generic code can't write `record.first`, or see what's in a field. It can only go through the
// fields, and call a member of Config on one. So a copy's Pool asks each end for its
// `copied_group`, and that end, a copy's Group, asks its `bits`.
fn group_in<R: record of Config>(record: R, name: Str) -> Group? {
  for part in R {
    if part.name == name { return record[part].copied_group() }
  }

  none
}

// The u32 is where that ends. It's only asked inside a copy's Group, and is a Leaf anywhere else.
pub u32 is Config {
  copy_role = :bits

  fn copied_group(self) -> Group? { Group { bits: self } }
}
