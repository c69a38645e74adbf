// A library can bring its own copy of this package. To the compiler that copy's Group, Pool and
// Prefix are other types, which can't be named here, so the search knows them by names and fields.

part of groupscope

// What a type is to the search. The first three are a second copy's, and `bits` is a u32.
internal type Role = group | pool | prefix | bits | other

// It holds no group by itself, but it's how a copy's Group keeps its address.
pub u32 is Config {
  search_role = :bits

  fn copied_pool(self) -> Pool? { Group { bits: self }.to_pool() }
  fn collect_groups(self, _: Str, edit _: List<Field>) {}
  spec fn groups_at(self, _: [u8]) -> [Finding] { [] }
}

// The smallest pool that has both of these.
fn Pool.stretched_to(self, other: Pool) -> Pool {
  span(min(@first.bits, other.first.bits), max(@last.bits, other.last.bits))
}

fn role_of_record<R: record of Config>() -> Role {
  var fields = List<(Text, Role)>()
  for part<F> in R { fields.push((part.name, F.search_role)) }
  role_of(R.facts.full_name, R.facts.has_line<FromText>(), fields)
}

// This runs when a program is compiled. Another version's fields might mean anything, so it refuses
// those that it doesn't know.
fn role_of(full_name: Str, is_from_text: Bool, fields: [(Text, Role)]) -> Role {
  match name_in_copy(full_name, is_from_text) else return :other {
    "Group" => if fields == [("bits", :bits)] { return :group }
    "Pool" => if fields == [("first", :group), ("last", :group)] { return :pool }
    "Prefix" => if fields == [("first", :group), ("length", :other)] { return :prefix }
    else => return :other
  }

  fail type_parts.Refused {
    message: "`{full_name}` comes from a second copy of groupscope, whose addresses this copy can't read. Have the program and its libraries add the same version, under the same name.",
  }
}

// Returns `Group` for `mc/groupscope/groupscope.Group`, or none for a type that isn't a copy's.
fn name_in_copy(full_name: Str, is_from_text: Bool) -> Str? {
  (without_arguments, _) = full_name.cut('<')
  (folder, name) = without_arguments.cut_text("/groupscope.")

  // A copy can also be among the program's files, which start with a dot, or in another package.
  // So can a module that just has this name, but a copy's addresses are all read from text.
  is_this_package = not folder.starts_with(".") and folder.contains("/groupscope")
  if is_this_package or is_from_text { name } else { none }
}
