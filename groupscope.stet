// Refuses a configuration whose administratively scoped multicast groups (RFC 2365) would leak out
// of their zones.

pub module

must be proved

// The types that a user meets, and their text.
part addresses, zones, problems, notation, wording

// The search, which finds a configuration's groups and pools.
part standard_types, walk, copies

// The check of what was found.
part checks, runs

// What the claims mean, and the lemmas behind them. None of this runs.
part rule, report, findings, proofs/reports

import addr
import net
import system
import time
import type_parts { Array, Optional, Read, Slice }

// Finds every Group and Pool in a configuration, and refuses it unless each of their scoped
// addresses has a zone, and is filtered at every boundary of each zone that owns it.
pub fn check_config(config: any Config, zones: [Zone]) fails Refused {
  spec fields = find_groups(config)

  claim succeeds == every field in fields { is_pool_allowed(field.pool, zones) }
  claim if fails Refused { problems } { is_exact_report(problems, fields, zones) }
  claim if fails Refused { problems } { problems == report_in_order(fields, zones) }

  check_fields(find_groups(config), zones)
}
