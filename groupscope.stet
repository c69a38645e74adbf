// Refuses a configuration whose administratively scoped multicast groups (RFC 2365) would leak out
// of their zones.

pub module

must be proved

part addresses, notation, zones

import addr
