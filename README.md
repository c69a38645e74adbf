# groupscope

A Stet package that refuses a configuration whose administratively scoped multicast groups would leak out of their zones.
