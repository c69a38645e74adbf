{
  "discovery": "224.0.0.251",
  "channels": [],
  "pools": ["239.1.0.10-239.1.0.200", "239.1.0.0/16", "239.1.200.0-239.1.201.127"]
}
