{
  "discovery": "224.0.0.251",
  "channels": [
    { "name": "news", "group": "239.1.0.1", "port": 5004 },
    { "name": "sport", "group": "239.1.0.2", "port": 5004, "backup": "239.1.200.2" },
    { "name": "weather", "group": "239.9.0.1", "port": 5004 }
  ]
}
