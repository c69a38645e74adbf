{
  "zones": [
    {
      "name": "campus",
      "prefix": "239.1.0.0/16",
      "boundaries": [
        { "name": "wan0", "filters": ["239.0.0.0/8"] },
        { "name": "lab1", "filters": ["239.1.0.0/17"] }
      ]
    }
  ]
}
