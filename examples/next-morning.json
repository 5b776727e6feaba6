{
  "file_size": "8MiB",
  "peers": [
    {"name": "build", "has_file": true, "leaves_at": "1h"},
    {"name": "web", "count": 2, "join_stagger": "1m",
      "outages": [{"from": "20h", "until": "24h", "stagger": "10m"}]},
    {"name": "laptop", "joins_at": "23h"}
  ]
}
