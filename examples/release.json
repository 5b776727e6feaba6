{
  "file_size": "64MiB",
  "peers": [
    {"name": "build", "has_file": true, "upload": "40Mbit/s", "leaves_at": "18s"},
    {"name": "web", "count": 3, "upload": "20Mbit/s"},
    {"name": "edge", "upload": "5Mbit/s", "latency": "80ms", "loss": "3%"}
  ]
}
