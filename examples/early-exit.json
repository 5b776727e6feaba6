{
  "file_size": "8MiB",
  "peers": [
    {"name": "build", "has_file": true, "upload": "10Mbit/s", "leaves_at": "6s"},
    {"name": "laptop", "upload": "1Mbit/s", "leaves_at": "10s"},
    {"name": "web", "count": 2}
  ]
}
