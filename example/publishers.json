{
  "works": [
    {"id": "Farol", "kind": "song", "is_published_separately": true}
  ],
  "claims": [
    {"id": "c1", "claimant": "Sur", "work": "Farol", "role": "music_publisher",
     "percent": 100, "region": "world", "from": "1990-01-01"},
    {"id": "c2", "claimant": "Norte", "work": "Farol", "role": "lyrics_publisher",
     "percent": 100, "region": "world", "from": "1990-01-01"},
    {"id": "c3", "claimant": "Oeste", "work": "Farol", "role": "lyrics_publisher",
     "percent": 100, "region": "world", "from": "1990-01-01"}
  ],
  "performances": [
    {"id": "Boedo", "date": "2026-03-14", "territory": "AR", "fee": 1000.00, "set_list": [
      {"work": "Farol", "seconds": 180}
    ]}
  ]
}
