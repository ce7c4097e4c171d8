{
  "works": [
    {"id": "Farol", "kind": "song"}
  ],
  "claims": [
    {"id": "c1", "claimant": "Carlos", "work": "Farol", "role": "composer",
     "percent": 100, "region": "world", "from": "1990-01-01"},
    {"id": "c2", "claimant": "Ana", "work": "Farol", "role": "lyricist",
     "percent": 50, "region": "world", "from": "1990-01-01"},
    {"id": "c3", "claimant": "Muñoz", "work": "Farol", "role": "lyricist",
     "percent": 50, "region": "world", "from": "1990-01-01"}
  ],
  "performances": [
    {"id": "March", "date": "2026-03-14", "territory": "AR", "fee": 20.00, "set_list": [
      {"work": "Farol", "seconds": 180}
    ]}
  ]
}
