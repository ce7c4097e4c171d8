{
  "works": [
    {"id": "Farol de Barracas", "kind": "song"},
    {"id": "El Tranvía", "kind": "wordless", "expiries": [
      {"right": "music", "region": {"except": ["ES"]}, "protected_until": "2019-12-31"},
      {"right": "music", "region": {"only": ["ES"]}, "protected_until": "2029-12-31"}
    ]},
    {"id": "El Tranvía (arr.)", "kind": {"arrangement": "El Tranvía"}},
    {"id": "Popurrí del Sur", "kind": {"medley": [
      {"work": "Farol de Barracas", "seconds": 100, "is_instrumental": true},
      {"work": "El Tranvía (arr.)", "seconds": 200}
    ]}}
  ],
  "claims": [
    {"id": "c1", "claimant": "Carlos Ibarra", "work": "Farol de Barracas", "role": "composer",
     "percent": 100, "region": "world", "from": "1988-04-01"},
    {"id": "c2", "claimant": "Ana Quiroga", "work": "Farol de Barracas", "role": "lyricist",
     "percent": 100, "region": "world", "from": "1988-04-01"},
    {"id": "c3", "claimant": "Herederos de Muñoz", "work": "Farol de Barracas", "role": "lyricist",
     "percent": 50, "region": {"only": ["AR", "UY"]}, "from": "2026-01-01"},
    {"id": "c4", "claimant": "Editorial Riachuelo", "work": "Farol de Barracas", "role": "publisher",
     "percent": 100, "region": "world", "from": "1996-07-01", "until": "2026-06-30"},
    {"id": "c5", "claimant": "Familia Bassi", "work": "El Tranvía", "role": "composer",
     "percent": 100, "region": "world", "from": "1949-08-20"},
    {"id": "c6", "claimant": "Inés Roldán", "work": "El Tranvía (arr.)", "role": "arranger",
     "percent": 100, "region": "world", "from": "2021-03-01"},
    {"id": "c7", "claimant": "Inés Roldán", "work": "Popurrí del Sur", "role": "arranger",
     "percent": 100, "region": "world", "from": "2024-05-01"}
  ],
  "performances": [
    {"id": "San Telmo", "date": "2026-03-14", "territory": "AR", "fee": 1000.00, "set_list": [
      {"work": "Farol de Barracas", "seconds": 200},
      {"work": "Popurrí del Sur", "seconds": 300}
    ]},
    {"id": "Madrid", "date": "2026-09-05", "territory": "ES", "fee": 500.00, "set_list": [
      {"work": "Farol de Barracas", "seconds": 200},
      {"work": "El Tranvía (arr.)", "seconds": 160}
    ]}
  ]
}
