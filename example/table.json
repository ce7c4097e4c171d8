[
  {"when": {"form": "sung"}, "composer": 37.5, "lyricist": 37.5, "publisher": 25},
  {"when": {"form": "sung", "expired": ["music"]}, "composer": 37.5, "lyricist": 37.5, "publisher": 25},
  {"when": {"form": "sung", "expired": ["lyrics"]}, "composer": 75, "publisher": 25},
  {"when": {"form": "sung", "expired": ["music", "lyrics"]}, "composer": 50, "lyricist": 50},

  {"when": {"form": "instrumental"}, "composer": 60, "lyricist": 15, "publisher": 25},
  {"when": {"form": "instrumental", "expired": ["music"]}, "composer": 80, "lyricist": 15, "publisher": 5},
  {"when": {"form": "instrumental", "expired": ["lyrics"]}, "composer": 75, "publisher": 25},
  {"when": {"form": "instrumental", "expired": ["music", "lyrics"]}, "composer": 100},

  {"when": {"form": "wordless"}, "composer": 75, "publisher": 25},
  {"when": {"form": "wordless", "expired": ["music"]}, "composer": 100},

  {"when": {"form": "arrangement"}, "arranger": 15, "sources": 85},
  {"when": {"form": "arrangement", "sources_expired": true}, "arranger": 50, "sources": 50},
  {"when": {"form": "arrangement", "expired": ["arrangement"]}, "sources": 100},
  {"when": {"form": "arrangement", "expired": ["arrangement"], "sources_expired": true}, "sources": 100},

  {"when": {"form": "medley"}, "arranger": 10, "sources": 90},
  {"when": {"form": "medley", "sources_expired": true}, "arranger": 40, "sources": 60},
  {"when": {"form": "medley", "expired": ["arrangement"]}, "sources": 100},
  {"when": {"form": "medley", "expired": ["arrangement"], "sources_expired": true}, "sources": 100}
]
