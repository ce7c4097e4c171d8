[
  {
    "performance": "March",
    "work": "Farol",
    "role": "composer",
    "claimant": "Carlos",
    "amount": 375.00
  },
  {
    "performance": "March",
    "work": "Farol",
    "role": "lyricist",
    "claimant": "Ana",
    "amount": 375.00
  }
]
