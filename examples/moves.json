{
  "start": "2027-05-01",
  "end": "2027-05-06",
  "paddocks": [
    {"name": "Creek", "area": 1, "forage": 5000, "growth": 0, "rest_days": 30, "regrowth": 0},
    {"name": "Ridge", "area": 1, "forage": 3000, "growth": 0, "rest_days": 30, "regrowth": 0},
    {"name": "Pen", "area": 1, "forage": 250, "growth": 0, "rest_days": 30, "regrowth": 0}
  ],
  "herds": [{"name": "Cows", "head": 10, "appetite": 10, "paddock": "Creek"}],
  "moves": [
    {"date": "2027-05-03", "herd": "Cows", "paddock": "Pen"},
    {"date": "2027-05-04", "herd": "Cows", "paddock": "Creek"}
  ]
}
