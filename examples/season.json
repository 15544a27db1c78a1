{
  "start": "2027-04-01",
  "end": "2027-10-31",
  "seasons": [
    {"from": "2027-04-01", "percent": 160},
    {"from": "2027-07-01", "percent": 30},
    {"from": "2027-09-01", "percent": 70}
  ],
  "paddocks": [
    {"name": "Creek", "area": 9, "forage": 1200, "growth": 30, "rest_days": 30, "regrowth": 800,
     "max_forage": 2500, "max_stay": 21},
    {"name": "Ridge", "area": 10, "forage": 1100, "growth": 20, "rest_days": 30, "regrowth": 700,
     "max_forage": 2000, "max_stay": 21},
    {"name": "Windmill", "area": 8, "forage": 700, "growth": 30, "rest_days": 30, "regrowth": 800,
     "max_forage": 2500, "max_stay": 21},
    {"name": "Pivot", "area": 4, "forage": 1400, "growth": 45, "rest_days": 25, "regrowth": 900,
     "max_forage": 2500, "max_stay": 14, "seasons": []}
  ],
  "herds": [
    {"name": "Cows", "head": 60, "appetite": 13, "paddock": "Creek", "since": "2027-03-22"}
  ]
}
