{
  "start": "2027-05-01",
  "end": "2027-06-14",
  "paddocks": [
    {"name": "Creek", "area": 6, "forage": 900, "growth": 35, "rest_days": 25, "regrowth": 800},
    {"name": "Ridge", "area": 8.5, "forage": 1100, "growth": 20, "rest_days": 30, "regrowth": 700},
    {"name": "Orchard", "area": 2, "forage": 1400, "growth": 40, "rest_days": 21, "regrowth": 900},
    {"name": "Bottom", "area": 1.5, "forage": 500, "growth": 45, "rest_days": 21, "regrowth": 900},
    {"name": "Windmill", "area": 5, "forage": 700, "growth": 30, "rest_days": 25, "regrowth": 800,
     "last_grazed": "2027-04-15"}
  ],
  "herds": [
    {"name": "Cows", "head": 60, "appetite": 13, "paddock": "Creek"},
    {"name": "Heifers", "head": 25, "appetite": 8.5}
  ],
  "regroupings": [
    {"date": "2027-05-08", "type": "merge", "herds": ["Cows", "Heifers"], "into": "Mob"},
    {"date": "2027-06-04", "type": "split", "herd": "Mob", "head": 20, "appetite": 8.5, "into": "Sale"},
    {"date": "2027-06-04", "type": "rename", "herd": "Mob", "to": "Breeders"}
  ]
}
