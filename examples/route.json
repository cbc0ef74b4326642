{
  "departs": "2027-01-09",
  "legs": [
    {"date": "2027-01-10", "place": "Karatu", "km": 150, "hours": 3},
    {"date": "2027-01-15", "place": "Ndutu", "km": 400, "hours": 28, "dusty": true, "corrugated": true},
    {"date": "2027-01-24", "place": "Mara River", "km": 620, "hours": 45.5, "dusty": true, "crossings": 6},
    {"date": "2027-01-30", "place": "Arusha", "km": 480, "hours": 13, "corrugated": true}
  ]
}
