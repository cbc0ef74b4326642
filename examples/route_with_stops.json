{
  "departs": "2027-01-09",
  "legs": [
    {"date": "2027-01-11", "place": "Tarangire", "km": 300, "hours": 14, "dusty": true},
    {"date": "2027-01-14", "place": "Ndutu", "km": 420, "hours": 22, "dusty": true, "corrugated": true, "stop": "camp"},
    {"date": "2027-01-19", "place": "Seronera", "km": 480, "hours": 32, "dusty": true, "corrugated": true, "crossings": 2, "stop": "garage"},
    {"date": "2027-01-25", "place": "Kogatende", "km": 610, "hours": 42, "dusty": true, "corrugated": true, "crossings": 8, "stop": "camp"},
    {"date": "2027-01-28", "place": "Lake Natron", "km": 450, "hours": 18, "dusty": true, "corrugated": true, "crossings": 3},
    {"date": "2027-01-30", "place": "Arusha", "km": 250, "hours": 6}
  ]
}
