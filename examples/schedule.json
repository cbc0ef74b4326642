{
  "services": [
    {
      "name": "bush check",
      "every": {"km": 3000, "days": 45},
      "tasks": [
        {"name": "grease driveline", "wear": {"dust": 1.25, "crossing_km": 100}, "in_camp": true,
         "spares": [{"name": "grease cartridge", "count": 2}]},
        {"name": "torque suspension", "wear": {"corrugation": 1.5}, "in_camp": true}
      ]
    },
    {
      "name": "minor",
      "every": {"km": 5000, "days": 180},
      "includes": ["bush check"],
      "tasks": [
        {"name": "engine oil", "every": {"hours": 250}, "wear": {"dust": 1.25}},
        {"name": "air filter", "wear": {"dust": 2.5}, "in_camp": true,
         "spares": [{"name": "filter element", "count": 1}]}
      ]
    },
    {
      "name": "major",
      "every": {"km": 20000, "days": 365},
      "includes": ["minor"],
      "tasks": [
        {"name": "axle oil", "wear": {"crossing_km": 750}},
        {"name": "brake fluid"},
        {"name": "roof seals", "mandatory": false}
      ]
    }
  ]
}
