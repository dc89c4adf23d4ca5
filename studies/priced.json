{
  "route": { "stops": 4, "riders_per_hour": 120, "cars_per_hour": 60 },
  "plans": [
    { "name": "today", "headway_minutes": 10, "capacity": 30, "cost_per_trip": 150 },
    { "name": "cut to 12", "headway_minutes": 12, "capacity": 30, "cost_per_trip": 150 },
    { "name": "bigger buses", "headway_minutes": 10, "capacity": 60, "cost_per_trip": 200 },
    { "name": "rush hour extras", "headway_minutes": 11, "peak_headway_minutes": 7, "capacity": 30,
      "cost_per_trip": 150 },
    { "name": "every 4", "headway_minutes": 4, "capacity": 30, "cost_per_trip": 150,
      "cost_per_day": 500 }
  ]
}
