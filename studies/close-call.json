{
  "route": { "stops": 2, "riders_per_hour": 750, "cars_per_hour": 0 },
  "plans": [
    { "name": "sometimes full", "headway_minutes": 10, "capacity": 430, "boarding_seconds": 0 },
    { "name": "never full", "headway_minutes": 10.02, "capacity": 5000, "boarding_seconds": 0 }
  ]
}
