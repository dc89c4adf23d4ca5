{
  "route": { "stops": 24, "riders_per_hour": 500, "cars_per_hour": 750 },
  "plans": [
    { "name": "today", "headway_minutes": 8 },
    { "name": "bigger buses", "headway_minutes": 8, "capacity": 110 },
    { "name": "rush hour extras", "headway_minutes": 9, "peak_headway_minutes": 5 },
    { "name": "prepaid fares", "headway_minutes": 8, "boarding_seconds": 1.5 },
    { "name": "bus lane", "headway_minutes": 8, "bus_lane": true }
  ]
}
