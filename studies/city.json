{
  "route": { "stops": 40, "riders_per_hour": 700, "cars_per_hour": 750 },
  "plans": [
    { "name": "6/6 min, 70 seats, 1.5 s", "headway_minutes": 6, "peak_headway_minutes": 6, "capacity": 70, "boarding_seconds": 1.5 },
    { "name": "6/6 min, 70 seats, 3 s", "headway_minutes": 6, "peak_headway_minutes": 6, "capacity": 70, "boarding_seconds": 3 },
    { "name": "6/6 min, 110 seats, 1.5 s", "headway_minutes": 6, "peak_headway_minutes": 6, "capacity": 110, "boarding_seconds": 1.5 },
    { "name": "6/6 min, 110 seats, 3 s", "headway_minutes": 6, "peak_headway_minutes": 6, "capacity": 110, "boarding_seconds": 3 },
    { "name": "7/5 min, 70 seats, 1.5 s", "headway_minutes": 7, "peak_headway_minutes": 5, "capacity": 70, "boarding_seconds": 1.5 },
    { "name": "7/5 min, 70 seats, 3 s", "headway_minutes": 7, "peak_headway_minutes": 5, "capacity": 70, "boarding_seconds": 3 },
    { "name": "7/5 min, 110 seats, 1.5 s", "headway_minutes": 7, "peak_headway_minutes": 5, "capacity": 110, "boarding_seconds": 1.5 },
    { "name": "7/5 min, 110 seats, 3 s", "headway_minutes": 7, "peak_headway_minutes": 5, "capacity": 110, "boarding_seconds": 3 },
    { "name": "8/4.5 min, 70 seats, 1.5 s", "headway_minutes": 8, "peak_headway_minutes": 4.5, "capacity": 70, "boarding_seconds": 1.5 },
    { "name": "8/4.5 min, 70 seats, 3 s", "headway_minutes": 8, "peak_headway_minutes": 4.5, "capacity": 70, "boarding_seconds": 3 },
    { "name": "8/4.5 min, 110 seats, 1.5 s", "headway_minutes": 8, "peak_headway_minutes": 4.5, "capacity": 110, "boarding_seconds": 1.5 },
    { "name": "8/4.5 min, 110 seats, 3 s", "headway_minutes": 8, "peak_headway_minutes": 4.5, "capacity": 110, "boarding_seconds": 3 },
    { "name": "lane, 15 min, 110 seats", "headway_minutes": 15, "capacity": 110, "bus_lane": true },
    { "name": "lane, 15 min, 150 seats", "headway_minutes": 15, "capacity": 150, "bus_lane": true },
    { "name": "lane, 18 min, 110 seats", "headway_minutes": 18, "capacity": 110, "bus_lane": true },
    { "name": "lane, 18 min, 150 seats", "headway_minutes": 18, "capacity": 150, "bus_lane": true }
  ]
}
