{
  "ends_at": "2027-06-01T00:00:00+02:00",
  "time_zone": "Europe/Paris",
  "install_seconds": 120,
  "poll_seconds": 5,
  "rollout": {"trial": 2, "rides": 1, "at_once": 2, "halt_after": 1},
  "fleet": ["b1", "b2", "b3", "b4"],
  "stations": [
    {
      "id": "quay",
      "slots": 2,
      "minimum": 1,
      "rentals_per_hour": [0, 0, 0, 0, 0, 0, 5, 40, 60, 20, 5, 5, 10, 10, 5, 5, 20, 60, 40, 10, 5, 0, 0, 0]
    },
    {"id": "park", "slots": 1, "minimum": 0}
  ]
}
