{
  "policy": {
    "leak_limit_percent": 10,
    "repair_days": 30,
    "follow_up_days": 10,
    "inspection_days": 365,
    "extra_inspection_days": 90,
    "quiet_days": 365,
    "plan_after_leaks": 2,
    "replace_after_leaks": 3,
    "repeat_days": 730,
    "chronic_percent": 125,
    "replacement_days": 365
  },
  "circuits": [
    { "name": "roof-chiller", "capacity_grams": 40000, "since": "2026-02-01" },
    { "name": "server-room", "capacity_grams": 12000, "since": "2026-02-01" },
    { "name": "cold-store", "capacity_grams": 25000, "since": "2026-02-01", "leak_limit_percent": 20 }
  ]
}
