{
  "office": ["@oakhouse.example"],
  "not_tenants": ["joe@pipes.example"],
  "time_zone": "Europe/London",
  "office_hours": {
    "mon-fri": ["09:00-12:30", "13:30-17:00"],
    "sat": ["10:00-12:00"]
  },
  "holidays": ["2026-12-25", "2027-01-01"],
  "deadline_hours": 14,
  "urgent_words": {"gas": 0.5, "no heat*": 2, "leak*": 4}
}
