{
  "profiles": {"latency_ms": 15, "records": {"ann": {"home": "elm-st", "work": "pier-4"}}},
  "rides": {"latency_ms": 40, "down": true},
  "orders": {"latency_ms": 60000, "records": {"ann": {"merchant": "pho-9", "dish": "Beef pho"}}},
  "ratings": {"latency_ms": 20, "records": {"pho-9": {"stars": "4.7"}}},
  "picks": {"latency_ms": 30, "records": {
    "popular": {"merchant": "green-deli"},
    "deal": {"merchant": "green-deli", "offer": "20% off"}
  }},
  "merchants": {"latency_ms": 35, "max_batch": 10, "records": {
    "pho-9": {"name": "Pho 9"},
    "green-deli": {"name": "Green Deli"},
    "corner-market": {"name": "Corner Market"}
  }}
}
