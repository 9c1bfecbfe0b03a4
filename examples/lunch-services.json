{"orders": {"latency_ms": 5000, "records": {"ann": {"dish": "beef pho"}}},
 "shops": {"latency_ms": 30, "records": {"deli": {"name": "Green Deli"}}}}
