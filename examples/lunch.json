{"deadline_ms": 400, "slots": [
  {"name": "food", "cards": [
    {"name": "order-again",
     "lookups": [{"name": "order", "service": "orders", "key": "ann"}],
     "required": {"title": "Order {order.dish} again"}},
    {"name": "popular",
     "lookups": [{"name": "shop", "service": "shops", "key": "deli"}],
     "merchant": "deli",
     "required": {"title": "Popular now: {shop.name}"}}]},
  {"name": "errand", "cards": [
    {"name": "deal",
     "lookups": [{"name": "shop", "service": "shops", "key": "deli"}],
     "merchant": "deli",
     "required": {"title": "20% off at {shop.name}"}},
    {"name": "browse", "required": {"title": "Browse shops"}}]}]}
