{
  "deadline_ms": 400,
  "slots": [
    {"name": "ride", "cards": [
      {"name": "ride-to-work",
       "lookups": [{"name": "user", "service": "profiles", "key": "ann"},
                   {"name": "trip", "service": "rides", "key": "{user.home}:{user.work}"}],
       "required": {"title": "Ride to work", "price": "{trip.price}"},
       "optional": {"pickup": "{trip.minutes} min away"}},
      {"name": "where-to", "required": {"title": "Where to?"}}
    ]},
    {"name": "food", "cards": [
      {"name": "order-again",
       "lookups": [{"name": "order", "service": "orders", "key": "ann"},
                   {"name": "shop", "service": "merchants", "key": "{order.merchant}"},
                   {"name": "rating", "service": "ratings", "key": "{order.merchant}"}],
       "merchant": "{order.merchant}",
       "required": {"title": "{order.dish} from {shop.name}"},
       "optional": {"stars": "{rating.stars}"}},
      {"name": "popular",
       "lookups": [{"name": "pick", "service": "picks", "key": "popular"},
                   {"name": "shop", "service": "merchants", "key": "{pick.merchant}"}],
       "merchant": "{pick.merchant}",
       "required": {"title": "Popular now: {shop.name}"}}
    ]},
    {"name": "errand", "cards": [
      {"name": "deal",
       "lookups": [{"name": "pick", "service": "picks", "key": "deal"},
                   {"name": "shop", "service": "merchants", "key": "{pick.merchant}"}],
       "merchant": "{pick.merchant}",
       "required": {"title": "{pick.offer} at {shop.name}"}},
      {"name": "groceries",
       "lookups": [{"name": "shop", "service": "merchants", "key": "corner-market"}],
       "merchant": "corner-market",
       "required": {"title": "Groceries from {shop.name}"}}
    ]}
  ]
}
