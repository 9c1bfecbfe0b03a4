// Small layouts and answers that several modules' tests use.
import ./assembly { Assembly }
import ./layout { Layout }
import ./lookups { Answer, Answers, Query }

// A card whose merchant and title come from the record with this key in the service "shops".
pub fn shop_card(key: Str) -> Text {
  `
    {"name": "KEY", "lookups": [{"name": "shop", "service": "shops", "key": "KEY"}],
     "merchant": "{shop.id}", "required": {"title": "{shop.name}"}}
    `.replace("KEY", key)
}

// A card that finds its shop through an order, and shows the shop's rating if it can.
pub const reorder_card = `
  {"name": "reorder",
   "lookups": [{"name": "order", "service": "orders", "key": "ann"},
               {"name": "shop", "service": "shops", "key": "{order.shop}"},
               {"name": "rating", "service": "ratings", "key": "{order.shop}"}],
   "merchant": "{order.shop}",
   "required": {"title": "{order.dish} from {shop.name}"},
   "optional": {"stars": "{rating.stars}"}}
  `

// A card that needs no data.
pub const plain_card = `{"name": "plain", "required": {"title": "Explore"}}`

// A layout with a deadline of 400 ms, whose slots are named s0, s1 and so on. The first slots have
// these deadlines of their own.
pub fn layout_of(slots: List<List<Text>>, deadlines_ms: List<Int> = []) -> Layout {
  var members = List<Text>()
  for position, cards in slots {
    deadline = deadlines_ms.get(position).map(ms => "\"deadline_ms\": {ms}, ") else ""
    members.push("\{\"name\": \"s{position}\", {deadline}\"cards\": [{cards.join(", ")}]}")
  }

  source = "\{\"deadline_ms\": 400, \"slots\": [{members.join(", ")}]}"
  layout.read(source, Set.of(["orders", "shops", "ratings"]))
}

// Advances the assembly as if deciding took no time.
pub fn advance_at(edit assembly: Assembly, now: Duration) -> Duration? {
  assembly.advance(now, () => now)
}

// The finished assembly of this layout, if no call ever gets a reply.
pub fn assemble_without_replies(layout: Layout) -> Assembly {
  var assembly = Assembly(layout, Map()), now = 0ms
  while advance_at(edit assembly, now) is some(wake_at) { now = wake_at }
  assembly
}

pub fn shop(key: Str) -> Query { Query { service: "shops", key } }

pub const order = Query { service: "orders", key: "ann" }
pub const rating = Query { service: "ratings", key: "m1" }

pub fn found(fields: List<(Text, Text)>) -> Answer { :found(Map.of_pairs(fields)) }

// The answers of the service "shops", given each key and the merchant that it leads to.
pub fn shop_answers(shops: List<(Text, Text)>) -> Answers {
  Map.of(shops, ((key, id)) => (shop(key), found([("id", id), ("name", "Shop {id}")])))
}
