// The requests that scenes send. Each returns its reply, whether or not it was refused.
import json
import time { Date }
import server/scenarios { Reply, TestClient, anonymous }
import ./dates { tuesday }

fn credentials(name: Str, password: Str) -> Text {
  json.object().put("name", name).put("password", password).finish()
}

pub fn join(name: Str, password: Str) -> Reply {
  anonymous().post("/join", credentials(name, password))
}

pub fn try_password(name: Str, password: Str) -> Reply {
  anonymous().post("/login", credentials(name, password))
}

pub fn change_password(member: TestClient, from: Str, to: Str) -> Reply {
  member.post("/password", json.object().put("old_password", from).put("new_password", to).finish())
}

pub fn with_key(client: TestClient, key: Str) -> TestClient {
  client.with_header("idempotency-key", key)
}

pub fn put_kind(client: TestClient, kind: Str, seconds: Int) -> Reply {
  client.put(
    "/kinds/{kind}",
    json.object().put("name", kind).put("seconds_per_lot", seconds).finish(),
  )
}

pub fn put_day(client: TestClient, day: Date, starts_at: Str, sales: Int) -> Reply {
  client.put("/days/{day}", json.object().put("starts_at", starts_at).put("sales", sales).finish())
}

pub fn lot_body(grower: TestClient, kind: Str, stems: Int = 50) -> Text {
  json.object()
    .put("kind", kind)
    .put("description", "{grower.name}'s best")
    .put("stems", stems)
    .finish()
}

pub fn offer(grower: TestClient, kind: Str, day: Date = tuesday) -> Reply {
  grower.post("/days/{day}/lots", lot_body(grower, kind))
}

pub fn withdraw_all(client: TestClient, name: Str, day: Date = tuesday) -> Reply {
  client.post("/days/{day}/withdrawals", json.object().put("grower", name).finish())
}

pub fn publish(auctioneer: TestClient, day: Date = tuesday) -> Reply {
  auctioneer.post("/days/{day}/publish", "")
}

pub fn get_catalog(day: Date = tuesday, edition: Int? = none) -> Reply {
  query = if edition is some(number) { "?edition={number}" } else { "" }
  anonymous().get("/days/{day}/catalog{query}")
}

pub fn call(client: TestClient, number: Int, day: Date = tuesday) -> Reply {
  client.post("/days/{day}/calls", json.object().put("number", number).finish())
}

pub fn hold(client: TestClient, sale: Int, until: Moment, day: Date = tuesday) -> Reply {
  client.post("/days/{day}/holds", json.object().put("sale", sale).put("until", "{until}").finish())
}
