// The people and steps that the scenes in main.tests share.
import json
import server/scenarios { Reply, TestClient, anonymous, as_user }

pub const owner_settings: List<Text> = ["OWNER_NAME=owner", "OWNER_PASSWORD=owner password"]

pub data Person { id: Text, client: TestClient }

fn enter(path: Str, name: Str) -> Person {
  reply = anonymous().post(path, "name={name}&password={name}+password", :form)
  Person { id: reply.text_at("id"), client: as_user(name).with_login(reply) }
}

pub fn join(name: Str) -> Person { enter("/join", name) }

pub fn log_in(name: Str) -> Person { enter("/login", name) }

pub fn artisan_json(name: Str, crafts: List<Text>, insured_cents: Int) -> Text {
  json.object().put("name", name).put("crafts", crafts).put("insured_cents", insured_cents).finish()
}

// Returns a refusal's status and code, as in "409 held".
pub fn refusal(reply: Reply) -> Text { "{reply.status()} {reply.text_at("error")}" }

pub fn rates_json(gold_cents_per_gram: Int) -> Text {
  json.object()
    .put("gold_cents_per_gram", gold_cents_per_gram)
    .put("scale_tolerance_mg", 5)
    .finish()
}
