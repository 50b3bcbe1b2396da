// Builds the inputs that tests start from.
import json
import ./inputs { Inputs }
import ./inventory as inventories
import ./policy as policies
import ./rulings as all_rulings

// Reads what the three input files would hold, as a run does.
pub fn inputs_from(inventory: Str, policy: Str, rulings: Str = "\{}") -> Inputs {
  house = policies.parse(policy)
  Inputs {
    inventory: inventories.parse(inventory),
    policy: Frozen.of(house),
    rulings: all_rulings.parse(rulings, house),
  }
}

// Each argument has the members of a JSON object, without the braces.
pub fn inventory_json(products: Str = "", components: Str = "", texts: Str = "") -> Text {
  "\{\"products\": \{{products}}, \"components\": \{{components}}, \"texts\": \{{texts}}}"
}

pub fn rulings_json(rulings: [Text]) -> Text { "\{{rulings.join(", ")}}" }

// Returns a ruling that has a reason and these fields, which needn't be those of any kind.
pub fn ruling(name: Str, fields: Str) -> Text {
  "{json.quote(name)}: \{{fields}, \"reason\": \"Checked.\"}"
}

pub fn spelling(name: Str, written: Str, means: Str) -> Text {
  ruling(name, "\"written\": {json.quote(written)}, \"means\": {json.quote(means)}")
}

pub fn finding(name: Str, component: Str, written: Str, means: Str) -> Text {
  ruling(name, "{field_of(component, written)}, \"means\": {json.quote(means)}")
}

pub fn exception(name: Str, component: Str, written: Str, allow: Str, products: [Text]) -> Text {
  allowed = "\"allow\": {json.quote(allow)}, \"products\": {json.encode(products)}"
  ruling(name, "{field_of(component, written)}, {allowed}")
}

// Returns the members that say which component and license field a ruling was made for.
fn field_of(component: Str, written: Str) -> Text {
  "\"component\": {json.quote(component)}, \"written\": {json.quote(written)}"
}
