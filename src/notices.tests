import json
import tasks
import ./documents
import ./fixtures { inputs_from, inventory_json }

const house = `{"prefer": ["MIT"], "forbid": ["GPL"]}`

const components = `
  "ui": {"license": "MIT", "copyrights": ["(c) Ann", "(c) Bo"], "ships": ["Zip"], "builds_with": ["cc"]},
  "net": {"license": "GPL OR MIT", "ships": ["Zip"], "texts": {"MIT": "Use\nit."}},
  "Zip": {"license": "MIT", "texts": {"MIT": "Use it well."}},
  "cc": {"license": "GPL"},
  "plugin": {"license": "MIT", "ships": ["cc", "ghost", "cc"]}
  `

fn outcome_for(ships: List<Line>) -> Outcome {
  inventory = inventory_json(components: components, texts: `"MIT": "Use it."`)
  decide(inputs_from(inventory, house), "app", Product { ships })
}

test "each shipped component is credited once, in order of name, and texts are shared" {
  :ready(notices) = outcome_for(["ui", "net", "Zip"]) else panic("it was blocked")
  expect notices.credits.map(each => (each.name, each.terms[0].text_at))
    == [("net", 0), ("ui", 0), ("Zip", 1)]
  expect notices.credits[1].copyrights == ["(c) Ann", "(c) Bo"]
  expect notices.texts == ["Use\nit.", "Use it well."]
}

test "a product with nothing borrowed isn't blocked" {
  expect outcome_for([]) is :ready(notices) and notices.credits.is_empty()
}

test "every case that blocks a product is reported, with what brings it in" {
  :blocked(cases) = outcome_for(["ui", "plugin", "cc"]) else panic("it wasn't blocked")
  expect cases == [
    Case {
      name: "cc",
      problem: :no_acceptable_choice("GPL", ["GPL"], []),
      is_direct: true,
      used_by: ["plugin"],
    },
    Case { name: "ghost", problem: :not_in_inventory, is_direct: false, used_by: ["plugin"] },
  ]
}

// Inputs whose products all ship the same 100 components. Each has its own text of MIT.
fn shared_by(product_count: Int, text_for: fn(Int) -> Text) -> Inputs {
  ships = json.encode(List.filled_by(100, at => "c{at}"))
  products = List.filled_by(product_count, at => "\"p{at}\": \{\"ships\": {ships}}")
  shipped = List.filled_by(
    100,
    at => "\"c{at}\": \{\"license\": \"MIT\", \"texts\": \{\"MIT\": {json.quote(text_for(at))}}}",
  )
  inputs_from(inventory_json(products.join(", "), shipped.join(", ")), house)
}

test "40 products whose files come to 8 MB are decided in 24 MB" {
  inputs = shared_by(40, at => "Copyright {at} " + "word ".repeat(400))
  limits = tasks.Limits { memory: 24 << 20 }
  expect tasks.isolated(limits: limits, () => decide_all(inputs).size) == 40
}

test "a decided product holds little more than its file will, however its texts are worded" {
  word = each("a ", "condition ")
  wording_count = each(1, 10, 100)  // The texts of one wording differ in spacing.
  inputs =
    shared_by(60, at => "{at % wording_count}{" ".repeat(at + 1)}{word.repeat(2000 / word.size)}")
  :ready(one) = decide(inputs, "p0", inputs.inventory.products["p0"]) else panic("it was blocked")
  all_files = 60 * documents.notices_text("p0", one).size

  // The 8 MB are for the credits, and for work on one product at a time.
  limits = tasks.Limits { memory: 2 * all_files + (8 << 20) }
  expect tasks.isolated(limits: limits, () => decide_all(inputs).size) == 60
}
