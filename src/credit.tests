import unicode
import ./fixtures { exception, finding, inputs_from, inventory_json, rulings_json }
import ./inventory { ProductName }

const house = `{"prefer": ["MIT", "Zlib", "ISC", "Apache-2.0"], "forbid": ["GPL-3.0"]}`
const standard_texts = `"MIT": "mit text", "Zlib": "zlib text", "Apache-2.0": "apache text"`

// Credits the component that has this JSON, and returns each chosen license with its text.
fn terms_for(component: Str, name: Line = "lib", rulings: [Text] = []) -> List<(Text, Text)> {
  inventory = inventory_json(components: `"lib": ` + component, texts: standard_texts)
  inputs = inputs_from(inventory, house, rulings_json(rulings))
  var wordings = Wordings.new()
  credit = of(inputs, "app", name, edit wordings)
  credit.terms.map(terms => (terms.name, wordings.texts[terms.text_at]))
}

test "each chosen license comes with its standard text" {
  expect terms_for(`{"license": "zlib AND (GPL-3.0 OR Apache-2.0 OR MIT)"}`)
    == [("zlib", "zlib text"), ("MIT", "mit text")]
}

test "a license that's written twice is listed once, in its first place and its last spelling" {
  expect terms_for(`{"license": "MIT AND Zlib AND (mit OR ISC)"}`)
    == [("mit", "mit text"), ("Zlib", "zlib text")]
}

test "a component's own text replaces the standard one" {
  expect terms_for(`{"license": "MIT OR Zlib", "texts": {"mit": "own", "Zlib": "unused"}}`)
    == [("MIT", "own")]
}

test "a component needs an entry and a readable license" {
  expect terms_for("\{}", name: "other") fails Problem.not_in_inventory
  expect terms_for(each("\{}", `{"license": " "}`)) fails Problem.no_license
  expect terms_for(`{"license": "MIT/Zlib"}`) fails Problem.unreadable_license(
    "MIT/Zlib",
    "expected AND or OR at character 4",
  )
}

test "a refusal says which licenses stand in the way" {
  expect terms_for(`{"license": "MIT AND GPL-3.0 OR Odd"}`) fails Problem.no_acceptable_choice(
    _,
    ["GPL-3.0"],
    ["Odd"],
  )
}

test "a missing text doesn't change the choice" {
  expect terms_for(`{"license": "Apache-2.0 OR ISC"}`) fails Problem.no_text("ISC")
  expect terms_for(`{"license": "MIT", "texts": {"MIT": " \n"}}`) fails Problem.no_text("MIT")
}

test "a text that's only a byte-order mark is missing" {
  // That's what an empty license file holds, if certain editors saved it.
  component = `{"license": "MIT", "texts": {"MIT": "\ufeff\r\n"}}`
  expect terms_for(component) fails Problem.no_text("MIT")
}

// The code points that leave no mark on a page, by Unicode's own lists.
fn unseen_codes() -> Set<Int> {
  var codes = Set<Int>()
  for property in ["White_Space", "Cc", "Default_Ignorable_Code_Point"] {
    ranges = unicode.property_ranges(property) else panic("Unicode has this property")
    for range in ranges.chunks(2) {
      for code in range[0]..=range[1] { codes.add(code) }
    }
  }

  codes
}

test "a text, a name or a copyright line is blank just when a reader would see nothing" {
  set_time_limit(120s)
  unseen = unseen_codes()
  var inventory = Inventory { products: Map(), components: Map() }
  for code in 0..=0x10ffff {
    c = Char.of(u32(code)) else continue
    text = " {c}\t{c}"
    is_seen = not unseen.has(code)
    inventory.texts["mit"] = text
    expect text_of(inventory, Map(), "mit") == if is_seen { text } else { none }
    expect (Line.of(text) is not none) == is_seen
    expect (ProductName.of(text) is not none) == (is_seen and c is not '/' | '\\')
  }
}

test "what can't be seen is kept, beside what can" {
  component = `{"license": "MIT", "texts": {"MIT": "\ufeffown\u200b"}}`
  expect terms_for(component) == [("MIT", "\u{feff}own\u{200b}")]
}

test "a text under a misspelled name isn't dropped in silence" {
  expect terms_for(`{"license": "MIT", "texts": {"MTI": "own"}}`) fails Problem.text_not_on_offer(
    "mti"
  )
}

test "a license that isn't chosen needs no text" {
  expect terms_for(`{"license": "ISC OR MIT"}`) == [("MIT", "mit text")]
}

// Returns rulings that are just one finding for lib.
fn finding_of(written: Str, means: Str) -> List<Text> { [finding("L-1", "lib", written, means)] }

test "a finding can supply a missing license, but not a missing entry or a forbidden choice" {
  expect terms_for("\{}", rulings: finding_of("", "GPL-3.0 OR MIT")) == [("MIT", "mit text")]
  expect terms_for("\{}", rulings: finding_of("", "GPL-3.0")) fails Problem.no_acceptable_choice(
    "GPL-3.0",
    ["GPL-3.0"],
    [],
  )
  expect terms_for("\{}", "other", [
    finding("L-1", "other", "", means: "MIT"),
  ]) fails Problem.not_in_inventory
}

test "a stale finding blocks ahead of any other problem, or of none" {
  license = each("MIT", "bsd", "", "A/B", "GPL-3.0", "ISC")
  expect terms_for(
    "\{\"license\": \"{license}\"}",
    rulings: finding_of("BSD", "MIT"),
  ) fails Problem.stale_finding("L-1", "BSD", now) and now == license
}

test "a component's own text moves to the license that its field means" {
  (written, means) = each(("Expat", "MIT"), ("EXPAT", "MIT"), ("(Expat)", "(MIT)"))
  component = "\{\"license\": \"{written}\", \"texts\": \{\"expat\": \"own\"}}"
  expect terms_for(component, rulings: finding_of(written, means)) == [("MIT", "own")]
}

test "a text that doesn't move blocks, and isn't passed off as another license's" {
  (written, means, filed_under) = each(
    ("GPL-3.0", "MIT", "gpl-3.0"),
    ("Zlib", "MIT", "zlib"),
    ("Expat", "MIT OR Zlib", "expat"),
    ("Expat OR Odd", "MIT", "expat"),
    ("Expat", "MIT", "odd"),
  )
  component = "\{\"license\": \"{written}\", \"texts\": \{\"{filed_under}\": \"own\"}}"
  expect terms_for(component, rulings: finding_of(written, means)) fails Problem.text_not_on_offer(
    key
  ) and key == filed_under
}

test "a text doesn't move over another, and a blank one isn't dropped" {
  rulings = finding_of("Expat", "MIT")
  both = `{"license": "Expat", "texts": {"Expat": "own", "MIT": ` + each(`"other"`, `""`) + "}}"
  expect terms_for(both, rulings: rulings) fails Problem.text_not_on_offer("expat")
  blank = `{"license": "Expat", "texts": {"Expat": " "}}`
  expect terms_for(blank, rulings: rulings) fails Problem.no_text("MIT")
}

test "a license that's allowed isn't said to stand in the way" {
  rulings = [exception("L-1", "lib", "OFL AND Odd", allow: "OFL", products: ["app"])]
  expect terms_for(
    `{"license": "OFL AND Odd"}`,
    rulings: rulings,
  ) fails Problem.no_acceptable_choice(_, [], ["Odd"])
}
