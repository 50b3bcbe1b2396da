import ./fixtures { exception, finding, inputs_from, inventory_json, rulings_json, spelling }

fn inputs_with(rulings: [Text]) -> Inputs {
  policy = `{"prefer": ["MIT", "Zlib"], "forbid": ["GPL"]}`
  inputs_from(inventory_json(), policy, rulings_json(rulings))
}

test "a spelling replaces only a whole field that's the same, byte for byte" {
  inputs = inputs_with([spelling("L-1", "Expat", means: "MIT or Zlib")])
  expect inputs.license_of("zip", Component { license: "Expat" }) == "MIT or Zlib"
  license = each("expat", "Expat ", "(Expat)", "Expat OR GPL", "")
  expect inputs.license_of("zip", Component { license }) == license
}

test "what a ruling means isn't replaced again" {
  inputs = inputs_with([spelling("L-1", "A", means: "B"), spelling("L-2", "B", means: "A")])
  expect inputs.license_of("zip", Component { license: "A" }) == "B"
  expect inputs.license_of("zip", Component { license: "B" }) == "A"
}

test "a finding is for its own component, where it overrides a spelling" {
  inputs =
    inputs_with([finding("L-1", "zip", "BSD", means: "Zlib"), spelling("L-2", "BSD", means: "MIT")])
  expect inputs.license_of("zip", Component { license: "BSD" }) == "Zlib"
  expect inputs.license_of(each("Zip", "zip ", "font"), Component { license: "BSD" }) == "MIT"
}

test "a component with a stale finding is read by no ruling" {
  inputs =
    inputs_with([finding("L-1", "zip", "", means: "Zlib"), spelling("L-2", "BSD", means: "MIT")])
  expect inputs.stale_finding("zip", Component {}) is none
  changed = Component { license: each("BSD", " ", "Zlib") }
  expect inputs.stale_finding("zip", changed)?.name == "L-1"
  expect inputs.reading_of("zip", changed) is none
}

// Returns the licenses that are acceptable for a component in a product, best first.
fn Inputs.acceptable(self, product: Str, name: Line, license: Str) -> List<Key> {
  policy = @policy_for(product, name, Component { license })
  policy.ranks.keys().sorted_by(key => policy.ranks[key])
}

const font_exceptions: List<Text> = [
  exception("L-1", "font", "A", allow: "OFL", products: ["app"]),
  exception("L-2", "font", "A", allow: "mit", products: ["app"]),
  exception("L-3", "font", "A", allow: "MPL", products: ["sdk", "app"]),
]

test "allowed licenses come last, in file order, and a preferred one keeps its place" {
  inputs = inputs_with(font_exceptions)
  expect inputs.acceptable("app", "font", "A") == ["mit", "zlib", "ofl", "mpl"]
  expect inputs.acceptable("sdk", "font", "A") == ["mit", "zlib", "mpl"]
}

test "an exception allows nothing for another product, component or license field" {
  (product, name, license) = each(("App", "font", "A"), ("app", "Font", "A"), ("app", "font", "a"))
  expect inputs_with(font_exceptions).acceptable(product, Line(name), license) == ["mit", "zlib"]
}

test "an exception goes by the field as it's written, and not by what that means" {
  inputs = inputs_with(
    font_exceptions + [spelling("L-4", "A", means: "B"), spelling("L-5", "B", means: "A")]
  )
  expect inputs.acceptable("sdk", "font", "A") == ["mit", "zlib", "mpl"]
  expect inputs.acceptable("sdk", "font", "B") == ["mit", "zlib"]
}
