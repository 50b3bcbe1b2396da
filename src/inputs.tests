import ./inventory as inventories
import ./policy as policies
import ./rulings as all_rulings

// Each ruling has `why` in place of its reason.
fn inputs_with(rulings: Str) -> Inputs {
  policy = policies.parse(`{"prefer": ["MIT", "Zlib"], "forbid": ["GPL"]}`)
  Inputs {
    inventory: Inventory { products: Map(), components: Map() },
    policy: Frozen.of(policy),
    rulings: all_rulings.parse("\{{rulings.replace("why", `"reason": "Checked."`)}}", policy),
  }
}

test "a spelling replaces only a whole field that's the same, byte for byte" {
  inputs = inputs_with(`"L-1": {"written": "Expat", "means": "MIT or Zlib", why}`)
  expect inputs.license_of("zip", Component { license: "Expat" }) == "MIT or Zlib"
  license = each("expat", "Expat ", "(Expat)", "Expat OR GPL", "")
  expect inputs.license_of("zip", Component { license }) == license
}

test "what a ruling means isn't replaced again" {
  inputs = inputs_with(`
    "L-1": {"written": "A", "means": "B", why}, "L-2": {"written": "B", "means": "A", why}
    `)
  expect inputs.license_of("zip", Component { license: "A" }) == "B"
  expect inputs.license_of("zip", Component { license: "B" }) == "A"
}

test "a finding is for its own component, where it overrides a spelling" {
  inputs = inputs_with(`
    "L-1": {"component": "zip", "written": "BSD", "means": "Zlib", why},
    "L-2": {"written": "BSD", "means": "MIT", why}
    `)
  expect inputs.license_of("zip", Component { license: "BSD" }) == "Zlib"
  expect inputs.license_of(each("Zip", "zip ", "font"), Component { license: "BSD" }) == "MIT"
}

test "a component with a stale finding is read by no ruling" {
  inputs = inputs_with(`
    "L-1": {"component": "zip", "written": "", "means": "Zlib", why},
    "L-2": {"written": "BSD", "means": "MIT", why}
    `)
  expect inputs.stale_finding("zip", Component {}) is none
  changed = Component { license: each("BSD", " ", "Zlib") }
  expect inputs.stale_finding("zip", changed)?.name == "L-1"
  expect inputs.reading_of("zip", changed) is none
}

// Returns the licenses that are acceptable for a component in a product, best first.
fn Inputs.acceptable(self, product: Str, name: Line, license: Str) -> List<Key> {
  policy = @policy_for(product, name, Component { license })
  policy.ranks.keys().sorted_by(key => policy.ranks[key])
}

const font_exceptions = `
  "L-1": {"component": "font", "written": "A", "allow": "OFL", "products": ["app"], why},
  "L-2": {"component": "font", "written": "A", "allow": "mit", "products": ["app"], why},
  "L-3": {"component": "font", "written": "A", "allow": "MPL", "products": ["sdk", "app"], why}
  `

test "allowed licenses come last, in file order, and a preferred one keeps its place" {
  inputs = inputs_with(font_exceptions)
  expect inputs.acceptable("app", "font", "A") == ["mit", "zlib", "ofl", "mpl"]
  expect inputs.acceptable("sdk", "font", "A") == ["mit", "zlib", "mpl"]
}

test "an exception allows nothing for another product, component or license field" {
  (product, name, license) = each(("App", "font", "A"), ("app", "Font", "A"), ("app", "font", "a"))
  expect inputs_with(font_exceptions).acceptable(product, Line(name), license) == ["mit", "zlib"]
}

test "an exception goes by the field as it's written, and not by what that means" {
  inputs = inputs_with(
    font_exceptions + `
      , "L-4": {"written": "A", "means": "B", why}, "L-5": {"written": "B", "means": "A", why}
      `
  )
  expect inputs.acceptable("sdk", "font", "A") == ["mit", "zlib", "mpl"]
  expect inputs.acceptable("sdk", "font", "B") == ["mit", "zlib"]
}
