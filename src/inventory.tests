import system
import ./fixtures { inventory_json }

const sample = """
  \{
    "products": \{
      "app": \{"ships": ["ui", "net"], "builds_with": ["compiler"]},
      "sdk": \{"ships": ["compiler"]},
      "loop": \{"ships": ["hen", "hen"]},
      "empty": \{}
    },
    "components": \{
      "ui": \{"ships": ["zip"], "builds_with": ["linter", "not listed"]},
      "net": \{"ships": ["zip", "ghost"]},
      "zip": \{},
      "compiler": \{"ships": ["runtime"]},
      "runtime": \{},
      "linter": \{},
      "hen": \{"ships": ["egg", "hen"]},
      "egg": \{"ships": ["hen"]}
    }
  }
  """

fn shipped_in(product: Str) -> List<Line> {
  inventory = parse(sample)
  inventory.shipped(inventory.products[product]).keys()
}

test "shipping links are followed, and a build tool is skipped with all that it brings" {
  expect shipped_in("app") == ["ui", "net", "zip", "ghost"]
  expect shipped_in("empty") == []
}

test "one product's build tool can ship in another" {
  expect shipped_in("sdk") == ["compiler", "runtime"]
}

test "components that use each other ship once" { expect shipped_in("loop") == ["hen", "egg"] }

test "a text is found whatever the case of its license's name" {
  inventory = parse(
    `{"products": {}, "components": {"a": {"texts": {"Zlib": "own"}}}, "texts": {"MIT": "usual"}}`
  )
  expect inventory.texts["mit"] == "usual" and inventory.components["a"].texts["zlib"] == "own"
}

fn mistake_in(products: Str = "", components: Str = "") -> Text? {
  _ = parse(inventory_json(products, components)) catch e { return e.message }
  none
}

test "a product's name has to make a file's name of its own" {
  expect mistake_in(products: `"Café 2.0": {}`) is none
  expect mistake_in(products: `"../up": {}`)
    == "products.../up: line 1: its name must be one line, with no slash"
  expect mistake_in(products: each(`"": {}`, `"a\\b": {}`, `"a\u0000": {}`)) is not none
  expect mistake_in(products: `"App": {}, "app": {}`)
    == `the products "App" and "app" could share a file`
  expect mistake_in(products: `"Café": {}, ` + each(`"CAFÉ": {}`, `"Cafe\u0301": {}`)) is some(said)
    and said.ends_with("could share a file")
}

test "a character is refused in a product's name just when the disk would get other bytes" {
  for code in 0..=0x10ffff {
    c = Char.of(u32(code)) else continue
    name = ProductName.of("a{c}") else continue
    is_accepted = {
      check_file_names([name])
      true
    } catch _ {
      false
    }

    expect is_accepted == (system.raw_name_bytes(name) == name.bytes)
  }
}

test "a component that's unclear is refused" {
  (components, message) = each(
    (`"a": {}, "a": {}`, "components.a: line 1: appears twice"),
    (
      `"a": {"ship": ["b"]}`,
      "components.a.ship: line 1: ship isn't allowed here. Did you mean ships?",
    ),
    (`"a\nb": {}`, "components.a\\nb: line 1: its name must be one line, and not blank"),
    (
      `"a": {"copyrights": ["one\ntwo"]}`,
      "components.a.copyrights[0]: line 1: must be one line, and not blank",
    ),
    (
      `"a": {"copyrights": [" "]}`,
      "components.a.copyrights[0]: line 1: must be one line, and not blank",
    ),
    (`"a": {"texts": {"MIT": "x", "mit": "y"}}`, "components.a.texts: mit has two texts"),
    (`"a": {"texts": {"A B": "x"}}`, `components.a.texts: "A B" isn't the name of one license`),
  )
  expect mistake_in(components: components) == message
}

test "no kind of line break can start a false credit" {
  code = each("000a", "000b", "000c", "000d", "001b", "001e", "0085", "2028", "2029")
  broken = `"a\u` + code + `b"`
  expect mistake_in(products: broken + ": \{}") is some(message) and message.contains("one line")
  components = each(
    broken + ": \{}",
    `"a": {"copyrights": [` + broken + "]}",
    `"a": {"ships": [` + broken + "]}",
  )
  expect mistake_in(components: components) is some(said) and said.contains("one line")
}

test "copyright lines are read as they're written, even if they repeat" {
  inventory =
    parse(`{"products": {}, "components": {"a": {"copyrights": ["© Zoë", " (c)\tAnn ", "© Zoë"]}}}`)
  expect inventory.components["a"].copyrights == ["© Zoë", " (c)\tAnn ", "© Zoë"]
}

test "a field that's given twice can't hide the first one's credits" {
  field = each("copyrights", "ships")
  expect mistake_in(components: "\"a\": \{\"{field}\": [\"x\"], \"{field}\": []}")
    == "components.a.{field}: line 1: appears twice"
}

test "a damaged inventory is read or refused, without a crash" (position: u16, new_byte: u8?) {
  var source = copy sample.bytes
  at = Int(position) % source.size
  if new_byte is some(byte) { source[at] = byte } else { source.truncate(at) }
  inventory = parse(source) catch Mistake(_) { return }
  for _, product in inventory.products {
    expect inventory.shipped(product).has_all(Set.of(product.ships))
  }
}
