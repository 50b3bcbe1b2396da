// The fixed list of products and components, and which components ship in each product.
import graph
import json { Json }
import unicode
import ./license { Key, License, parse_license }
import ./mistake { Mistake }

// A line break in a name or a copyright line could pass for the start of another credit.
pub type Line = Text where is_one_line(it), "must be one line, and not blank"

// A product's name becomes part of a file's.
pub type ProductName = Text
  where is_one_line(it) and not it.has('/') and not it.has('\\'), "must be one line, with no slash"

pub data Inventory is Json {
  products: Map<ProductName, Product>,
  components: Map<Line, Component>,
  texts: Map<Key, Text> = Map(),  // The standard text of each license.
}

pub data Product is Json { ships: List<Line> = [], builds_with: List<Line> = [] }

pub data Component is Json {
  license: Text = "",  // It's only read if the component ships, so a build tool's can be anything.
  copyrights: List<Line> = [],
  texts: Map<Key, Text> = Map(),  // Its own wording of a license, in place of the standard text.
  ships: List<Line> = [],
  builds_with: List<Line> = [],
}

// Whether a reader would see nothing. `is_blank` misses controls and some invisible characters.
pub fn looks_blank(text: Str) -> Bool {
  text.chars.all(
    c => c.is_space() or unicode.category(c) is :control or unicode.is_default_ignorable(c)
  )
}

fn is_one_line(text: Str) -> Bool {
  not looks_blank(text)
    and not text.chars.any(
      c => c is '\0'..='\u{8}' | '\n'..='\u{1f}' | '\u{7f}'..='\u{9f}' | '\u{2028}' | '\u{2029}'
    )
}

spec fn Component.is_as_given(self, given: Component) -> Bool {
  @license == given.license and @copyrights == given.copyrights and @ships == given.ships
}

pub fn parse(source: [u8]) -> Inventory {
  // No product, component, link, license or copyright line of the JSON is lost or changed.
  claim if succeeds {
    mistake.decode<Inventory>(source) returns given
      and identical(result.products, given.products)
      and result.components.keys() == given.components.keys()
      and every name, component in result.components {
        given.components.get(name) is some(original) and component.is_as_given(original)
      }
  }

  var inventory = mistake.decode<Inventory>(source)
  check_file_names(inventory.products.keys())
  inventory.texts = by_key(inventory.texts, "texts")
  for name, edit component in inventory.components {
    component.texts = by_key(component.texts, "components.{name}.texts")
  }

  inventory
}

// A file's name may have 255 bytes, and "NOTICES-" and ".txt" take 12 of them.
const max_product_bytes = 243

// Returns why no file could have exactly this product's name in its own.
fn file_name_flaw(product: ProductName) -> Text? {
  if product.size > max_product_bytes { return "has more than {max_product_bytes} bytes" }

  // In a path, these stand for the bytes of a name that isn't UTF-8.
  if product.chars.any(c => c is '\u{10fe80}'..='\u{10feff}') {
    return "has a character from U+10FE80 to U+10FEFF"
  }

  none
}

// Each product needs a file of its own. This isn't left to ProductName, since a refusal of the JSON
// cuts a long name short.
fn check_file_names(products: [ProductName]) {
  var seen = Map<Text, Text>()
  for name in products {
    if file_name_flaw(name) is some(flaw) {
      fail Mistake { message: "the product {json.quote(name)} can't name a file, since it {flaw}" }
    }

    // On a disk that ignores case, one such product's file would replace the other's.
    key = unicode.name_key(name)
    if seen.get(key) is some(earlier) {
      fail Mistake {
        message: "the products {json.quote(earlier)} and {json.quote(name)} could share a file",
      }
    }

    seen[key] = name
  }
}

// Turns the license names that people wrote into keys. `place` says where they are in the file.
fn by_key(texts: Map<Text, Text>, place: Str) -> Map<Key, Text> {
  var keyed = Map<Key, Text>()
  for name, text in texts {
    license = parse_license(name)
      else fail Mistake { message: "{place}: {json.quote(name)} isn't the name of one license" }
    if keyed.has(license.key) {
      fail Mistake { message: "{place}: {license.name} has two texts" }
    }

    keyed[license.key] = text
  }

  keyed
}

// Whether the component named `user` brings the one named `used` along wherever it ships.
pub spec fn Inventory.brings(self, user: Line, used: Line) -> Bool {
  @components.get(user) is some(component) and component.ships.has(used)
}

// Returns the names of all that ships in a product, nearest first. That includes any name that a
// link gives and the inventory lacks.
pub fn Inventory.shipped(self, product: Product) -> Set<Line> {
  // Nothing that ships is left out.
  claim every name in product.ships { result.has(name) }
  claim every user in result {
    if @components.get(user) is some(component) {
      every used in component.ships { result.has(used) }
    }
  }

  // Each is there because of a chain of shipping links from the product, so build tools aren't.
  claim every at, name in result.keys() {
    product.ships.has(name) or any i in 0..at { @brings(result.keys()[i], name) }
  }

  graph.reachable(product.ships, name => @shipped_with(name))
}

pub fn Inventory.shipped_with(self, name: Line) -> List<Line> {
  if @components.get(name) is some(component) { component.ships } else { [] }
}
