// License names, and the choices among them that a component offers.
import scan

// `name` is for people. Licenses are compared by `key`, since their names ignore case.
pub type License { pub readonly name: Text, pub readonly key: Key }
  claim @key == @name.lower_ascii()

pub type Key = Text

pub type Offer =
  | single(License)
  | all_of(List<Offer>)  // Written with AND.
  | one_of(List<Offer>)  // Written with OR.

// Whether following these licenses is enough to use a component with this offer.
pub spec fn is_enough(keys: Set<Key>, offer: Offer) -> Bool {
  match offer {
    :single(license) => keys.has(license.key)
    :all_of(parts) => every part in parts { is_enough(keys, part) }
    :one_of(parts) => any part in parts { is_enough(keys, part) }
  }
}

pub fn Offer.is_met_by(self, keys: Set<Key>) -> Bool {
  claim result == is_enough(keys, self)

  match self {
    :single(license) => keys.has(license.key)
    :all_of(parts) => parts.all(part => part.is_met_by(keys))
    :one_of(parts) => parts.any(part => part.is_met_by(keys))
  }
}

pub spec fn mentions(offer: Offer, key: Key) -> Bool {
  match offer {
    :single(license) => license.key == key
    :all_of(parts) | :one_of(parts) => any part in parts { mentions(part, key) }
  }
}

// Returns the name of each license on offer, by its key, in the order that they're written.
pub fn Offer.names(self) -> Map<Key, Text> {
  claim every key: Key { result.has(key) == mentions(self, key) }
  claim every key, name in result { key == name.lower_ascii() }

  var names = Map<Key, Text>()
  @add_names(edit names)
  names
}

fn Offer.add_names(self, edit names: Map<Key, Text>) {
  proved require every key, name in names { key == name.lower_ascii() }
  claim every key, name in names { key == name.lower_ascii() }
  claim every key: Key {
    names.has(key) == ((old names).has(key) or mentions(self, key))
  }

  match self {
    :single(license) => names[license.key] = license.name
    :all_of(parts) | :one_of(parts) => for part in parts { part.add_names(edit names) }
  }
}

// If one set of licenses is enough and another isn't, then the second lacks one of the first's
// that's on offer.
pub proof fn lacks_a_license(enough: Set<Key>, short: Set<Key>, offer: Offer) {
  claim if is_enough(enough, offer) and not is_enough(short, offer) {
    any key in enough { mentions(offer, key) and not short.has(key) }
  }

  if offer is :all_of(parts) | :one_of(parts) {
    prove every part in parts {
      if is_enough(enough, part) and not is_enough(short, part) {
        any key in enough { mentions(part, key) and not short.has(key) }
      }
    } by {
      lacks_a_license(enough, short, part)
    }
  }
}

// Reads an offer such as "MIT OR (Apache-2.0 AND Zlib)". AND binds more tightly than OR.
pub fn parse_offer(text: Str) -> Offer fails scan.ParseError {
  var input = scan.new(text)
  offer = read_one_of(edit input) catch TooDeep(_) {
    fail input.error("the parentheses are nested too deeply")
  }

  if input.skip_to_token() is not none { fail input.error("expected AND or OR") }

  offer
}

// Reads the name of one license, such as "MIT" or "GPL-2.0-only WITH Classpath-exception-2.0".
pub fn parse_license(text: Str) -> License? {
  var input = scan.new(text)
  license = read_license(edit input) catch _ { return none }
  if input.skip_to_token() is none { license } else { none }
}

const name_bytes =
  ascii_set_where(c => c is 'a'..='z' | 'A'..='Z' | '0'..='9' | '.' | '-' | '+' | '_' | ':')

fn read_one_of(edit input: scan.Scanner) -> Offer {
  max_depth 1000  // This only keeps the stack from overflowing.

  var parts: List<Offer> = [read_all_of(edit input)]
  while eat_operator(edit input, "OR") { parts.push(read_all_of(edit input)) }
  if parts.size == 1 { parts.remove(0) } else { :one_of(parts) }
}

fn read_all_of(edit input: scan.Scanner) -> Offer {
  var parts: List<Offer> = [read_operand(edit input)]
  while eat_operator(edit input, "AND") { parts.push(read_operand(edit input)) }
  if parts.size == 1 { parts.remove(0) } else { :all_of(parts) }
}

fn read_operand(edit input: scan.Scanner) -> Offer {
  if not input.eat_token("(") { return :single(read_license(edit input)) }
  inner = read_one_of(edit input)
  if not input.eat_token(")") {
    fail input.error("expected AND, OR or a closing parenthesis")
  }

  inner
}

// A license with an exception has other terms than one without, so it's a license of its own.
fn read_license(edit input: scan.Scanner) -> License {
  var name = read_name(edit input)
  if eat_operator(edit input, "WITH") { name += " WITH {read_name(edit input)}" }
  License { key: name.lower_ascii(), name }
}

fn read_name(edit input: scan.Scanner) -> Text {
  _ = input.skip_to_token()
  start = input.offset()
  word = input.eat_while(name_bytes)
  if word.is_empty() or word.upper_ascii() is "AND" | "OR" | "WITH" {
    fail input.error_at(start, "expected a license's name")
  }

  word
}

// Consumes an operator, in any case, if it's the next word.
fn eat_operator(edit input: scan.Scanner, operator: Str) -> Bool {
  var ahead = copy input
  if not ahead.eat_word(name_bytes).bytes.equals_no_case_ascii(operator) { return false }
  input = ahead
  true
}
