// The recorded decisions that resolve cases, and reading them from their file.
import json { Json }
import ./forbidden { forbidden_in, names_license }
import ./inventory { Component, Line, looks_blank }
import ./license { Key, parse_license, parse_offer }
import ./mistake { Mistake }
import ./policy { Policy }

pub type Rulings {
  pub readonly names: List<Line> = [],                 // In file order.
  pub readonly spellings: Map<Text, Reading> = Map(),  // By what's written.
  pub readonly findings: Map<Line, Reading> = Map(),   // By component.

  // By component, and then in file order by the license that each allows.
  pub readonly exceptions: Map<Line, Map<Key, Exception>> = Map(),
}

// A spelling or a finding: a license field of exactly `written` stands for the one in `means`.
pub data Reading { name: Line, written: Text, means: Text }

pub data Exception { name: Line, written: Text, products: Set<Line> }

// A ruling as it's given in the file. Its reason isn't kept, so it can't reach any output.
data Entry {
  reason: Line,
  component: Line?,
  written: Text,
  means: Text?,
  allow: Text?,
  products: List<Line>?,
}

Entry is Json { null_is_none = false }  // Or a null component would make a finding a spelling.

pub fn Rulings.new() -> Rulings { Rulings {} }

// Whether it was made for another license field than its component has now.
pub fn Exception.is_stale(self, component: Component) -> Bool { @written != component.license }

// Whether each ruling is for just the component, the license field and the products that its entry
// names, and says what its entry does.
spec fn Rulings.are_from(self, given: Map<Line, Entry>) -> Bool {
  (every written, spelling in @spellings {
    spelling.written == written and spelling.is_from(given, none)
  })
    and (every component, finding in @findings { finding.is_from(given, component) })
    and every component, by_license in @exceptions {
      every key, exception in by_license { exception.is_from(given, component, key) }
    }
}

spec fn Reading.is_from(self, given: Map<Line, Entry>, component: Line?) -> Bool {
  given.get(@name) is some(entry)
    and entry.component == component
    and entry.written == @written
    and entry.means == @means
}

spec fn Exception.is_from(self, given: Map<Line, Entry>, component: Line, key: Key) -> Bool {
  given.get(@name) is some(entry)
    and entry.component == component
    and entry.written == @written
    and entry.allow is some(allow)
    and parse_license(allow)?.key == key
    and entry.products is some(products)
    and every product in @products { products.has(product) }
}

spec fn Rulings.keeps_finding(self, name: Line, entry: Entry) -> Bool {
  if entry.component is some(component) and entry.means is not none {
    @findings.get(component) is some(finding) and finding.name == name
  }
}

pub fn parse(source: [u8], policy: Policy) -> Rulings {
  claim if succeeds {
    mistake.decode<Map<Line, Entry>>(source) returns given and result.are_from(given)
  }

  // No finding is lost, which would let its component through once it's stale.
  claim if succeeds {
    mistake.decode<Map<Line, Entry>>(source) returns given
      and every name, entry in given { result.keeps_finding(name, entry) }
  }

  // A forbidden license can't be spelled away.
  claim if succeeds {
    every written, _ in result.spellings {
      every key in policy.forbidden { not names_license(written, key) }
    }
  }

  var rulings = Rulings.new()
  entries = mistake.decode<Map<Line, Entry>>(source)
  for name, entry in entries {
    invariant every done, its_entry in entries {
      _rest.has(done) or rulings.keeps_finding(done, its_entry)
    }

    rulings.names.push(name)
    match (entry.component, entry.means, entry.allow, entry.products) {
      (none, some(means), none, none) =>
        rulings.add_spelling(Reading.new(name, entry.written, means), policy)
      (some(component), some(means), none, none) =>
        rulings.add_finding(component, Reading.new(name, entry.written, means))
      (some(component), none, some(allow), some(products)) => {
        exception = Exception { name, written: entry.written, products: Set.of(products) }
        rulings.add_exception(component, allow, exception, policy)
      }
      else => fail fault(name, "expected either means, or else component, allow and products")
    }
  }

  rulings
}

fn fault(ruling: Line, message: Str) -> Mistake { Mistake { message: "{ruling}: {message}" } }

fn Reading.new(name: Line, written: Str, means: Str) -> Reading {
  _ = parse_offer(means) catch e {
    fail fault(name, "can't read {json.quote(means)}: {e.message} at character {e.offset + 1}")
  }

  Reading { name, written, means }
}

fn Rulings.add_spelling(edit self, spelling: Reading, policy: Policy) {
  if looks_blank(spelling.written) {
    fail fault(spelling.name, "a blank license needs a finding, which names its component")
  }

  if forbidden_in(spelling.written, policy) is some(license) {
    fail fault(
      spelling.name,
      "{license} is forbidden, so it needs a finding, which names its component",
    )
  }

  if @spellings.get(spelling.written) is some(earlier) {
    fail fault(
      spelling.name,
      "{earlier.name} is already a spelling of {json.quote(spelling.written)}",
    )
  }

  @spellings[spelling.written] = spelling
}

fn Rulings.add_finding(edit self, component: Line, finding: Reading) {
  if @findings.get(component) is some(earlier) {
    fail fault(finding.name, "{earlier.name} is already a finding for {json.quote(component)}")
  }

  @findings[component] = finding
}

fn Rulings.add_exception(
  edit self,
  component: Line,
  allow: Str,
  exception: Exception,
  policy: Policy,
) {
  license = parse_license(allow)
    else fail fault(exception.name, "{json.quote(allow)} isn't the name of one license")
  if policy.forbidden.has(license.key) {
    fail fault(exception.name, "{license.name} is forbidden, so it can't be allowed")
  }

  if exception.products.is_empty() { fail fault(exception.name, "it names no products") }

  edit by_license = @exceptions.get_or_insert(component, Map())
  if by_license.get(license.key) is some(earlier) {
    fail fault(
      exception.name,
      "{earlier.name} already allows {license.name} for {json.quote(component)}",
    )
  }

  by_license[license.key] = exception
}
