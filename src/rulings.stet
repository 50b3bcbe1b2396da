// The recorded decisions that resolve cases, and reading them from their file.
import json { Json }
import ./inventory { Line, looks_blank }
import ./license { parse_offer }
import ./mistake { Mistake }
import ./policy { Policy }

pub type Rulings {
  pub readonly spellings: Map<Text, Reading> = Map(),  // By what's written.
  pub readonly findings: Map<Line, Reading> = Map(),   // By component.
}

// A spelling or a finding: a license field of exactly `written` stands for the one in `means`.
pub data Reading { name: Line, written: Text, means: Text }

// A ruling as it's given in the file. Its reason isn't kept, so it can't reach any output.
data Entry { reason: Line, component: Line?, written: Text, means: Text }

Entry is Json { null_is_none = false }  // Or a null component would make a finding a spelling.

pub fn Rulings.new() -> Rulings { Rulings {} }

pub fn parse(source: [u8], policy: Policy) -> Rulings {
  var rulings = Rulings.new()
  for name, entry in mistake.decode<Map<Line, Entry>>(source) {
    reading = Reading.new(name, entry.written, entry.means)
    match entry.component {
      some(component) => rulings.add_finding(component, reading)
      none => rulings.add_spelling(reading, policy)
    }
  }

  rulings
}

fn fault(ruling: Line, message: Str) -> Mistake { Mistake { message: "{ruling}: {message}" } }

fn Reading.new(name: Line, written: Str, means: Str) -> Reading {
  _ = parse_offer(means) catch e {
    fail fault(name, "can't read {json.quote(means)}: {e.message} at character {e.offset + 1}")
  }

  Reading { name, written, means }
}

fn Rulings.add_spelling(edit self, spelling: Reading, policy: Policy) {
  if looks_blank(spelling.written) {
    fail fault(spelling.name, "a blank license needs a finding, which names its component")
  }

  if forbidden_in(spelling.written, policy) is some(license) {
    fail fault(
      spelling.name,
      "{license} is forbidden, so it needs a finding, which names its component",
    )
  }

  if @spellings.get(spelling.written) is some(earlier) {
    fail fault(
      spelling.name,
      "{earlier.name} is already a spelling of {json.quote(spelling.written)}",
    )
  }

  @spellings[spelling.written] = spelling
}

fn Rulings.add_finding(edit self, component: Line, finding: Reading) {
  if @findings.get(component) is some(earlier) {
    fail fault(finding.name, "{earlier.name} is already a finding for {json.quote(component)}")
  }

  @findings[component] = finding
}

// Returns the first forbidden license that an expression names, if it can be read.
fn forbidden_in(expression: Str, policy: Policy) -> Text? {
  offer = parse_offer(expression) catch _ { return none }
  for key, name in offer.names() {
    if policy.forbidden.has(key) { return name }
  }

  none
}
