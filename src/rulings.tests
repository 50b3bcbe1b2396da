import random
import ./fixtures { exception, finding, ruling, rulings_json, spelling }
import ./policy as policies

// Returns why these rulings are refused.
fn mistake_in(rulings: [Text], forbid: Str = `["GPL"]`) -> Text? {
  policy = policies.parse(`{"prefer": ["MIT"], "forbid": ` + forbid + "}")
  _ = parse(rulings_json(rulings), policy) catch e { return e.message }
  none
}

test "there may be no rulings" { expect mistake_in([]) is none }

test "a ruling that's malformed is refused by name" {
  rulings = each(
    `"L-1": {"written": "A", "means": "B"}`,
    ruling("L-1", `"means": "B"`),
    ruling("L-1", `"written": "A"`),
    ruling("L-1", `"written": "A", "means": "B", "note": ""`),
    ruling("L-1", `"written": "A", "means": "B", "means": "C"`),
    spelling("L-1", "A", means: "B") + ", " + spelling("L-1", "C", means: "D"),
    `"L-1": {"written": "A", "means": "B", "reason": " "}`,
    `"L-1": {"written": "A", "means": "B", "reason": "One.\nTwo."}`,
    spelling("L-1\n", "A", means: "B"),
    ruling("L-1", `"written": null, "means": "B"`),
    ruling("L-1", `"component": null, "written": "A", "means": "B"`),
    ruling("L-1", `"component": "", "written": "A", "means": "B"`),
    `"L-1": "MIT"`,
  )
  expect mistake_in([rulings]) is some(message) and message.starts_with("L-1")
}

test "a ruling needs a name" {
  expect mistake_in([spelling(each("", " "), "A", means: "B")]) is some(message)
    and message.ends_with("its name must be one line, and not blank")
}

test "what a ruling means has to be readable, but may be forbidden" {
  expect mistake_in([spelling("L-1", "A", means: "B/C")])
    == `L-1: can't read "B/C": expected AND or OR at character 2`
  expect mistake_in([spelling("L-1", "A", means: "")])
    == `L-1: can't read "": expected a license's name at character 1`
  expect mistake_in([spelling("L-1", "GPLv3", means: "GPL")]) is none
}

fn spelling_of(written: Str) -> List<Text> { [spelling("L-1", written, means: "MIT")] }

test "a spelling can't stand for a blank license, or a forbidden one" {
  expect mistake_in(spelling_of(each("", " \n", "\u{feff}")))
    == "L-1: a blank license needs a finding, which names its component"
  expect mistake_in(spelling_of(each("gpl", " (gpl)", "MIT OR gpl", "A AND (B OR gpl)")))
    == "L-1: gpl is forbidden, so it needs a finding, which names its component"
  expect mistake_in(spelling_of(each("GPL/MIT", "LGPL/GPL", "GPL+, MIT", "MIT OR\tGPL OR")))
    == "L-1: GPL is forbidden, so it needs a finding, which names its component"
  expect mistake_in(spelling_of(each("LGPL/MIT", "GPLv3/MIT", "GPL+", "GPL WITH Extra"))) is none
}

// Each of these is a license's name, or part of one, or what may come beside one.
const pieces: List<Text> = [
  "GPL",
  "gpl",
  "L",
  "2",
  "x-x",
  "X",
  "-",
  "+",
  ".",
  "_",
  "é",
  "/",
  "(",
  " ",
  "\n\t ",
  "\u{a0}",
  "Orb",
  "ORB with Andy",
  "Orb \r\n WITH  andy",
  "OrbWITH Andy",
  " OR ",
]

// Returns every part of the text that has no letter or digit beside it, with single spaces.
fn phrases_in(text: Str) -> Set<Text> {
  chars = text.char_list()
  var phrases = Set<Text>()
  for start in 0..chars.size {
    var phrase = ""
    for last in start..chars.size {
      phrase.push_char(chars[last])
      beside = [chars.get(start - 1), chars.get(last + 1)]
      if beside.any(c => c is some('a'..='z' | 'A'..='Z' | '0'..='9')) { continue }
      phrases.add(phrase.upper_ascii().words().list().join(" "))
    }
  }

  phrases
}

test "a spelling that can't be read is refused just when a forbidden name stands in it" {
  forbidden: List<Text> = ["GPL", "X-X", "ORB+", "ORB WITH ANDY"]
  var rng = random.new(3), refused_count = 0, accepted_count = 0
  for _ in 0..5000 {
    count = 1 + rng.below(6)
    written = List.filled_by(count, _ => copy pieces[rng.below(pieces.size)]).join("")
    is_readable = {
      _ = parse_offer(written)
      true
    } catch _ {
      false
    }

    if is_readable or looks_blank(written) { continue }

    said = mistake_in(spelling_of(written), json.encode(forbidden))
    if phrases_in(written).has_any(Set.of(forbidden)) {
      expect said is some(message)
        and message.starts_with("L-1: ")
        and message.contains("forbidden")
      refused_count += 1
    } else {
      expect said is none
      accepted_count += 1
    }
  }

  expect refused_count >= 500 and accepted_count >= 500
}

test "two spellings clash only if they're for the same bytes" {
  first = spelling("L-1", "Apache 2.0", means: "MIT")
  expect mistake_in([first, spelling("L-2", "Apache 2.0", means: "MIT")])
    == `L-2: L-1 is already a spelling of "Apache 2.0"`
  similar = each("apache 2.0", "Apache 2.0 ")
  expect mistake_in([first, spelling("L-2", similar, means: "MIT")]) is none
}

test "a component has at most one finding, which may be for any field" {
  first = finding("L-1", "zip", "", means: "MIT")
  expect mistake_in([first, finding("L-2", "zip", "B", means: "MIT")])
    == `L-2: L-1 is already a finding for "zip"`
  expect mistake_in([first, finding("L-2", "Zip", "GPL", means: "MIT")]) is none
}

test "a ruling has the fields of just one kind" {
  fields: List<Text> = [`"component": "zip"`, `"means": "B"`, `"allow": "B"`, `"products": ["app"]`]
  given = fields.filter(_ => each(false, true))
  is_one_kind = [[1], [0, 1], [0, 2, 3]].any(kind => given == kind.map(at => copy fields[at]))
  expect mistake_in([ruling("L-1", (given + [`"written": "A"`]).join(", "))])
    == if is_one_kind {
      none
    } else {
      "L-1: expected either means, or else component, allow and products"
    }
}

fn exception_of(allow: Str, products: [Text] = ["app"]) -> List<Text> {
  [exception("L-1", "font", "A", allow, products)]
}

test "an exception allows one license that isn't forbidden, in some product" {
  expect mistake_in(exception_of(each("OFL", "mit", "GPL WITH Extra"), ["a/b", "a/b"])) is none
  expect mistake_in(exception_of(" gpl")) == "L-1: gpl is forbidden, so it can't be allowed"
  allow = each("", "A OR B", "(A)", "Apache 2.0")
  expect mistake_in(exception_of(allow)) == "L-1: \"{allow}\" isn't the name of one license"
  expect mistake_in(exception_of("OFL", [])) == "L-1: it names no products"
  expect mistake_in(exception_of("OFL", [" "]))
    == "L-1.products[0]: line 1: must be one line, and not blank"
}

test "a component has at most one exception for a license" {
  for_font = exception("L-2", "font", "B", allow: "ofl", products: ["sdk"])
  for_icons = exception("L-2", "icons", "B", allow: "ofl", products: ["sdk"])
  expect mistake_in(exception_of("OFL") + [for_font]) == `L-2: L-1 already allows ofl for "font"`
  expect mistake_in(exception_of("MPL") + [for_font]) is none
  expect mistake_in(exception_of("OFL") + [for_icons]) is none
}
