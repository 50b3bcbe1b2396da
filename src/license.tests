import scan

// Writes an offer with parentheses around every AND and OR.
fn bracketed(offer: Offer) -> Text {
  match offer {
    :single(license) => license.name
    :all_of(parts) => "(" + parts.map(part => bracketed(part)).join(" AND ") + ")"
    :one_of(parts) => "(" + parts.map(part => bracketed(part)).join(" OR ") + ")"
  }
}

test "AND binds more tightly than OR, unless there are parentheses" {
  expect bracketed(parse_offer("A OR B AND C OR D")) == "(A OR (B AND C) OR D)"
  expect bracketed(parse_offer("A AND B OR C")) == "((A AND B) OR C)"
  expect bracketed(parse_offer(" (A OR B)AND((C))\n")) == "((A OR B) AND C)"
}

test "operators are whole words, in any case" {
  expect bracketed(parse_offer("a or b And c")) == "(a OR (b AND c))"
  expect bracketed(parse_offer("ORACLE OR ANDROID")) == "(ORACLE OR ANDROID)"
  expect bracketed(parse_offer("GPL-2.0-or-later OR LGPL-2.1+"))
    == "(GPL-2.0-or-later OR LGPL-2.1+)"
}

test "a company's own license can be named as SPDX names it" {
  name = "DocumentRef-spdx-tool-1.2:LicenseRef-House_Style"
  expect parse_license(name)?.name == name
}

test "a license with an exception is one license" {
  expect parse_offer("GPL-2.0  with Classpath OR MIT").names().keys()
    == ["gpl-2.0 with classpath", "mit"]
  expect parse_license(" GPL-2.0 with  Classpath")?.name == "GPL-2.0 WITH Classpath"
}

test "a malformed offer is refused, at the place of the mistake" {
  (text, column) = each(
    ("", 1),
    ("MIT OR", 7),
    ("OR MIT", 1),
    ("MIT Zlib", 5),
    ("MIT/Zlib", 4),
    ("(MIT", 5),
    ("MIT)", 4),
    ("()", 2),
    ("A AND OR B", 7),
    ("A WITH", 7),
    ("(A) WITH B", 5),
    ("é", 1),
  )
  expect parse_offer(text) fails scan.ParseError { column: at, .. } and at == column
}

test "endless parentheses are refused without a crash" {
  expect parse_offer("(".repeat(100_000)) fails scan.ParseError {
    message: "the parentheses are nested too deeply",
    ..,
  }
}

test "a choice isn't the name of one license" {
  expect parse_license(each("", "A OR B", "A AND B", "(A)", "A B", "with")) is none
}

test "AND needs every part, and OR needs one" {
  offer = parse_offer("A AND (B OR C)")
  expect offer.is_met_by(Set.of(["a", "c"]))
  expect not offer.is_met_by(Set.of(["a"]))
  expect not offer.is_met_by(Set.of(["b", "c"]))
}

table Token | text: Str {
  mit       | "MIT"
  zlib      | "Zlib"
  both      | "AND"
  either    | "OR"
  exception | "WITH"
  open      | "("
  close     | ")"
}

test "an offer that's accepted loses no name, and reads back the same" (tokens: List<Token>) {
  offer = parse_offer(tokens.map(token => token.text).join(" ")) catch _ { return }
  written = bracketed(offer)
  expect written.count("MIT") == tokens.count(token => token is :mit)
  expect parse_offer(written) == offer
}

// Splits the words at each `operator` that's outside all parentheses.
fn split_outside(words: [Text], operator: Str) -> List<List<Text>> {
  var pieces: List<List<Text>> = [[]], depth = 0
  for word in words {
    if word == "(" { depth += 1 }
    if word == ")" { depth -= 1 }
    if word == operator and depth == 0 {
      pieces.push([])
    } else {
      pieces[pieces.size - 1].push(word)
    }
  }

  pieces
}

// A model of the parser, which works from the loosest operator inward, and not from left to right.
// Returns the offer as `bracketed` writes it, or none if the words aren't an offer.
fn plain_reading(words: [Text]) -> Text? {
  for operator in ["OR", "AND"] {
    pieces = split_outside(words, operator)
    if pieces.size == 1 { continue }
    var readings = List<Text>()
    for piece in pieces { readings.push(try plain_reading(piece)) }
    return "(" + readings.join(" {operator} ") + ")"
  }

  if words.first() == "(" and words.last() == ")" { return plain_reading(words[1..words.size - 1]) }
  match words {
    [name] if is_name(name) => name
    [name, "WITH", exception] if is_name(name) and is_name(exception) => words.join(" ")
    else => none
  }
}

fn is_name(word: Str) -> Bool { word is not "AND" | "OR" | "WITH" | "(" | ")" }

// Compares the parser with the model on these words, and on every way to add up to `more` others.
// Returns how many of those are offers. Each name is different, so that none can stand in for
// another.
fn compare_from(words: List<Text>, more: Int) -> Int {
  text = words.join(" ")
  expected = plain_reading(words)
  if expected is some(reading) {
    expect bracketed(parse_offer(text)) == reading
  } else {
    expect parse_offer(text) fails scan.ParseError { .. }
  }

  var offers = if expected is none { 0 } else { 1 }
  if more == 0 { return offers }
  next_words: List<Text> = ["L{words.size}+", "AND", "OR", "WITH", "(", ")"]
  for word in next_words { offers += compare_from(words + [word], more - 1) }
  offers
}

test "every run of up to seven names, operators and parentheses is read as the model reads it" {
  set_time_limit(120s)
  expect compare_from([], 7) == 1 + 4 + 16 + 72  // That's how many offers have 1, 3, 5 and 7 words.
}
