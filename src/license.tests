import scan

// Writes an offer with parentheses around every AND and OR.
fn bracketed(offer: Offer) -> Text {
  match offer {
    :single(license) => license.name
    :all_of(parts) => "(" + parts.map(part => bracketed(part)).join(" AND ") + ")"
    :one_of(parts) => "(" + parts.map(part => bracketed(part)).join(" OR ") + ")"
  }
}

test "AND binds more tightly than OR, unless there are parentheses" {
  expect bracketed(parse_offer("A OR B AND C OR D")) == "(A OR (B AND C) OR D)"
  expect bracketed(parse_offer("A AND B OR C")) == "((A AND B) OR C)"
  expect bracketed(parse_offer(" (A OR B)AND((C))\n")) == "((A OR B) AND C)"
}

test "operators are whole words, in any case" {
  expect bracketed(parse_offer("a or b And c")) == "(a OR (b AND c))"
  expect bracketed(parse_offer("ORACLE OR ANDROID")) == "(ORACLE OR ANDROID)"
  expect bracketed(parse_offer("GPL-2.0-or-later OR LGPL-2.1+"))
    == "(GPL-2.0-or-later OR LGPL-2.1+)"
}

test "a license with an exception is one license" {
  expect parse_offer("GPL-2.0  with Classpath OR MIT").names().keys()
    == ["gpl-2.0 with classpath", "mit"]
  expect parse_license(" GPL-2.0 with  Classpath")?.name == "GPL-2.0 WITH Classpath"
}

test "a malformed offer is refused, at the place of the mistake" {
  (text, column) = each(
    ("", 1),
    ("MIT OR", 7),
    ("OR MIT", 1),
    ("MIT Zlib", 5),
    ("MIT/Zlib", 4),
    ("(MIT", 5),
    ("MIT)", 4),
    ("()", 2),
    ("A AND OR B", 7),
    ("A WITH", 7),
    ("(A) WITH B", 5),
    ("é", 1),
  )
  expect parse_offer(text) fails scan.ParseError { column: at, .. } and at == column
}

test "endless parentheses are refused without a crash" {
  expect parse_offer("(".repeat(100_000)) fails scan.ParseError {
    message: "the parentheses are nested too deeply",
    ..,
  }
}

test "a choice isn't the name of one license" {
  expect parse_license(each("", "A OR B", "A AND B", "(A)", "A B", "with")) is none
}

test "AND needs every part, and OR needs one" {
  offer = parse_offer("A AND (B OR C)")
  expect offer.is_met_by(Set.of(["a", "c"]))
  expect not offer.is_met_by(Set.of(["a"]))
  expect not offer.is_met_by(Set.of(["b", "c"]))
}

table Token | text: Str {
  mit       | "MIT"
  zlib      | "Zlib"
  both      | "AND"
  either    | "OR"
  exception | "WITH"
  open      | "("
  close     | ")"
}

test "an offer that's accepted loses no name, and reads back the same" (tokens: List<Token>) {
  offer = parse_offer(tokens.map(token => token.text).join(" ")) catch _ { return }
  written = bracketed(offer)
  expect written.count("MIT") == tokens.count(token => token is :mit)
  expect parse_offer(written) == offer
}
