import ./license { parse_offer }

const house = `{"prefer": ["A", "B", "C", "D"], "forbid": ["X"]}`

fn chosen(offer: Str) -> List<Key>? {
  parse(house).choose(parse_offer(offer)).map(keys => keys.keys().sorted())
}

test "the preferred alternative wins, wherever it's written" {
  expect chosen(each("A OR B", "B OR A", "X OR a", "Unlisted OR A")) == ["a"]
}

test "a choice is judged by its worst license, and then by its next worst" {
  expect chosen("C OR A AND B") == ["a", "b"]
  expect chosen("A AND D OR C") == ["c"]
  expect chosen("D AND (B OR A)") == ["a", "d"]
}

test "no license is taken on needlessly" {
  expect chosen("(A OR C) AND C") == ["c"]
  expect chosen("(A OR D) AND (B OR D) AND (X OR D)") == ["d"]
}

test "a forbidden or unlisted license leaves no choice" {
  expect chosen(each("X", "x", "A AND X", "Unlisted", "X OR Unlisted", "A WITH Extra")) is none
}

test "an offer with 2^200 choices is decided at once" {
  pairs = List.filled_by(200, i => ("good{i}", "fair{i}"))
  prefer = pairs.map(pair => pair.0) + pairs.map(pair => pair.1)
  offer = parse_offer(pairs.map(pair => "({pair.1} OR {pair.0})").join(" AND "))
  expect parse(json.encode(PolicyFile { prefer })).choose(offer) == Set.of(prefer[..200])
}

test "a license counts even inside 990 levels of parentheses" {
  (opening, closing) = ("A AND (X OR (".repeat(495), "))".repeat(495))
  expect chosen("{opening}B{closing}") == ["a", "b"]
  expect chosen("{opening}X{closing}") is none
}

test "every license in the policy's lists is read" (prefer_count: u8, forbid_count: u8) {
  prefer = List.filled_by(prefer_count, at => "good{at}")
  forbid = List.filled_by(forbid_count, at => "bad{at}")
  policy = parse(json.encode(PolicyFile { prefer, forbid }))
  expect policy.ranks.keys() == prefer and policy.forbidden == Set.of(forbid)
}

test "a policy that's unclear is refused" {
  (source, message) = each(
    (`{"prefer": ["MIT"], "forbid": ["mit"]}`, "MIT is both preferred and forbidden"),
    (`{"prefer": ["A", "Y"], "forbid": ["X", "Y", "Z"]}`, "Y is both preferred and forbidden"),
    (`{"prefer": ["MIT", "Zlib", "mit"]}`, "mit is preferred twice"),
    (`{"prefer": ["X"], "forbid": ["X"], "forbid": []}`, "forbid: line 1: appears twice"),
    (`{"prefer": [], "forbid": ["A OR B"]}`, `"A OR B" isn't the name of one license`),
  )
  expect parse(source) fails Mistake { message: said } and said == message
  expect parse(`{"prefer": [], "forbidden": ["X"]}`) fails Mistake { .. }
}
