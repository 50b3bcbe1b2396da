import ./policy as policies

// Returns why these rulings are refused. Each has `why` in place of its reason.
fn mistake_in(rulings: Str) -> Text? {
  policy = policies.parse(`{"prefer": ["MIT"], "forbid": ["GPL"]}`)
  _ = parse("\{{rulings.replace("why", `"reason": "Checked."`)}}", policy) catch e {
    return e.message
  }

  none
}

test "there may be no rulings" { expect mistake_in("") is none }

test "a ruling that's malformed is refused by name" {
  rulings = each(
    `"L-1": {"written": "A", "means": "B"}`,
    `"L-1": {"means": "B", why}`,
    `"L-1": {"written": "A", why}`,
    `"L-1": {"written": "A", "means": "B", "note": "", why}`,
    `"L-1": {"written": "A", "means": "B", "means": "C", why}`,
    `"L-1": {"written": "A", "means": "B", why}, "L-1": {"written": "C", "means": "D", why}`,
    `"L-1": {"written": "A", "means": "B", "reason": " "}`,
    `"L-1": {"written": "A", "means": "B", "reason": "One.\nTwo."}`,
    `"L-1\n": {"written": "A", "means": "B", why}`,
    `"L-1": {"written": null, "means": "B", why}`,
    `"L-1": {"component": null, "written": "A", "means": "B", why}`,
    `"L-1": {"component": "", "written": "A", "means": "B", why}`,
    `"L-1": "MIT"`,
  )
  expect mistake_in(rulings) is some(message) and message.starts_with("L-1")
}

test "a ruling needs a name" {
  expect mistake_in(each(`""`, `" "`) + `: {"written": "A", "means": "B", why}`) is some(message)
    and message.ends_with("its name must be one line, and not blank")
}

test "what a ruling means has to be readable, but may be forbidden" {
  expect mistake_in(`"L-1": {"written": "A", "means": "B/C", why}`)
    == `L-1: can't read "B/C": expected AND or OR at character 2`
  expect mistake_in(`"L-1": {"written": "A", "means": "", why}`)
    == `L-1: can't read "": expected a license's name at character 1`
  expect mistake_in(`"L-1": {"written": "GPLv3", "means": "GPL", why}`) is none
}

fn spelling_of(written: Str, name: Str = "L-1") -> Text {
  "\"{name}\": \{\"written\": {json.quote(written)}, \"means\": \"MIT\", why}"
}

test "a spelling can't stand for a blank license, or a forbidden one" {
  expect mistake_in(spelling_of(each("", " \n", "\u{feff}")))
    == "L-1: a blank license needs a finding, which names its component"
  expect mistake_in(spelling_of(each("gpl", " (gpl)", "MIT OR gpl", "A AND (B OR gpl)")))
    == "L-1: gpl is forbidden, so it needs a finding, which names its component"
  expect mistake_in(spelling_of(each("GPL/MIT", "GPL+", "GPL WITH Extra"))) is none
}

test "two spellings clash only if they're for the same bytes" {
  first = spelling_of("Apache 2.0")
  expect mistake_in(first + "," + spelling_of("Apache 2.0", "L-2"))
    == `L-2: L-1 is already a spelling of "Apache 2.0"`
  expect mistake_in(first + "," + spelling_of(each("apache 2.0", "Apache 2.0 "), "L-2")) is none
}

test "a component has at most one finding, which may be for any field" {
  first = `"L-1": {"component": "zip", "written": "", "means": "MIT", why}, `
  expect mistake_in(first + `"L-2": {"component": "zip", "written": "B", "means": "MIT", why}`)
    == `L-2: L-1 is already a finding for "zip"`
  expect mistake_in(first + `"L-2": {"component": "Zip", "written": "GPL", "means": "MIT", why}`)
    is none
}

fn exception_of(allow: Str, products: Str = `["app"]`) -> Text {
  `"L-1": {"component": "font", "written": "A", why, "allow": `
    + "\"{allow}\", \"products\": {products}}"
}

test "a ruling has the fields of just one kind" {
  fields: List<Text> = [`"component": "zip"`, `"means": "B"`, `"allow": "B"`, `"products": ["app"]`]
  given = fields.filter(_ => each(false, true))
  is_one_kind = [[1], [0, 1], [0, 2, 3]].any(kind => given == kind.map(at => copy fields[at]))
  expect mistake_in(`"L-1": {` + (given + [`"written": "A", why}`]).join(", "))
    == if is_one_kind {
      none
    } else {
      "L-1: expected either means, or else component, allow and products"
    }
}

test "an exception allows one license that isn't forbidden, in some product" {
  expect mistake_in(exception_of(each("OFL", "mit", "GPL WITH Extra"), `["a/b", "a/b"]`)) is none
  expect mistake_in(exception_of(" gpl")) == "L-1: gpl is forbidden, so it can't be allowed"
  allow = each("", "A OR B", "(A)", "Apache 2.0")
  expect mistake_in(exception_of(allow)) == "L-1: \"{allow}\" isn't the name of one license"
  expect mistake_in(exception_of("OFL", "[]")) == "L-1: it names no products"
  expect mistake_in(exception_of("OFL", `[" "]`))
    == "L-1.products[0]: line 1: must be one line, and not blank"
}

test "a component has at most one exception for a license" {
  second =
    `, "L-2": {"component": "font", "written": "B", "allow": "ofl", "products": ["sdk"], why}`
  expect mistake_in(exception_of("OFL") + second) == `L-2: L-1 already allows ofl for "font"`
  expect mistake_in(exception_of("MPL") + second) is none
  expect mistake_in(exception_of("OFL") + second.replace("font", "icons")) is none
}
