// The names and the wording of the notices files, and of the list of unresolved cases.
part proofs/documents

import json
import ./credit { Credit, Problem }
import ./inventory { ProductName }
import ./license { Key }
import ./notices { Notices, Outcome }

pub const list_name = "UNRESOLVED.txt"

pub fn notices_name(product: Str) -> Text { "NOTICES-{product}.txt" }

// Returns the product whose notices file would have this name.
pub fn product_of(name: Str) -> Str? {
  claim every product: Text { (result == product) == (name == notices_name(product)) }

  (try name.strip_prefix("NOTICES-")).strip_suffix(".txt")
}

const rule = "=".repeat(78)

// A component's entry has its name, each copyright line and each license, on lines of their own.
spec fn entry(credit: Credit) -> [u8] {
  "\n{credit.name}\n".bytes
    + credit.copyrights.flat_map(line => "  {line}\n".bytes)
    + credit.terms.flat_map(terms => "  License: {terms.name} (text {terms.text_at + 1})\n".bytes)
}

// A text's section has the number that entries cite it by, its licenses' names, and all of the
// text.
spec fn text_section(at: Int, names: [Text], text: Str) -> [u8] {
  "\n{rule}\nText {at + 1}: ".bytes
    + names.join(", ")
    + "\n{rule}\n\n{text}".bytes
    + if text.ends_with("\n") { "" } else { "\n" }
}

spec fn text_sections(texts: [Text], names: [List<Text>]) -> [u8] {
  range_list(0, texts.size)
    .flat_map(at => text_section(at, names.get(at) else [], texts.get(at) else ""))
}

const introduction =
  "It includes the components below. The texts of their licenses follow the list.\n"

// The first line of a notices file, by which a later run knows whose it is.
pub fn first_line(product: Str) -> Text { "Third-party notices for {product}" }

pub fn notices_text(product: Str, notices: Notices) -> Text {
  // The page has one entry for each credit, then one section for each text, and nothing else.
  spec title = "Third-party notices for {product}\n\n".bytes
  claim if notices.credits.is_empty() {
    result == title + "It includes no third-party components.\n"
  } else {
    result
      == title
        + introduction
        + notices.credits.flat_map(credit => entry(credit))
        + text_sections(notices.texts, names_by_text(notices))
  }

  var page = first_line(product) + "\n\n"
  if notices.credits.is_empty() { return page + "It includes no third-party components.\n" }

  page += introduction
  for credit in notices.credits { add_entry(edit page, credit) }
  add_sections(edit page, notices.texts, names_by_text(notices))
  page
}

// However the page is laid out, no component's name and no copyright line is missing from it.
pub proof fn nobody_is_left_out(product: Str, notices: Notices, credit: Credit) {
  require notices.credits.has(credit)
  claim if notices_text(product, notices) returns page {
    page.contains(credit.name) and every line in credit.copyrights { page.contains(line) }
  }

  if notices_text(product, notices) returns page {
    // The page has the credit's entry, and that has its name and its lines.
    piece_appears(notices.credits, credit, each => entry(each))
    entry_has_all(credit)
    appears_within(page, entry(credit), credit.name)
  }
}

fn add_entry(edit page: Text, credit: Credit) {
  claim page == old page + entry(credit)

  page += "\n{credit.name}\n"
  for line in credit.copyrights { page += "  {line}\n" }
  for terms in credit.terms {
    page += "  License: {terms.name} (text {terms.text_at + 1})\n"
  }
}

fn add_sections(edit page: Text, texts: [Text], names: [List<Text>]) {
  claim page == old page + text_sections(texts, names)

  for at, text in texts { add_section(edit page, at, names[at], text) }
}

fn add_section(edit page: Text, at: Size, names: [Text], text: Str) {
  claim page == old page + text_section(at, names, text)

  page += "\n{rule}\nText {at + 1}: {names.join(", ")}\n{rule}\n\n{text}"
  if not text.ends_with("\n") { page += "\n" }
}

// Returns the names of the licenses that use each text, as the first credit to use each spells it.
fn names_by_text(notices: Notices) -> List<List<Text>> {
  claim result.size == notices.texts.size

  // A heading only names a license that was chosen, and that has this text.
  claim every at, names in result {
    every name in names { is_cited(notices.credits, name, at) }
  }

  var by_key = List.filled(notices.texts.size, Map<Key, Text>())
  for credit in notices.credits {
    invariant every at, names in by_key {
      every _, name in names { is_cited(notices.credits, name, at) }
    }

    for terms in credit.terms {
      _ = by_key[terms.text_at].get_or_insert(terms.key, terms.name)
    }
  }

  by_key.map(names => names.values())
}

spec fn is_cited(credits: [Credit], name: Str, at: Int) -> Bool {
  any credit in credits {
    any terms in credit.terms { terms.name == name and terms.text_at == at }
  }
}

pub fn component_count(count: Int) -> Text { count.with_noun("component", "components") }

// The list has a section for each blocked product, and is empty if there are none.
pub fn unresolved_text(outcomes: Map<ProductName, Outcome>) -> Text {
  var sections = List<Text>()
  for product, outcome in outcomes {
    :blocked(cases) = outcome else continue
    var section = "{product} is blocked by {component_count(cases.size)}\n"
    for case in cases {
      users = if case.is_direct { ["the product itself"] + case.used_by } else { case.used_by }
      section += "  {case.name}\n    {explain(case.problem)}\n"
      if case.read_by is some(ruling) { section += "    Read by ruling {ruling}.\n" }
      section += "    Shipped by: {users.join(", ")}\n"
    }

    sections.push(section)
  }

  sections.join("\n")
}

fn explain(problem: Problem) -> Text {
  match problem {
    :not_in_inventory => "It isn't in the inventory."
    :stale_finding(ruling, made_for, written) =>
      "Ruling {ruling} is stale: it was made for {json.quote(made_for)}, not {json.quote(written)}."
    :no_license => "It has no license."
    :unreadable_license(written, reason) =>
      "Can't read the license {json.quote(written)}: {reason}."
    :no_acceptable_choice(written, forbidden, unlisted) => {
      var message = "No acceptable choice in {json.quote(written)}."
      if not forbidden.is_empty() { message += " Forbidden: {forbidden.join(", ")}." }
      if not unlisted.is_empty() { message += " Not in the policy: {unlisted.join(", ")}." }
      message
    }
    :no_text(license) => "There's no text for {license}, which the policy chose."
    :text_not_on_offer(key) => "It has a text for {key}, which isn't one of its licenses."
  }
}
