// The wording of the notices files, and of the list of unresolved cases.
import json
import ./credit { Problem }
import ./license { Key }
import ./notices { Case, Notices }

const rule = "=".repeat(78)

pub fn notices_text(product: Str, notices: Notices) -> Text {
  var page = "Third-party notices for {product}\n\n"
  if notices.credits.is_empty() { return page + "It includes no third-party components.\n" }

  page += "It includes the components below. The texts of their licenses follow the list.\n"
  var names_by_text = List.filled(notices.wordings.texts.size, Map<Key, Text>())
  for credit in notices.credits {
    page += "\n{credit.name}\n"
    for line in credit.copyrights { page += "  {line}\n" }
    for terms in credit.terms {
      page += "  License: {terms.name} (text {terms.text_at + 1})\n"
      _ = names_by_text[terms.text_at].get_or_insert(terms.key, terms.name)
    }
  }

  for at, text in notices.wordings.texts {
    names = names_by_text[at].values().join(", ")
    page += "\n{rule}\nText {at + 1}: {names}\n{rule}\n\n{text}"
    if not text.ends_with("\n") { page += "\n" }
  }

  page
}

// `blocked` has the cases of each product that has any. The list is empty if there are none.
pub fn unresolved_text(blocked: Map<Text, List<Case>>) -> Text {
  var sections = List<Text>()
  for product, cases in blocked {
    var section = "{product} is blocked by {cases.size.with_noun("component", "components")}\n"
    for case in cases {
      users = if case.is_direct { ["the product itself"] + case.used_by } else { case.used_by }
      section += "  {case.name}\n    {explain(case.problem)}\n    Shipped by: {users.join(", ")}\n"
    }

    sections.push(section)
  }

  sections.join("\n")
}

fn explain(problem: Problem) -> Text {
  match problem {
    :not_in_inventory => "It isn't in the inventory."
    :no_license => "It has no license."
    :unreadable_license(written, reason) =>
      "Can't read the license {json.quote(written)}: {reason}."
    :no_acceptable_choice(written, forbidden, unlisted) => {
      var message = "No acceptable choice in {json.quote(written)}."
      if not forbidden.is_empty() { message += " Forbidden: {forbidden.join(", ")}." }
      if not unlisted.is_empty() { message += " Not in the policy: {unlisted.join(", ")}." }
      message
    }
    :no_text(license) => "There's no text for {license}, which the policy chose."
    :text_not_on_offer(key) => "It has a text for {key}, which isn't one of its licenses."
  }
}
