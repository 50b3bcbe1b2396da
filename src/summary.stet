// The wording of the summary that a finished run prints.
import ./documents { component_count, list_name, notices_name }
import ./inventory { Line, ProductName }
import ./notices { Outcome }
import ./output { Removed, is_selected }
import ./usage { Usage }

// What a finished run did.
pub data Report { outcomes: Map<ProductName, Outcome>, removed: Removed, usages: Map<Line, Usage> }

// The products that the run was for come first, then the others that lost a file, the leftovers and
// the rulings. `named` is the product that `--product` gave, if any.
pub fn lines(report: Report, named: Text?) -> List<Text> {
  var summary = List<Text>()
  for product, outcome in report.outcomes {
    if is_selected(product, named) { summary.push(product_line(product, outcome)) }
  }

  for product, outcome in report.outcomes {
    if outcome is :blocked(cases) and report.removed.others.has(product) {
      summary.push(lost_file_line(product, cases.size))
    }
  }

  for product in report.removed.leftovers { summary.push(leftover_line(product)) }
  for ruling, how in report.usages { summary.push(ruling_line(ruling, how)) }
  summary
}

fn product_line(product: Str, outcome: Outcome) -> Text {
  match outcome {
    :ready(ready) =>
      "{product}: credited {component_count(ready.credits.size)} in {notices_name(product)}"
    :blocked(cases) => "{product}: BLOCKED by {component_count(cases.size)}, see {list_name}"
  }
}

fn lost_file_line(product: Str, case_count: Int) -> Text {
  "{product}: BLOCKED by {component_count(case_count)}, removed {notices_name(product)}"
}

fn leftover_line(product: Str) -> Text {
  "{product}: not in the inventory, removed {notices_name(product)}"
}

fn ruling_line(ruling: Str, how: Usage) -> Text {
  match how {
    :used(products) => "ruling {ruling}: used in {products.join(", ")}"
    :stale => "ruling {ruling}: stale"
    :unused => "ruling {ruling}: unused"
  }
}
