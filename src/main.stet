// notices INVENTORY --policy FILE [--rulings FILE] --out FOLDER [--product NAME]
//
// Reads the input files, decides each product's notices, writes the output folder and prints a
// summary.
import cli
import io
import system
import ./inputs { Inputs }
import ./inventory as inventories { ProductName }
import ./mistake { Mistake }
import ./notices { are_decided }
import ./output
import ./policy as policies
import ./rulings as all_rulings { Rulings }
import ./summary { Report }
import ./usage

// Writes a third-party notices file for each product, and a list of unresolved cases.
data Options {
  inventory: cli.File,  // the products and their components, in JSON
  policy: cli.File,     // the preferred and the forbidden licenses, in JSON
  rulings: cli.File?,   // the recorded decisions that resolve cases, in JSON
  out: cli.File,        // where to write the files
  product: Text?,       // write the notices of just this product
}

Options is cli.Cli {
  inventory as "INVENTORY",
  policy as "--policy FILE",
  rulings as "--rulings FILE",
  out as "--out FOLDER",
  product as "--product NAME"
}

// The ways that a run can fail. Each one holds the message for the user.
type Failure = bad_input(Text) | write_failed(Text)

// Files only change by `output.write`, and only `run` calls that, so their claims cover every
// change.
claim never uses files except [files.read, output.write]
claim never uses output.write except [run]

fn load<T: Owned>(file: cli.File, parse: fn([u8]) -> T fails Mistake) -> T {
  source = io.read(file.path()) catch e { fail Failure.bad_input(e.unquoted()) }
  parse(source) catch e { fail Failure.bad_input("{file.path()}: {e.message}") }
}

fn run(options: Options) -> Report {
  // What's written is each product's own outcome, by the files that were read.
  claim before output.write(_, written, _) {
    any inventories.parse returned parsed {
      any policies.parse returned house {
        if options.rulings is none {
          are_decided(written, Inputs { inventory: parsed, policy: Frozen.of(house) })
        } else {
          any all_rulings.parse returned recorded {
            are_decided(written, Inputs {
              inventory: parsed,
              policy: Frozen.of(house),
              rulings: recorded,
            })
          }
        }
      }
    }
  }

  // No file changes unless `--product`, if it's given, names one of those products exactly.
  claim before output.write(_, written, named) {
    named == options.product and if named is some(name) { written.has(name) }
  }

  claim if succeeds {
    last output.write(_, written, _) returned removed
      and identical(written, result.outcomes)
      and identical(removed, result.removed)
  }

  inventory = load(options.inventory, source => inventories.parse(source))
  policy = load(options.policy, source => policies.parse(source))
  rulings = if options.rulings is some(file) {
    load(file, source => all_rulings.parse(source, policy))
  } else {
    Rulings.new()
  }

  if options.product is some(name) and not inventory.products.has(name) {
    fail Failure.bad_input("{options.inventory.path()}: no product is named \"{name}\"")
  }

  inputs = Inputs { inventory, policy: Frozen.of(policy), rulings }
  outcomes = notices.decide_all(inputs)
  usages = usage.of_rulings(inputs)
  removed = {
    refuse_to_overwrite_inputs(options, outcomes.keys())
    output.write(options.out.path(), outcomes, options.product)
  } catch io.Error(e) {
    fail Failure.write_failed("the output is incomplete: {e.unquoted()}")
  }

  Report { outcomes, removed, usages }
}

fn refuse_to_overwrite_inputs(options: Options, products: [ProductName]) {
  files: List<cli.File?> = [options.inventory, options.policy, options.rulings]
  for file in files {
    input = file else continue
    if output.would_overwrite(options.out.path(), products, input.path()) {
      fail Failure.bad_input("{input.path()}: the output would overwrite it")
    }
  }
}

// Prints the message on standard error, with any control characters escaped, and returns the code.
fn report_error(exit_code: u8, message: Str) -> u8 {
  io.report(exit_code, "notices: {system.unquoted_line(message)}")
}

fn main() -> u8 {
  // This returns 0 just when all the output was written and the named product is ready, or all are
  // if none is named. If the summary is lost, the runtime exits with a code of its own in place of
  // 0.
  claim if run called {
    (result == 0) == any run(given) returned done {
      match given.product {
        some(name) => done.outcomes.get(name) is some(:ready(_))
        none => every _, outcome in done.outcomes { outcome is :ready(_) }
      }
    }
  }

  options = cli.read<Options>("notices", reject_repeats: true) catch e { return cli.report(e) }
  report = run(options) catch failure {
    return match failure {
      :bad_input(message) => report_error(2, message)
      :write_failed(message) => report_error(3, message)
    }
  }

  for line in summary.lines(report, options.product) { Console.print(line) }

  is_blocked = report.outcomes.any(
    (product, outcome) => output.is_selected(product, options.product) and outcome is :blocked(_)
  )

  if is_blocked { 1 } else { 0 }
}
