// The helpers that the tests in command/ share, which run the real main on a simulated machine.
import io
import server/scenarios { CommandResult, read_file, run_command, write_file }
import ./fixtures { inventory_json, rulings_json }

// Under the strict policy, packer and chart block a product, and so does http without a spelling.
const usual_components = `
  "zip": {"license": "GPL-3.0-only OR MIT", "copyrights": ["(c) Ann"]},
  "packer": {"license": "GPL-3.0-only", "copyrights": ["(c) Bo"]},
  "font": {"license": "Apache-2.0", "copyrights": ["(c) Cy"], "ships": ["zip"]},
  "http": {"license": "Apache 2.0", "copyrights": ["(c) Di"]},
  "chart": {"license": "MPL-2.0"}
  `

const standard_texts = `
  "MIT": "Permission is granted.", "BSD-3-Clause": "Redistribution is permitted.",
  "Apache-2.0": "Licensed under Apache.", "OFL-1.1": "Fonts may be shared.",
  "MPL-2.0": "Covered software.", "GPL-3.0-only": "Share it."
  `

// The strict policy blocks sdk, and the lenient one doesn't.
pub const app_and_sdk =
  `"app": {"ships": ["zip"], "builds_with": ["packer"]}, "sdk": {"ships": ["zip", "packer"]}`

pub const first_inventory = inventory_json(app_and_sdk, usual_components, standard_texts)

// Under the strict policy, sdk, web and cli are blocked, and desktop and agent are ready.
pub const five_products = `
  "sdk": {"ships": ["zip", "chart"]}, "desktop": {"ships": ["zip"]},
  "web": {"ships": ["packer"]}, "cli": {"ships": ["packer", "chart"]},
  "agent": {"ships": ["zip"]}
  `

// Command lines. No test changes the policies that they name.
pub const lenient = "in.json --policy lenient.json --out out"
pub const strict = "in.json --policy strict.json --out out"
pub const ruled = "{strict} --rulings rulings.json"

// Runs a scene on a machine that has both policies, and `first_inventory` in in.json.
pub fn with_tool(scene: fn()) {
  files: List<(Str, [u8])> = [
    ("in.json", first_inventory),
    ("lenient.json", `{"prefer": ["GPL-3.0-only", "MIT"]}`),
    (
      "strict.json",
      `{"prefer": ["MIT", "BSD-3-Clause", "Apache-2.0"], "forbid": ["GPL-3.0-only"]}`,
    ),
  ]
  scenarios.run(main, autostart: false, files: files, scene)
}

pub fn write_inventory(products: Str, components: Str = usual_components) {
  write_file("in.json", inventory_json(products, components, standard_texts))
}

pub fn write_rulings(rulings: [Text]) { write_file("rulings.json", rulings_json(rulings)) }

pub fn old_notices(product: Str) -> Text {
  "Third-party notices for {product}\n\nIt includes no third-party components.\n"
}

// Returns app's file, sdk's file and the list of unresolved cases.
pub fn outputs() -> List<Text?> {
  ["NOTICES-app.txt", "NOTICES-sdk.txt", "UNRESOLVED.txt"].map(name => read_file("out/{name}"))
}

pub fn files_in_folder() -> Map<Text, Text> {
  Map.of(io.list_names("out"), name => (copy name, io.read_text("out/{name}")))
}

// Returns the first license that a product's file gives for a component.
pub fn credited_under(product: Str, component: Str) -> Text? {
  page = try read_file("out/NOTICES-{product}.txt")
  entry = try page.cut_text("\n\n{component}\n").1
  (try entry.cut_text("  License: ").1).cut(' ').0
}

// Runs a command in which the disk fails this call, counting from 0. Returns none if the command
// ended before it made that many.
pub fn run_failing(command: Str, call: Int) -> CommandResult? {
  scenarios.main_host().edit_disk(disk => { disk.failing_calls = [call] })
  result = run_command(command)
  var has_failed = false
  scenarios.main_host().edit_disk(disk => {
    has_failed = disk.failing_calls.is_empty()
    disk.failing_calls = []
  })

  if has_failed { result } else { none }
}
