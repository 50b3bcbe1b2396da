// These tests run the real main on a simulated machine.
import file_details
import io
import json
import random
import system
import server/scenarios { CommandResult, check_concurrent, read_file, run_command, write_file }
import ./fixtures { exception, finding, inventory_json, rulings_json, spelling }
import ./model

// Under the strict policy, packer and chart block a product, and so does http without a spelling.
const usual_components = `
  "zip": {"license": "GPL-3.0-only OR MIT", "copyrights": ["(c) Ann"]},
  "packer": {"license": "GPL-3.0-only", "copyrights": ["(c) Bo"]},
  "font": {"license": "Apache-2.0", "copyrights": ["(c) Cy"], "ships": ["zip"]},
  "http": {"license": "Apache 2.0", "copyrights": ["(c) Di"]},
  "chart": {"license": "MPL-2.0"}
  `

const standard_texts = `
  "MIT": "Permission is granted.", "BSD-3-Clause": "Redistribution is permitted.",
  "Apache-2.0": "Licensed under Apache.", "OFL-1.1": "Fonts may be shared.",
  "MPL-2.0": "Covered software.", "GPL-3.0-only": "Share it."
  `

// The strict policy blocks sdk, and the lenient one doesn't.
const app_and_sdk =
  `"app": {"ships": ["zip"], "builds_with": ["packer"]}, "sdk": {"ships": ["zip", "packer"]}`

const first_inventory = inventory_json(app_and_sdk, usual_components, standard_texts)

// Command lines. No test changes the policies that they name.
const lenient = "in.json --policy lenient.json --out out"
const strict = "in.json --policy strict.json --out out"
const ruled = "{strict} --rulings rulings.json"

// Runs a scene on a machine that has both policies, and `first_inventory` in in.json.
fn with_tool(scene: fn()) {
  files: List<(Str, [u8])> = [
    ("in.json", first_inventory),
    ("lenient.json", `{"prefer": ["GPL-3.0-only", "MIT"]}`),
    (
      "strict.json",
      `{"prefer": ["MIT", "BSD-3-Clause", "Apache-2.0"], "forbid": ["GPL-3.0-only"]}`,
    ),
  ]
  scenarios.run(main, autostart: false, files: files, scene)
}

fn write_inventory(products: Str, components: Str = usual_components) {
  write_file("in.json", inventory_json(products, components, standard_texts))
}

fn write_rulings(rulings: [Text]) { write_file("rulings.json", rulings_json(rulings)) }

// Returns app's file, sdk's file and the list of unresolved cases.
fn outputs() -> List<Text?> {
  ["NOTICES-app.txt", "NOTICES-sdk.txt", "UNRESOLVED.txt"].map(name => read_file("out/{name}"))
}

test "each product gets its file, and the list is empty" with scenarios {
  with_tool(() => {
    expect run_command(lenient) == CommandResult {
      stdout: "app: credited 1 component in NOTICES-app.txt\nsdk: credited 2 components in NOTICES-sdk.txt\n",
    }

    expect outputs() is [some(app), some(sdk), some("")]
      and app.contains("zip\n  (c) Ann\n  License: GPL-3.0-only (text 1)\n")
      and not app.contains("(c) Bo")
      and sdk.contains("(c) Bo")
      and sdk.count("Share it.") == 1
  })
}

test "a blocked product loses its old file, and the others still get theirs" with scenarios {
  with_tool(() => {
    expect run_command(lenient).exit_code == 0
    write_file("out/other.txt", "mine")
    expect run_command(strict) == CommandResult {
      exit_code: 1,
      stdout: "app: credited 1 component in NOTICES-app.txt\nsdk: BLOCKED by 1 component, see UNRESOLVED.txt\n",
    }

    expect outputs() is [some(app), none, some(list)]
      and app.contains("License: MIT")
      and list.starts_with("sdk is blocked by 1 component\n  packer\n")
    expect read_file("out/other.txt") == "mine"
  })
}

test "every blocked product loses its old file, whichever they are" with scenarios {
  products: List<(Text, Bool)> = [
    ("app", each(false, true)),
    ("cli", each(false, true)),
    ("sdk", each(false, true)),
  ]
  entries = products.map(((name, is_blocked)) => {
    component = if is_blocked { "packer" } else { "zip" }
    "\"{name}\": \{\"ships\": [\"{component}\"]}"
  })

  blocked = products.filter(product => product.1).map(product => product.0)

  with_tool(() => {
    write_inventory(entries.join(", "))
    expect run_command(lenient).exit_code == 0
    for (name, _) in products { expect read_file("out/NOTICES-{name}.txt") is not none }

    expect run_command(strict).exit_code == if blocked.is_empty() { 0 } else { 1 }
    for (name, is_blocked) in products {
      file = read_file("out/NOTICES-{name}.txt")
      if is_blocked {
        expect file is none
      } else {
        expect file is some(page)
          and page.contains("for {name}\n")
          and page.contains("License: MIT")
      }
    }

    expect read_file("out/UNRESOLVED.txt")
      == blocked
        .map(name => """
          {name} is blocked by 1 component
            packer
              No acceptable choice in "GPL-3.0-only". Forbidden: GPL-3.0-only.
              Shipped by: the product itself

          """)
        .join("\n")
  })
}

test "a blocked product loses its old file, even if another's can't be removed" with scenarios {
  with_tool(() => {
    write_inventory(`"app": {"ships": ["packer"]}, "sdk": {"ships": ["packer"]}`)
    expect run_command(lenient).exit_code == 0
    scenarios.remove_file("out/NOTICES-app.txt")
    write_file("out/NOTICES-app.txt/inside", "mine")

    expect run_command(strict) == CommandResult {
      exit_code: 3,
      stderr: "notices: the output is incomplete: out/NOTICES-app.txt: the folder isn't empty\n",
    }

    expect read_file("out/NOTICES-sdk.txt") is none and read_file("out/UNRESOLVED.txt") is none
  })
}

// Runs the command on a world's inputs, and compares its exit code, its summary and the whole
// folder with the model's.
fn expect_model_run(world: model.World, with_rulings: Bool = false, named: Text? = none) {
  var command = "in.json --policy drawn.json --out out"
  write_file("in.json", world.inventory_json())
  write_file("drawn.json", world.policy_json())
  if with_rulings {
    write_file("rulings.json", world.rulings_json())
    command += " --rulings rulings.json"
  }

  if named is some(product) { command += " --product '{product}'" }

  expected = world.expected_run(if io.exists("out") { files_in_folder() } else { Map() }, named)
  expect run_command(command)
    == CommandResult { exit_code: expected.exit_code, stdout: expected.summary }
  for name, contents in expected.files { expect read_file("out/{name}") == contents }
  expect io.list_names("out").all(name => expected.files.has(name))
}

test "each run leaves the model's files, whatever the earlier runs left" (seed: u32)
    with scenarios {
  var rng = random.new(seed)
  with_tool(() => for _ in 0..4 { expect_model_run(model.random_world(edit rng)) })
}

fn files_in_folder() -> Map<Text, Text> {
  Map.of(io.list_names("out"), name => (copy name, io.read_text("out/{name}")))
}

test "the whole folder is the model's, as products come and go among other files" (seed: u32)
    with scenarios {
  var rng = random.new(seed)
  with_tool(
    () => for _ in 0..4 {
      for _ in 0..6 {
        (name, contents) = model.random_stray_file(edit rng)
        write_file("out/{name}", contents)
      }

      var world = model.random_world(edit rng)
      world.rename_products(edit rng)
      expect_model_run(world)
    }
  )
}

test "bad input changes nothing" with scenarios {
  with_tool(() => {
    expect run_command(lenient).exit_code == 0
    before = outputs()
    expect run_command("gone.json --policy strict.json --out out")
      == CommandResult { exit_code: 2, stderr: "notices: gone.json: no such file or folder\n" }
    write_file("bad.json", `{"prefer": ["MIT"], "forbid": ["MIT"]}`)
    expect run_command("in.json --policy bad.json --out out") == CommandResult {
      exit_code: 2,
      stderr: "notices: bad.json: MIT is both preferred and forbidden\n",
    }

    expect run_command("in.json --out out").exit_code == 2
    expect outputs() == before
  })
}

test "a second policy or folder doesn't replace the first in silence" with scenarios {
  with_tool(() => {
    (option, value) = each(("--policy", "lenient.json"), ("--out", "other"))
    expect run_command("{strict} {option} {value}")
      == CommandResult { exit_code: 2, stderr: "notices: {option} was given twice (see --help)\n" }
    expect outputs() == [none, none, none]
  })
}

test "an input is never overwritten" with scenarios {
  with_tool(() => {
    name = each("NOTICES-sdk.txt", "UNRESOLVED.txt")
    write_file(name, first_inventory)
    expect run_command("{name} --policy strict.json --out .")
      == CommandResult { exit_code: 2, stderr: "notices: {name}: the output would overwrite it\n" }
    expect read_file(name) == first_inventory
  })
}

test "the policy is never overwritten either, whatever fails" with scenarios {
  with_tool(() => {
    policy = `{"prefer": ["MIT"]}`
    path = "out/" + each("NOTICES-app.txt", "NOTICES-sdk.txt", "UNRESOLVED.txt")
    write_file(path, policy)
    command = "in.json --policy {path} --out out"
    expect run_command(command)
      == CommandResult { exit_code: 2, stderr: "notices: {path}: the output would overwrite it\n" }
    simulate(() => { _ = run_command(command) })
    expect read_file(path) == policy
  })
}

test "output that can't be written has its own exit code" with scenarios {
  with_tool(() => {
    write_file("out", "a file")
    expect run_command(lenient) == CommandResult {
      exit_code: 3,
      stderr: "notices: the output is incomplete: out: it isn't a folder\n",
    }
  })
}

test "two runs at once act as if one ran after the other" with scenarios {
  with_tool(() => check_concurrent(each(lenient, strict), each(lenient, strict)))
}

test "whatever fails, each file is whole, and a folder with a list holds one finished run"
    with scenarios {
  with_tool(() => {
    _ = run_command(strict)
    after = outputs()
    _ = run_command(lenient)
    before = outputs()

    var exit_code = 0
    simulate(() => { exit_code = run_command(strict).exit_code })
    now = outputs()
    expect exit_code != 0
    if exit_code == 1 { expect now == after }
    if now[2] is not none { expect now == before or now == after }
    for at in 0..2 { expect now[at] == before[at] or now[at] == after[at] }

    expect run_command(strict).exit_code == 1 and outputs() == after
  })
}

fn old_notices(product: Str) -> Text {
  "Third-party notices for {product}\n\nIt includes no third-party components.\n"
}

test "a renamed product loses its old file, which is said once" with scenarios {
  with_tool(() => {
    write_inventory(`"studio": {"ships": ["zip", "font"]}`)
    write_file("out/NOTICES-desktop.txt", old_notices("desktop"))
    credited = "studio: credited 2 components in NOTICES-studio.txt\n"
    expect run_command(strict) == CommandResult {
      stdout: credited + "desktop: not in the inventory, removed NOTICES-desktop.txt\n",
    }

    expect io.list_names("out") == ["NOTICES-studio.txt", "UNRESOLVED.txt"]
    expect read_file("out/UNRESOLVED.txt") == ""
    expect run_command(strict) == CommandResult { stdout: credited }
  })
}

test "a leftover may begin with one byte-order mark" with scenarios {
  others: List<(Text, Text)> = [
    ("NOTICES-copy.txt", "\u{feff}" + old_notices("desktop")),
    ("NOTICES-twice.txt", "\u{feff}\u{feff}" + old_notices("twice")),
  ]
  with_tool(() => {
    write_inventory(`"studio": {"ships": ["zip"]}`)
    write_file("out/NOTICES-desktop.txt", "\u{feff}" + old_notices("desktop").replace("\n", "\r\n"))
    for (name, contents) in others { write_file("out/{name}", contents) }
    expect run_command(strict) == CommandResult {
      stdout: """
        studio: credited 1 component in NOTICES-studio.txt
        desktop: not in the inventory, removed NOTICES-desktop.txt

        """,
    }

    expect read_file("out/NOTICES-desktop.txt") is none
    for (name, contents) in others { expect read_file("out/{name}") == contents }
  })
}

test "a blocked product keeps no file under its old spelling, on any disk" with scenarios {
  ignores_case = each(false, true)
  with_tool(() => {
    scenarios.main_host().edit_disk(disk => { disk.ignores_case = ignores_case })
    write_inventory(`"sdk": {"ships": ["zip", "packer"]}`)
    write_file("out/NOTICES-SDK.txt", old_notices("SDK"))
    expect run_command(strict) == CommandResult {
      exit_code: 1,
      stdout: """
        sdk: BLOCKED by 1 component, see UNRESOLVED.txt
        SDK: not in the inventory, removed NOTICES-SDK.txt

        """,
    }

    expect io.list_names("out") == ["UNRESOLVED.txt"]
  })
}

test "a file that only looks like a leftover is untouched and unmentioned" with scenarios {
  others: List<(Text, Text)> = [
    ("NOTICES-fonts.txt", "Our fonts were bought outright.\n"),
    ("NOTICES-studio-1.0.txt", old_notices("studio")),
    ("NOTICES-old.txt", old_notices("older")),
    ("NOTICES-Kiosk.txt", old_notices("kiosk")),
    ("NOTICES-empty.txt", ""),
    ("NOTICES-desktop.txt.bak", old_notices("desktop")),
    ("archive/NOTICES-desktop.txt", old_notices("desktop")),
    ("NOTICES-dir.txt/keep", old_notices("dir")),
  ]
  with_tool(() => {
    write_inventory(`"studio": {"ships": ["zip"]}`)
    for (name, contents) in others { write_file("out/{name}", contents) }
    expect run_command(strict)
      == CommandResult { stdout: "studio: credited 1 component in NOTICES-studio.txt\n" }
    for (name, contents) in others { expect read_file("out/{name}") == contents }
  })
}

test "leftovers are listed after the products, in byte order of their products' names"
    with scenarios {
  with_tool(() => {
    write_inventory(`"studio": {"ships": ["zip"]}, "cli": {"ships": ["packer"]}`)
    write_file("out/NOTICES-app lite.txt", old_notices("app lite").replace("\n", "\r\n"))
    write_file("out/NOTICES-app.txt", old_notices("app"))
    write_file("out/NOTICES-Zoo.txt", "Third-party notices for Zoo\n")
    expect run_command(strict) == CommandResult {
      exit_code: 1,
      stdout: """
        studio: credited 1 component in NOTICES-studio.txt
        cli: BLOCKED by 1 component, see UNRESOLVED.txt
        Zoo: not in the inventory, removed NOTICES-Zoo.txt
        app: not in the inventory, removed NOTICES-app.txt
        app lite: not in the inventory, removed NOTICES-app lite.txt

        """,
    }

    expect io.list_names("out") == ["NOTICES-studio.txt", "UNRESOLVED.txt"]
  })
}

test "a name that isn't UTF-8 is matched and sorted by its bytes" with scenarios {
  with_tool(() => {
    write_inventory("")
    names: List<List<u8>> = [[0x80], copy "é".bytes]
    io.make_folders("out")
    var summary = ""
    for name in names {
      product = system.decode_file_name(name)
      io.save("out/NOTICES-{product}.txt", concat(["Third-party notices for ", name, "\n"]))
      summary += "{product}: not in the inventory, removed NOTICES-{product}.txt\n"
    }

    expect run_command(strict) == CommandResult { stdout: summary }
    expect io.list_names("out") == ["UNRESOLVED.txt"]
  })
}

test "a refused run removes no leftover, but one with no products does" with scenarios {
  with_tool(() => {
    write_inventory("")
    write_file("bad.json", `{"prefer": ["MIT"], "forbid": ["MIT"]}`)
    write_file("out/NOTICES-desktop.txt", old_notices("desktop"))
    expect run_command("in.json --policy bad.json --out out") == CommandResult {
      exit_code: 2,
      stderr: "notices: bad.json: MIT is both preferred and forbidden\n",
    }

    expect read_file("out/NOTICES-desktop.txt") == old_notices("desktop")
    expect run_command(strict)
      == CommandResult { stdout: "desktop: not in the inventory, removed NOTICES-desktop.txt\n" }
    expect io.list_names("out") == ["UNRESOLVED.txt"]
  })
}

test "a leftover that can't be read doesn't keep the others, or a blocked product's file"
    with scenarios {
  with_tool(() => {
    _ = run_command(lenient)
    for product in ["a", "m", "z"] {
      write_file("out/NOTICES-{product}.txt", old_notices(product))
    }

    stuck = "NOTICES-{each("a", "m", "z")}.txt"
    if each(false, true) {
      file_details.chmod("out/{stuck}", 0)
    } else {
      scenarios.main_host().edit_disk(disk => { disk.denied = ["out/{stuck}"] })
    }

    expect run_command(strict) == CommandResult {
      exit_code: 3,
      stderr: "notices: the output is incomplete: out/{stuck}: access is denied\n",
    }

    expect io.list_names("out") == [stuck, "NOTICES-app.txt"].sorted()
  })
}

test "a leftover that can't be removed doesn't keep them either" with scenarios {
  products: List<Text> = ["a", "m", "z"]
  with_tool(() => {
    // Each of a run's first changes fails in turn. Three of those are the leftovers' removals.
    var stuck = List<Text>()
    for change in 0..12 {
      expect run_command(lenient).exit_code == 0
      for product in products {
        write_file("out/NOTICES-{product}.txt", old_notices(product))
      }

      scenarios.main_host().edit_disk(disk => { disk.failing_changes = [change] })
      result = run_command(strict)
      expect result.exit_code == 3 and result.stdout == ""

      left = io.list_names("out")
      name = left.first_where(each => result.stderr.contains(each)) else continue
      if not products.any(product => name == "NOTICES-{product}.txt") { continue }
      expect left == [name, "NOTICES-app.txt"].sorted()
      stuck.push(name)
    }

    expect stuck == ["NOTICES-a.txt", "NOTICES-m.txt", "NOTICES-z.txt"]
  })
}

test "the obsolete files go with the old list, even if its removal can't be synced" with scenarios {
  with_tool(() => {
    _ = run_command(lenient)
    write_file("out/NOTICES-old.txt", old_notices("old"))
    app = read_file("out/NOTICES-app.txt") else panic("the first run wrote it")

    // The first sync is of the folder's own name.
    scenarios.main_host().edit_disk(disk => { disk.syncs_before_failure = 1 })
    result = run_command(strict)
    expect result.exit_code == 3 and result.stdout == ""
    expect files_in_folder() == Map.of_pairs([("NOTICES-app.txt", app)])
  })
}

test "a blocked product loses its old file, even if the folder can't be listed" with scenarios {
  with_tool(() => {
    write_inventory(`"app": {}, "cli": {"ships": ["packer"]}, "sdk": {"ships": ["packer"]}`)
    for product in ["app", "cli", "sdk"] { write_file("out/NOTICES-{product}.txt", "old") }
    write_file("out/UNRESOLVED.txt", "")
    file_details.chmod("out", 0o300)
    expect run_command(strict) == CommandResult {
      exit_code: 3,
      stderr: "notices: the output is incomplete: out: access is denied\n",
    }

    file_details.chmod("out", 0o700)
    expect files_in_folder() == Map.of_pairs([("NOTICES-app.txt", "old")])
  })
}

test "a file that can't be a leftover needn't be readable" with scenarios {
  with_tool(() => {
    _ = run_command(lenient)
    write_file("out/private.txt", "mine")
    write_file("out/NOTICES-folder.txt/inside", "mine")
    for name in ["private.txt", "NOTICES-folder.txt", "NOTICES-sdk.txt"] {
      file_details.chmod("out/{name}", 0)
    }

    expect run_command(strict).exit_code == 1
  })
}

test "whatever fails, only obsolete files go, and a finished run leaves none" with scenarios {
  with_tool(() => {
    _ = run_command(lenient)
    for product in ["a", "z"] {
      write_file("out/NOTICES-{product}.txt", old_notices(product))
    }

    write_file("out/NOTICES-mine.txt", "mine\n")
    before = files_in_folder()

    var exit_code = 0
    simulate(() => { exit_code = run_command(strict).exit_code })
    now = files_in_folder()
    expect now.get("NOTICES-mine.txt") == "mine\n" and now.has("NOTICES-app.txt")
    if exit_code <= 1 or (now.has("UNRESOLVED.txt") and now != before) {
      expect now.keys() == ["NOTICES-app.txt", "NOTICES-mine.txt", "UNRESOLVED.txt"]
    }
  })
}

test "two inventories that share a folder at once act as if one ran after the other"
    with scenarios {
  with_tool(() => {
    write_file("first.json", first_inventory)
    write_inventory(`"studio": {"ships": ["zip"]}`)
    write_file("out/NOTICES-desktop.txt", old_notices("desktop"))
    check_concurrent("first.json --policy strict.json --out out", strict)
  })
}

test "a spelling resolves a case, or is named in the case that's left" with scenarios {
  with_tool(() => {
    write_inventory(
      app_and_sdk,
      `"zip": {"license": "Expat", "copyrights": ["(c) Ann"]}, "packer": {"license": "v3"}`,
    )
    write_file(
      "rulings.json",
      `
        {"L-1": {"written": "Expat", "means": "MIT", "reason": "Privileged advice."},
        "L-2": {"written": "v3", "means": "(GPL-3.0-only)", "reason": "Privileged advice."}}
        `,
    )
    expect run_command(ruled).exit_code == 1
    expect outputs() is [some(app), none, some(list)]
      and app.contains("zip\n  (c) Ann\n  License: MIT (text 1)\n")
      and not app.contains("Privileged")
      and list == """
        sdk is blocked by 1 component
          packer
            No acceptable choice in "(GPL-3.0-only)". Forbidden: GPL-3.0-only.
            Read by ruling L-2.
            Shipped by: the product itself

        """
  })
}

test "rulings that can't be read, or would be overwritten, change nothing" with scenarios {
  with_tool(() => {
    _ = run_command(lenient)
    path = "out/" + each("NOTICES-app.txt", "NOTICES-sdk.txt", "UNRESOLVED.txt")
    write_file(path, "\{}")
    before = outputs()
    expect run_command(ruled)
      == CommandResult { exit_code: 2, stderr: "notices: rulings.json: no such file or folder\n" }
    expect run_command("{strict} --rulings {path}")
      == CommandResult { exit_code: 2, stderr: "notices: {path}: the output would overwrite it\n" }
    expect outputs() == before
  })
}

// Returns the first license that a product's file gives for a component.
fn credited_under(product: Str, component: Str) -> Text? {
  page = try read_file("out/NOTICES-{product}.txt")
  entry = try page.cut_text("\n\n{component}\n").1
  (try entry.cut_text("  License: ").1).cut(' ').0
}

test "spellings and findings are reported in file order, with products in inventory order"
    with scenarios {
  with_tool(() => {
    write_inventory(
      `
        "sdk": {"ships": ["http"]},
        "desktop": {"ships": ["http", "zip", "bare"]}
        `,
      `
        "http": {"license": "Apache 2.0"},
        "zip": {"license": "BSD", "copyrights": ["Copyright 2020 Ann Lee"],
          "texts": {"BSD": "Ann Lee permits redistribution."}},
        "bare": {"copyrights": ["Copyright 2021 Bo Chen"]}
        `,
    )
    write_rulings([
      spelling("apache", "Apache 2.0", means: "Apache-2.0"),
      spelling("bsd", "BSD", means: "MIT"),
      finding("L-7", "zip", "BSD", means: "BSD-3-Clause"),
      finding("L-2", "bare", "", means: "MIT"),
      finding("L-9", "gone", "", means: "MIT"),
    ])
    expect run_command(ruled) == CommandResult {
      stdout: """
        sdk: credited 1 component in NOTICES-sdk.txt
        desktop: credited 3 components in NOTICES-desktop.txt
        ruling apache: used in sdk, desktop
        ruling bsd: unused
        ruling L-7: used in desktop
        ruling L-2: used in desktop
        ruling L-9: unused

        """,
    }

    expect ["http", "bare", "zip"].map(name => credited_under("desktop", name))
      == ["Apache-2.0", "MIT", "BSD-3-Clause"]
    expect read_file("out/NOTICES-desktop.txt") is some(page)
      and page.ends_with("\n\nAnn Lee permits redistribution.\n")
      and not page.contains("Redistribution is permitted.")
  })
}

test "an exception is used only where it's needed, even in a product that's blocked"
    with scenarios {
  with_tool(() => {
    write_inventory(
      `
        "desktop": {"ships": ["font", "dual"]},
        "sdk": {"ships": ["font"]},
        "web": {"ships": ["font", "icons"]}
        `,
      `
        "font": {"license": "OFL-1.1"},
        "icons": {"license": "OFL-1.1"},
        "dual": {"license": "MPL-2.0 OR MIT"}
        `,
    )
    write_rulings([
      exception("fonts", "font", "OFL-1.1", allow: "ofl-1.1", products: [
        "web", "desktop", "mobile",
      ]),
      exception("mpl", "dual", "MPL-2.0 OR MIT", allow: "MPL-2.0", products: ["desktop"]),
    ])
    expect run_command(ruled) == CommandResult {
      exit_code: 1,
      stdout: """
        desktop: credited 2 components in NOTICES-desktop.txt
        sdk: BLOCKED by 1 component, see UNRESOLVED.txt
        web: BLOCKED by 1 component, see UNRESOLVED.txt
        ruling fonts: used in desktop, web
        ruling mpl: unused

        """,
    }

    expect ["font", "dual"].map(name => credited_under("desktop", name)) == ["OFL-1.1", "MIT"]
  })
}

test "a stale finding blocks what ships it, and a stale exception only lapses" with scenarios {
  with_tool(() => {
    write_inventory(
      `
        "desktop": {"ships": ["zip"]},
        "sdk": {"ships": ["font"], "builds_with": ["packer"]}
        `,
      `
        "zip": {"license": "MIT"},
        "font": {"license": "MIT"},
        "packer": {"license": "GPL-3.0-only"}
        `,
    )
    write_rulings([
      finding("L-7", "zip", "BSD", means: "BSD-3-Clause"),
      exception("fonts", "font", "OFL-1.1", allow: "OFL-1.1", products: ["sdk"]),
      finding("L-8", "packer", "", means: "MIT"),
    ])
    write_file("out/NOTICES-old.txt", old_notices("old"))
    write_file("out/NOTICES-desktop.txt", old_notices("desktop"))
    expect run_command(ruled) == CommandResult {
      exit_code: 1,
      stdout: """
        desktop: BLOCKED by 1 component, see UNRESOLVED.txt
        sdk: credited 1 component in NOTICES-sdk.txt
        old: not in the inventory, removed NOTICES-old.txt
        ruling L-7: stale
        ruling fonts: stale
        ruling L-8: stale

        """,
    }

    expect io.list_names("out") == ["NOTICES-sdk.txt", "UNRESOLVED.txt"]
    expect read_file("out/UNRESOLVED.txt") == """
      desktop is blocked by 1 component
        zip
          Ruling L-7 is stale: it was made for "BSD", not "MIT".
          Shipped by: the product itself

      """
  })
}

test "a ruling that's used needn't resolve its case" with scenarios {
  with_tool(() => {
    write_inventory(
      `
        "a": {"ships": ["gpl"]},
        "b": {"ships": ["chain"]},
        "c": {"ships": ["lower"]},
        "d": {"ships": ["bought"]},
        "e": {"ships": ["texted"]}
        `,
      `
        "gpl": {"license": "GPLv3"},
        "chain": {"license": "Expat License"},
        "lower": {"license": "apache 2.0"},
        "bought": {"license": "GPL-3.0-only"},
        "texted": {"license": "GPL-3.0-only", "texts": {"GPL-3.0-only": "Copyleft."}}
        `,
    )
    write_rulings([
      spelling("gpl", "GPLv3", means: "GPL-3.0-only"),
      spelling("long", "Expat License", means: "Expat"),
      spelling("short", "Expat", means: "MIT"),
      spelling("apache", "Apache 2.0", means: "Apache-2.0"),
      finding("L-3", "bought", "GPL-3.0-only", means: "GPL-3.0-only OR MIT"),
      finding("L-4", "texted", "GPL-3.0-only", means: "MIT"),
    ])
    expect run_command(ruled) == CommandResult {
      exit_code: 1,
      stdout: """
        a: BLOCKED by 1 component, see UNRESOLVED.txt
        b: BLOCKED by 1 component, see UNRESOLVED.txt
        c: BLOCKED by 1 component, see UNRESOLVED.txt
        d: credited 1 component in NOTICES-d.txt
        e: BLOCKED by 1 component, see UNRESOLVED.txt
        ruling gpl: used in a
        ruling long: used in b
        ruling short: unused
        ruling apache: unused
        ruling L-3: used in d
        ruling L-4: used in e

        """,
    }

    expect credited_under("d", "bought") == "MIT"
  })
}

test "allowed licenses rank in file order, among those that a spelling offers" with scenarios {
  with_tool(() => {
    write_inventory(
      `
        "desktop": {"ships": ["pair"]},
        "sdk": {"ships": ["pair"]}
        `,
      `
        "pair": {"license": "MPL/OFL"}
        `,
    )
    write_rulings([
      exception("ofl", "pair", "MPL/OFL", allow: "OFL-1.1", products: ["desktop"]),
      exception("mpl", "pair", "MPL/OFL", allow: "MPL-2.0", products: ["sdk", "desktop"]),
      spelling("slash", "MPL/OFL", means: "MPL-2.0 OR OFL-1.1"),
    ])
    expect run_command(ruled) == CommandResult {
      stdout: """
        desktop: credited 1 component in NOTICES-desktop.txt
        sdk: credited 1 component in NOTICES-sdk.txt
        ruling ofl: used in desktop
        ruling mpl: used in sdk
        ruling slash: used in desktop, sdk

        """,
    }

    expect ["desktop", "sdk"].map(name => credited_under(name, "pair")) == ["OFL-1.1", "MPL-2.0"]
  })
}

test "a ruling that's refused is named, and no file changes" with scenarios {
  (ruling, message) = each(
    (
      exception("L-41", "packer", "GPL-3.0-only", allow: "gpl-3.0-only", products: ["desktop"]),
      "L-41: gpl-3.0-only is forbidden, so it can't be allowed",
    ),
    (
      spelling("L-42", "(gpl-3.0-only)", means: "MIT"),
      "L-42: gpl-3.0-only is forbidden, so it needs a finding, which names its component",
    ),
    (
      spelling("comma", "GPL-3.0-only, MIT", means: "MIT"),
      "comma: GPL-3.0-only is forbidden, so it needs a finding, which names its component",
    ),
    (
      spelling("comma", "MIT, gpl-3.0-only.", means: "MIT"),
      "comma: gpl-3.0-only is forbidden, so it needs a finding, which names its component",
    ),
    (
      `"L-43": {"component": "packer", "written": "GPL-3.0-only", "means": "MIT"}`,
      "L-43.reason: line 1: is needed",
    ),
  )
  with_tool(() => {
    write_inventory(`"desktop": {"ships": ["packer"]}`)
    write_rulings([ruling])
    write_file("out/NOTICES-old.txt", old_notices("old"))
    expect run_command(ruled)
      == CommandResult { exit_code: 2, stderr: "notices: rulings.json: {message}\n" }
    expect files_in_folder() == Map.of_pairs([("NOTICES-old.txt", old_notices("old"))])
  })
}

test "a finding may name a forbidden license, and a spelling may name one that's like it"
    with scenarios {
  with_tool(() => {
    write_inventory(
      `"desktop": {"ships": ["packer", "codec", "font"]}`,
      `
        "packer": {"license": "GPL-3.0-only/MIT"},
        "codec": {"license": "LGPL-3.0-only/MIT"},
        "font": {"license": "GPLv3 or Expat License"}
        `,
    )
    write_rulings([
      finding("L-1", "packer", "GPL-3.0-only/MIT", means: "GPL-3.0-only OR MIT"),
      spelling("L-2", "LGPL-3.0-only/MIT", means: "LGPL-3.0-only OR MIT"),
      spelling("L-3", "GPLv3 or Expat License", means: "GPL-3.0-only OR MIT"),
    ])
    expect run_command(ruled) == CommandResult {
      stdout: """
        desktop: credited 3 components in NOTICES-desktop.txt
        ruling L-1: used in desktop
        ruling L-2: used in desktop
        ruling L-3: used in desktop

        """,
    }
  })
}

test "with rulings too, the whole folder and the summary are the model's" (seed: u32)
    with scenarios {
  var rng = random.new(seed)
  with_tool(
    () => for _ in 0..3 {
      (stray, stray_contents) = model.random_stray_file(edit rng)
      write_file("out/{stray}", stray_contents)
      var world = model.random_world(edit rng)
      if rng.below(2) == 0 { world.rename_products(edit rng) }
      world.add_rulings(edit rng)
      expect_model_run(world, with_rulings: true)
    }
  )
}

const both_ready = `"desktop": {"ships": ["font"]}, "sdk": {"ships": ["zip"]}`
const sdk_blocked = `"desktop": {"ships": ["font"]}, "sdk": {"ships": ["zip", "packer"]}`

const sdk_credited = "sdk: credited 1 component in NOTICES-sdk.txt\n"
const desktop_credited = "desktop: credited 2 components in NOTICES-desktop.txt\n"

const packer_blocks_sdk = """
  sdk is blocked by 1 component
    packer
      No acceptable choice in "GPL-3.0-only". Forbidden: GPL-3.0-only.
      Shipped by: the product itself

  """

test "only the named product gets a file, and it's the one that a full run writes" with scenarios {
  with_tool(() => {
    write_inventory(both_ready)
    expect run_command("{strict} --product sdk") == CommandResult { stdout: sdk_credited }
    expect io.list_names("out") == ["NOTICES-sdk.txt", "UNRESOLVED.txt"]

    alone = read_file("out/NOTICES-sdk.txt")
    expect run_command(strict) == CommandResult { stdout: desktop_credited + sdk_credited }
    expect read_file("out/NOTICES-sdk.txt") == alone
  })
}

test "another product's file stays, even if it's out of date" with scenarios {
  with_tool(() => {
    write_inventory(both_ready)
    for name in ["desktop", "sdk"] { write_file("out/NOTICES-{name}.txt", old_notices(name)) }
    expect run_command("--product sdk {strict}") == CommandResult { stdout: sdk_credited }
    expect credited_under("sdk", "zip") == "MIT"
    expect read_file("out/NOTICES-desktop.txt") == old_notices("desktop")
  })
}

test "another product's case doesn't fail the run, but is listed and costs it its file"
    with scenarios {
  had_file = each(false, true)
  with_tool(() => {
    write_inventory(sdk_blocked)
    if had_file { write_file("out/NOTICES-sdk.txt", old_notices("sdk")) }
    lost = if had_file { "sdk: BLOCKED by 1 component, removed NOTICES-sdk.txt\n" } else { "" }
    expect run_command("{strict} --product desktop")
      == CommandResult { stdout: desktop_credited + lost }
    expect io.list_names("out") == ["NOTICES-desktop.txt", "UNRESOLVED.txt"]
    expect read_file("out/UNRESOLVED.txt") == packer_blocks_sdk
  })
}

test "a named product that's blocked loses its file, and exits with 1" with scenarios {
  with_tool(() => {
    write_inventory(sdk_blocked)
    for name in ["desktop", "sdk"] { write_file("out/NOTICES-{name}.txt", old_notices(name)) }
    expect run_command("{strict} --product sdk")
      == CommandResult { exit_code: 1, stdout: "sdk: BLOCKED by 1 component, see UNRESOLVED.txt\n" }
    expect files_in_folder() == Map.of_pairs([
      ("NOTICES-desktop.txt", old_notices("desktop")),
      ("UNRESOLVED.txt", packer_blocks_sdk),
    ])
  })
}

test "naming a product doesn't change the leftovers or the rulings' lines" with scenarios {
  with_tool(() => {
    write_inventory(`"desktop": {"ships": ["http"]}, "sdk": {"ships": ["zip"]}`)
    write_rulings([
      spelling("L-1", "Apache 2.0", means: "Apache-2.0"),
      spelling("L-2", "MIT License", means: "MIT"),
    ])
    for name in ["desktop", "studio"] { write_file("out/NOTICES-{name}.txt", old_notices(name)) }
    expect run_command("{ruled} --product sdk") == CommandResult {
      stdout: """
        sdk: credited 1 component in NOTICES-sdk.txt
        studio: not in the inventory, removed NOTICES-studio.txt
        ruling L-1: used in desktop
        ruling L-2: unused

        """,
    }

    expect io.list_names("out") == ["NOTICES-desktop.txt", "NOTICES-sdk.txt", "UNRESOLVED.txt"]
    expect read_file("out/NOTICES-desktop.txt") == old_notices("desktop")
  })
}

test "anything but one product's exact name is refused, and no file changes" with scenarios {
  name = each("Desktop", "desktop ", "desk", "", "studio", "../sdk", `a "b" \c`, "x".repeat(500))
  with_tool(() => {
    write_inventory(both_ready)
    write_file("out/NOTICES-studio.txt", old_notices("studio"))
    expect run_command("{strict} --product '{name}'") == CommandResult {
      exit_code: 2,
      stderr: "notices: in.json: no product is named \"{name}\"\n",
    }

    expect run_command("{strict} --product desktop --product sdk")
      == CommandResult { exit_code: 2, stderr: "notices: --product was given twice (see --help)\n" }
    expect files_in_folder() == Map.of_pairs([("NOTICES-studio.txt", old_notices("studio"))])
  })
}

test "what a full run refuses is refused, even if it only concerns another product" with scenarios {
  (path, contents) = each(
    ("in.json", first_inventory.replace(`"(c) Bo"`, `" "`)),
    ("in.json", first_inventory.replace(`"sdk"`, `"a/b"`)),
    ("in.json", first_inventory.replace(`"sdk"`, `"APP"`)),
    ("in.json", first_inventory.replace(`"GPL-3.0-only": "Share`, `"Apache 2.0": "Share`)),
    ("out/NOTICES-sdk.txt", first_inventory),
  )
  with_tool(() => {
    write_rulings([spelling("L-1", "Apache 2.0", means: "MIT")])
    write_file("out/UNRESOLVED.txt", "old")
    write_file(path, contents)
    before = files_in_folder()
    command = "{path} --policy lenient.json --rulings rulings.json --out out"
    refusal = run_command(command)
    expect refusal.exit_code == 2 and run_command("{command} --product app") == refusal
    expect files_in_folder() == before
  })
}

test "as products are released one at a time, the folder and the summary are the model's" (
  seed: u32,
) with scenarios {
  var rng = random.new(seed)
  with_tool(
    () => for _ in 0..4 {
      (stray, stray_contents) = model.random_stray_file(edit rng)
      write_file("out/{stray}", stray_contents)
      var world = model.random_world(edit rng)
      if rng.below(3) == 0 { world.rename_products(edit rng) }
      if rng.below(2) == 0 { world.add_rulings(edit rng) }
      named = world.random_product(edit rng) else continue
      expect_model_run(world, with_rulings: true, named: named)
    }
  )
}

test "two releases at once act as if one ran after the other" with scenarios {
  with_tool(
    () => check_concurrent(
      "{each(lenient, strict)} --product app",
      each("{lenient} --product sdk", strict),
    )
  )
}

test "whatever fails, a release keeps a ready product's file, and one that ends drops a blocked one's"
    with scenarios {
  with_tool(() => {
    write_inventory(`"app": {}, "cli": {"ships": ["packer"]}, "sdk": {}`)
    for name in ["app", "cli", "sdk"] { write_file("out/NOTICES-{name}.txt", "signed off") }

    var exit_code = 0
    simulate(() => { exit_code = run_command("{strict} --product sdk").exit_code })
    expect exit_code != 1 and read_file("out/NOTICES-app.txt") == "signed off"
    if exit_code == 0 or read_file("out/UNRESOLVED.txt") is not none {
      expect read_file("out/NOTICES-sdk.txt") == old_notices("sdk")
      expect read_file("out/NOTICES-cli.txt") is none
    }
  })
}

test "only a blocked product's obstacle stops another's release" with scenarios {
  with_tool(() => {
    write_file("out/NOTICES-sdk.txt/inside", "mine")
    expect run_command("{lenient} --product app")
      == CommandResult { stdout: "app: credited 1 component in NOTICES-app.txt\n" }
    expect run_command("{strict} --product app") == CommandResult {
      exit_code: 3,
      stderr: "notices: the output is incomplete: out/NOTICES-sdk.txt: the folder isn't empty\n",
    }
  })
}

// Under the strict policy, sdk, web and cli are blocked, and desktop and agent are ready.
const five_products = `
  "sdk": {"ships": ["zip", "chart"]}, "desktop": {"ships": ["zip"]},
  "web": {"ships": ["packer"]}, "cli": {"ships": ["packer", "chart"]},
  "agent": {"ships": ["zip"]}
  `

test "a release names the other products whose files it removed, and says so once" with scenarios {
  with_tool(() => {
    write_inventory(five_products)
    write_rulings([spelling("L-1", "MIT License", means: "MIT")])
    for name in ["sdk", "cli", "agent", "old"] {
      write_file("out/NOTICES-{name}.txt", old_notices(name))
    }

    expect run_command("{ruled} --product desktop") == CommandResult {
      stdout: """
        desktop: credited 1 component in NOTICES-desktop.txt
        sdk: BLOCKED by 1 component, removed NOTICES-sdk.txt
        cli: BLOCKED by 2 components, removed NOTICES-cli.txt
        old: not in the inventory, removed NOTICES-old.txt
        ruling L-1: unused

        """,
    }

    expect io.list_names("out") == ["NOTICES-agent.txt", "NOTICES-desktop.txt", "UNRESOLVED.txt"]
    expect read_file("out/NOTICES-agent.txt") == old_notices("agent")
    expect run_command("{strict} --product desktop")
      == CommandResult { stdout: "desktop: credited 1 component in NOTICES-desktop.txt\n" }
  })
}

test "a named product that's blocked has its usual line, ahead of the others'" with scenarios {
  with_tool(() => {
    write_inventory(five_products)
    write_file("out/NOTICES-sdk.txt", "Signed off by hand.\n")
    write_file("out/NOTICES-cli.txt", old_notices("cli"))
    expect run_command("{strict} --product cli") == CommandResult {
      exit_code: 1,
      stdout: """
        cli: BLOCKED by 2 components, see UNRESOLVED.txt
        sdk: BLOCKED by 1 component, removed NOTICES-sdk.txt

        """,
    }

    expect io.list_names("out") == ["UNRESOLVED.txt"]
  })
}

// Returns the files that a summary says were removed.
fn said_removed(summary: Str) -> List<Text> {
  summary.lines().filter_map(line => copy (try line.cut_text(", removed ").1)).sorted()
}

// Returns the names that the folder had before, and now lacks.
fn gone_of(before: [Text]) -> List<Text> {
  now = io.list_names("out")
  before.filter(name => not now.has(name))
}

type Occupant = nothing | notices | handwritten | link | link_to_nothing | empty_folder

fn Occupant.put_in_place_of(self, product: Str) {
  place: Path = "out/NOTICES-{product}.txt"
  match self {
    :nothing => {}
    :notices => io.save(place, old_notices(product))
    :handwritten => io.save(place, "Signed off.\n")
    :link => file_details.make_symlink("../in.json", place)
    :link_to_nothing => file_details.make_symlink("nothing", place)
    :empty_folder => io.make_folders(place)
  }
}

test "a release says that it removed just what has gone, whatever was in the folder" (
  occupants: [Occupant; 5],
  ignores_case: Bool,
) with scenarios {
  with_tool(() => {
    scenarios.main_host().edit_disk(disk => { disk.ignores_case = ignores_case })
    write_inventory(five_products)
    io.make_folders("out")
    for at, product in ["sdk", "web", "cli", "agent", "old"] {
      occupants[at].put_in_place_of(product)
    }

    // On a disk that ignores case, this leftover is in sdk's place too.
    if occupants[0] == :nothing { Occupant.notices.put_in_place_of("SDK") }

    before = io.list_names("out")
    result = run_command("{strict} --product desktop")
    expect result.exit_code == 0 and said_removed(result.stdout) == gone_of(before)
  })
}

// Runs a command in which the disk fails this call, counting from 0. Returns none if the command
// ended before it made that many.
fn run_failing(command: Str, call: Int) -> CommandResult? {
  scenarios.main_host().edit_disk(disk => { disk.failing_calls = [call] })
  result = run_command(command)
  var has_failed = false
  scenarios.main_host().edit_disk(disk => {
    has_failed = disk.failing_calls.is_empty()
    disk.failing_calls = []
  })

  if has_failed { result } else { none }
}

test "whichever call fails, a release that ends says that it removed just what has gone"
    with scenarios {
  with_tool(() => {
    write_inventory(five_products)
    var call = 0
    loop {
      for name in ["sdk", "cli", "old"] { write_file("out/NOTICES-{name}.txt", old_notices(name)) }
      before = io.list_names("out")
      result = run_failing("{strict} --product desktop", call) else break
      if result.exit_code <= 1 { expect said_removed(result.stdout) == gone_of(before) }
      call += 1
    }

    expect call > 0
  })
}

test "whichever call fails, either no file changes or the obsolete ones go with the old list"
    with scenarios {
  command = each(strict, "{strict} --product desktop")
  obsolete: List<Text> = ["sdk", "cli", "old", "older"]
  with_tool(() => {
    write_inventory(five_products)
    var call = 0
    loop {
      for product in obsolete {
        write_file("out/NOTICES-{product}.txt", old_notices(product))
      }

      write_file("out/UNRESOLVED.txt", "old")
      before = files_in_folder()
      result = run_failing(command, call) else break
      call += 1

      now = files_in_folder()
      if now.get("UNRESOLVED.txt") == "old" {
        expect now == before and result.exit_code >= 2
        continue
      }

      // A file only stays if the failure was its own, or kept it from being found.
      is_unlisted = result.stderr.contains(": out: ")
      for product in obsolete {
        name = "NOTICES-{product}.txt"
        is_unfound = is_unlisted and product.starts_with("old")
        if now.has(name) {
          expect result.exit_code == 3 and (result.stderr.contains(name) or is_unfound)
        }
      }
    }

    expect call > 0
  })
}

test "with no old list, an error in removing it doesn't keep the obsolete files" with scenarios {
  with_tool(() => {
    write_inventory(five_products)
    var met_count = 0
    for change in 0..3 {
      for product in ["sdk", "old"] {
        write_file("out/NOTICES-{product}.txt", old_notices(product))
      }

      scenarios.main_host().edit_disk(disk => { disk.failing_changes = [change] })
      result = run_command(strict)
      if not result.stderr.contains("UNRESOLVED.txt") { continue }
      expect result.exit_code == 3 and io.list_names("out") == []
      met_count += 1
    }

    expect met_count > 0
  })
}

test "a product's name may have 243 bytes" with scenarios {
  name = "é".repeat(121) + "x"
  with_tool(() => {
    write_inventory("\"{name}\": \{}")
    expect run_command(strict)
      == CommandResult { stdout: "{name}: credited 0 components in NOTICES-{name}.txt\n" }
    expect read_file("out/NOTICES-{name}.txt") == old_notices(name)
  })
}

// An error message shows this character as the byte that it stands for in a path.
fn as_shown(name: Str) -> Text { name.replace("\u{10fe80}", `\x{80}`) }

test "a product whose name can't be in its file's is refused, and no file changes" with scenarios {
  command = each(strict, "{strict} --product sdk")
  (name, reason) = each(
    ("é".repeat(118) + "-desktop", "has more than 243 bytes"),
    ("kiosk\u{10fe80}", "has a character from U+10FE80 to U+10FEFF"),
  )
  with_tool(() => {
    write_inventory("\"sdk\": \{\"ships\": [\"zip\"]}, \"{name}\": \{}")
    for product in ["old", "sdk"] {
      write_file("out/NOTICES-{product}.txt", old_notices(product))
    }

    write_file("out/UNRESOLVED.txt", "")
    before = files_in_folder()
    expect run_command(command) == CommandResult {
      exit_code: 2,
      stderr: "notices: in.json: the product \"{as_shown(name)}\" can't name a file, since it {reason}\n",
    }

    expect files_in_folder() == before
  })
}

// Returns a name of about the greatest size that a disk allows, with characters of every width.
fn random_long_name(edit rng: random.Rng) -> Text {
  chars = "x.é\u{301}\u{fffd}\u{f8ff}😀\u{10fe7f}\u{10ff00}".char_list()
  size = 238 + rng.below(8)
  var name = if rng.below(4) == 0 { "\u{10fe80}" } else { "" }
  while name.size < size { name.push_char(chars[rng.below(chars.size)]) }
  name
}

test "a product gets a file of exactly its name, or is refused since the disk can't have one" (
  seed: u32,
) with scenarios {
  var rng = random.new(seed)
  name = random_long_name(edit rng)
  file = "NOTICES-{name}.txt"
  with_tool(() => {
    write_inventory("{json.quote(name)}: \{}")
    write_file("out/UNRESOLVED.txt", "old")
    result = run_command(strict)
    if file.size > 255 or system.raw_name_bytes(file) != file.bytes {
      expect result.exit_code == 2 and result.stderr.contains(as_shown(name))
      expect files_in_folder() == Map.of_pairs([("UNRESOLVED.txt", "old")])
    } else {
      expect result == CommandResult { stdout: "{name}: credited 0 components in {file}\n" }
      expect io.list_names("out").map(each => system.raw_name_bytes(each))
        == [copy file.bytes, copy "UNRESOLVED.txt".bytes]
    }
  })
}
