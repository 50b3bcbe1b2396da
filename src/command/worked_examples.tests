// Whole runs that the project's owner gave as examples, each of which tries several rules at once.
import server/scenarios { CommandResult, read_file, run_command, write_file }
import ../fixtures { finding, inventory_json }
import ../main { files_in_folder, old_notices, with_tool, write_rulings }

const house_policy = `{"prefer": ["MIT", "Zlib", "ISC", "Apache-2.0"], "forbid": ["GPL-3.0-only"]}`

// ISC is preferred, but has no text.
const house_texts = `"MIT": "Permission is granted.", "Zlib": "Provided as is.", "Apache-2.0": "Licensed under Apache."`

const command = "in.json --policy house.json --out out"

fn run_on(
  inventory: Str,
  command_line: Str = command,
  policy: Str = house_policy,
) -> CommandResult {
  write_file("in.json", inventory)
  write_file("house.json", policy)
  run_command(command_line)
}

test "links are followed through a cycle, and texts that differ in case stay apart" with scenarios {
  products = `
    "app": {"ships": ["ui", "net", "ui"], "builds_with": ["cc", "unlisted"]},
    "sdk": {"ships": ["cc"]}, "docs": {"builds_with": ["cc"]}
    `
  components = `
    "ui": {"license": "MIT", "copyrights": ["Copyright 2020 Ann Lee"], "ships": ["zip"],
      "builds_with": ["cc"]},
    "net": {"license": "GPL-3.0-only OR MIT", "ships": ["zip", "Zip"],
      "texts": {"MIT": "Permission\n  is\tgranted.\n"}},
    "zip": {"license": "MIT", "ships": ["net"]},
    "Zip": {"license": "MIT", "texts": {"MIT": "Permission is Granted."}},
    "cc": {"license": "GPL-3.0-only", "ships": ["runtime"]},
    "runtime": {"license": "MIT"}
    `
  with_tool(() => {
    expect run_on(inventory_json(products, components, house_texts)) == CommandResult {
      exit_code: 1,
      stdout: """
        app: credited 4 components in NOTICES-app.txt
        sdk: BLOCKED by 1 component, see UNRESOLVED.txt
        docs: credited 0 components in NOTICES-docs.txt

        """,
    }

    rule = "=".repeat(78)
    expect read_file("out/NOTICES-app.txt") == """
      Third-party notices for app

      It includes the components below. The texts of their licenses follow the list.

      net
        License: MIT (text 1)

      ui
        Copyright 2020 Ann Lee
        License: MIT (text 1)

      Zip
        License: MIT (text 2)

      zip
        License: MIT (text 1)

      {rule}
      Text 1: MIT
      {rule}

      Permission
        is\tgranted.

      {rule}
      Text 2: MIT
      {rule}

      Permission is Granted.

      """
  })
}

test "AND binds more tightly than OR, and a choice with no text has no fallback" with scenarios {
  products = `
    "pair": {"ships": ["a"]}, "no-fallback": {"ships": ["b"]}, "loose": {"ships": ["c"]},
    "bracketed": {"ships": ["d"]}
    `
  components = `
    "a": {"license": "ISC OR MIT AND Zlib"}, "b": {"license": "Apache-2.0 OR ISC"},
    "c": {"license": "GPL-3.0-only and Zlib or mit"},
    "d": {"license": "GPL-3.0-only AND (Zlib OR MIT)"}
    `
  with_tool(() => {
    expect run_on(inventory_json(products, components, house_texts)) == CommandResult {
      exit_code: 1,
      stdout: """
        pair: credited 1 component in NOTICES-pair.txt
        no-fallback: BLOCKED by 1 component, see UNRESOLVED.txt
        loose: credited 1 component in NOTICES-loose.txt
        bracketed: BLOCKED by 1 component, see UNRESOLVED.txt

        """,
    }

    expect read_file("out/NOTICES-pair.txt") is some(page)
      and page.contains("\n\na\n  License: MIT (text 1)\n  License: Zlib (text 2)\n\n")
  })
}

test "a license with an exception or a plus is a license of its own" with scenarios {
  products = `
    "runtime": {"ships": ["a"]}, "bare": {"ships": ["b"]}, "plus": {"ships": ["c"]},
    "extra": {"ships": ["d"]}
    `
  components = `
    "a": {"license": "gpl-3.0-only  with GCC-exception-3.1"}, "b": {"license": "GPL-3.0-only"},
    "c": {"license": "MIT+"}, "d": {"license": "MIT WITH Extra"}
    `
  texts = house_texts + `
    , "GPL-3.0-only WITH GCC-exception-3.1": "Copyleft, with an exception.", "MIT+": "Or later.",
    "MIT WITH Extra": "And more."
    `
  policy = `{"prefer": ["MIT", "GPL-3.0-only WITH GCC-exception-3.1"], "forbid": ["GPL-3.0-only"]}`
  with_tool(() => {
    expect run_on(inventory_json(products, components, texts), policy: policy) == CommandResult {
      exit_code: 1,
      stdout: """
        runtime: credited 1 component in NOTICES-runtime.txt
        bare: BLOCKED by 1 component, see UNRESOLVED.txt
        plus: BLOCKED by 1 component, see UNRESOLVED.txt
        extra: BLOCKED by 1 component, see UNRESOLVED.txt

        """,
    }
  })
}

test "each component with a problem counts once, however many it has" with scenarios {
  products = `"app": {"ships": ["good", "ghost", "bare"]}, "lite": {"ships": ["fine"]}`
  components = `
    "good": {"license": "MIT", "ships": ["ghost", "slash", "blank", "typo", "both"]},
    "bare": {},
    "slash": {"license": "MIT/Zlib"},
    "blank": {"license": "MIT", "texts": {"MIT": " \n"}},
    "typo": {"license": "MIT", "texts": {"MTI": "Our own words."}},
    "both": {"license": "GPL-3.0-only", "texts": {"MTI": "Our own words."}},
    "fine": {"license": "ISC OR MIT"}
    `
  with_tool(() => {
    expect run_on(inventory_json(products, components, house_texts)) == CommandResult {
      exit_code: 1,
      stdout: """
        app: BLOCKED by 6 components, see UNRESOLVED.txt
        lite: credited 1 component in NOTICES-lite.txt

        """,
    }
  })
}

test "a finding that blocks one version doesn't block the next" with scenarios {
  inventory = inventory_json(
    `"desktop": {"ships": ["zip 1.1"]}, "sdk": {"ships": ["font 2.0"]}`,
    `"zip 1.1": {"license": "MIT"}, "font 2.0": {"license": "MIT"}`,
    house_texts,
  )
  with_tool(() => {
    write_rulings([
      finding("L-1", "zip 1.0", "MIT", means: "MIT AND GPL-3.0-only"),
      finding("L-2", "font 2.0", "MIT", means: "MIT AND GPL-3.0-only"),
    ])
    expect run_on(inventory, "{command} --rulings rulings.json") == CommandResult {
      exit_code: 1,
      stdout: """
        desktop: credited 1 component in NOTICES-desktop.txt
        sdk: BLOCKED by 1 component, see UNRESOLVED.txt
        ruling L-1: unused
        ruling L-2: used in sdk

        """,
    }
  })
}

test "a misspelled field, a clash of names or an input in the way changes no file" with scenarios {
  zip = `"zip": {"license": "MIT"}`
  misspelled = `"cc": {"license": "MIT", "copyrite": ["Copyright 2021 Bo Chen"]}`
  (path, options, products, components, word) = each(
    ("in.json", "", `"app": {"ships": ["zip"]}`, zip + ", " + misspelled, "copyrite"),
    (
      "in.json",
      "",
      `"Studio": {"ships": ["zip"]}, "studio": {"ships": ["zip"]}`,
      copy zip,
      "Studio",
    ),
    (
      "out/NOTICES-sdk.txt",
      " --product app",
      `"app": {"ships": ["zip"]}, "sdk": {"ships": ["zip"]}`,
      copy zip,
      "overwrite",
    ),
  )
  with_tool(() => {
    write_file(path, inventory_json(products, components, house_texts))
    write_file("house.json", house_policy)
    write_file("out/NOTICES-old.txt", old_notices("old"))
    before = files_in_folder()
    result = run_command("{path} --policy house.json --out out{options}")
    expect result.exit_code == 2 and result.stdout == "" and result.stderr.contains(word)
    expect files_in_folder() == before
  })
}
