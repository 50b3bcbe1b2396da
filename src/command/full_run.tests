// What a run for every product writes, removes and prints.
import server/scenarios { CommandResult, read_file, run_command, write_file }
import ../main { lenient, outputs, strict, with_tool, write_inventory }

test "each product gets its file, and the list is empty" with scenarios {
  with_tool(() => {
    expect run_command(lenient) == CommandResult {
      stdout: "app: credited 1 component in NOTICES-app.txt\nsdk: credited 2 components in NOTICES-sdk.txt\n",
    }

    expect outputs() is [some(app), some(sdk), some("")]
      and app.contains("zip\n  (c) Ann\n  License: GPL-3.0-only (text 1)\n")
      and not app.contains("(c) Bo")
      and sdk.contains("(c) Bo")
      and sdk.count("Share it.") == 1
  })
}

test "a blocked product loses its old file, and the others still get theirs" with scenarios {
  with_tool(() => {
    expect run_command(lenient).exit_code == 0
    write_file("out/other.txt", "mine")
    expect run_command(strict) == CommandResult {
      exit_code: 1,
      stdout: "app: credited 1 component in NOTICES-app.txt\nsdk: BLOCKED by 1 component, see UNRESOLVED.txt\n",
    }

    expect outputs() is [some(app), none, some(list)]
      and app.contains("License: MIT")
      and list.starts_with("sdk is blocked by 1 component\n  packer\n")
    expect read_file("out/other.txt") == "mine"
  })
}

test "every blocked product loses its old file, whichever they are" with scenarios {
  products: List<(Text, Bool)> = [
    ("app", each(false, true)),
    ("cli", each(false, true)),
    ("sdk", each(false, true)),
  ]
  entries = products.map(((name, is_blocked)) => {
    component = if is_blocked { "packer" } else { "zip" }
    "\"{name}\": \{\"ships\": [\"{component}\"]}"
  })

  blocked = products.filter(product => product.1).map(product => product.0)

  with_tool(() => {
    write_inventory(entries.join(", "))
    expect run_command(lenient).exit_code == 0
    for (name, _) in products { expect read_file("out/NOTICES-{name}.txt") is not none }

    expect run_command(strict).exit_code == if blocked.is_empty() { 0 } else { 1 }
    for (name, is_blocked) in products {
      file = read_file("out/NOTICES-{name}.txt")
      if is_blocked {
        expect file is none
      } else {
        expect file is some(page)
          and page.contains("for {name}\n")
          and page.contains("License: MIT")
      }
    }

    expect read_file("out/UNRESOLVED.txt")
      == blocked
        .map(name => """
          {name} is blocked by 1 component
            packer
              No acceptable choice in "GPL-3.0-only". Forbidden: GPL-3.0-only.
              Shipped by: the product itself

          """)
        .join("\n")
  })
}
