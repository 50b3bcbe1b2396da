// Which files are taken for leftovers, and what's said of them.
import file_details
import io
import system
import server/scenarios { CommandResult, read_file, run_command, write_file }
import ../main { lenient, old_notices, strict, with_tool, write_inventory }

test "a renamed product loses its old file, which is said once" with scenarios {
  with_tool(() => {
    write_inventory(`"studio": {"ships": ["zip", "font"]}`)
    write_file("out/NOTICES-desktop.txt", old_notices("desktop"))
    credited = "studio: credited 2 components in NOTICES-studio.txt\n"
    expect run_command(strict) == CommandResult {
      stdout: credited + "desktop: not in the inventory, removed NOTICES-desktop.txt\n",
    }

    expect io.list_names("out") == ["NOTICES-studio.txt", "UNRESOLVED.txt"]
    expect read_file("out/UNRESOLVED.txt") == ""
    expect run_command(strict) == CommandResult { stdout: credited }
  })
}

test "a leftover may begin with one byte-order mark" with scenarios {
  others: List<(Text, Text)> = [
    ("NOTICES-copy.txt", "\u{feff}" + old_notices("desktop")),
    ("NOTICES-twice.txt", "\u{feff}\u{feff}" + old_notices("twice")),
  ]
  with_tool(() => {
    write_inventory(`"studio": {"ships": ["zip"]}`)
    write_file("out/NOTICES-desktop.txt", "\u{feff}" + old_notices("desktop").replace("\n", "\r\n"))
    for (name, contents) in others { write_file("out/{name}", contents) }
    expect run_command(strict) == CommandResult {
      stdout: """
        studio: credited 1 component in NOTICES-studio.txt
        desktop: not in the inventory, removed NOTICES-desktop.txt

        """,
    }

    expect read_file("out/NOTICES-desktop.txt") is none
    for (name, contents) in others { expect read_file("out/{name}") == contents }
  })
}

test "a blocked product keeps no file under its old spelling, on any disk" with scenarios {
  ignores_case = each(false, true)
  with_tool(() => {
    scenarios.main_host().edit_disk(disk => { disk.ignores_case = ignores_case })
    write_inventory(`"sdk": {"ships": ["zip", "packer"]}`)
    write_file("out/NOTICES-SDK.txt", old_notices("SDK"))
    expect run_command(strict) == CommandResult {
      exit_code: 1,
      stdout: """
        sdk: BLOCKED by 1 component, see UNRESOLVED.txt
        SDK: not in the inventory, removed NOTICES-SDK.txt

        """,
    }

    expect io.list_names("out") == ["UNRESOLVED.txt"]
  })
}

test "a file that only looks like a leftover is untouched and unmentioned" with scenarios {
  others: List<(Text, Text)> = [
    ("NOTICES-fonts.txt", "Our fonts were bought outright.\n"),
    ("NOTICES-studio-1.0.txt", old_notices("studio")),
    ("NOTICES-old.txt", old_notices("older")),
    ("NOTICES-Kiosk.txt", old_notices("kiosk")),
    ("NOTICES-empty.txt", ""),
    ("NOTICES-desktop.txt.bak", old_notices("desktop")),
    ("archive/NOTICES-desktop.txt", old_notices("desktop")),
    ("NOTICES-dir.txt/keep", old_notices("dir")),
  ]
  with_tool(() => {
    write_inventory(`"studio": {"ships": ["zip"]}`)
    for (name, contents) in others { write_file("out/{name}", contents) }
    expect run_command(strict)
      == CommandResult { stdout: "studio: credited 1 component in NOTICES-studio.txt\n" }
    for (name, contents) in others { expect read_file("out/{name}") == contents }
  })
}

test "leftovers are listed after the products, in byte order of their products' names"
    with scenarios {
  with_tool(() => {
    write_inventory(`"studio": {"ships": ["zip"]}, "cli": {"ships": ["packer"]}`)
    write_file("out/NOTICES-app lite.txt", old_notices("app lite").replace("\n", "\r\n"))
    write_file("out/NOTICES-app.txt", old_notices("app"))
    write_file("out/NOTICES-Zoo.txt", "Third-party notices for Zoo\n")
    expect run_command(strict) == CommandResult {
      exit_code: 1,
      stdout: """
        studio: credited 1 component in NOTICES-studio.txt
        cli: BLOCKED by 1 component, see UNRESOLVED.txt
        Zoo: not in the inventory, removed NOTICES-Zoo.txt
        app: not in the inventory, removed NOTICES-app.txt
        app lite: not in the inventory, removed NOTICES-app lite.txt

        """,
    }

    expect io.list_names("out") == ["NOTICES-studio.txt", "UNRESOLVED.txt"]
  })
}

test "a name that isn't UTF-8 is matched and sorted by its bytes" with scenarios {
  with_tool(() => {
    write_inventory("")
    names: List<List<u8>> = [[0x80], copy "é".bytes]
    io.make_folders("out")
    var summary = ""
    for name in names {
      product = system.decode_file_name(name)
      io.save("out/NOTICES-{product}.txt", concat(["Third-party notices for ", name, "\n"]))
      summary += "{product}: not in the inventory, removed NOTICES-{product}.txt\n"
    }

    expect run_command(strict) == CommandResult { stdout: summary }
    expect io.list_names("out") == ["UNRESOLVED.txt"]
  })
}

test "a refused run removes no leftover, but one with no products does" with scenarios {
  with_tool(() => {
    write_inventory("")
    write_file("bad.json", `{"prefer": ["MIT"], "forbid": ["MIT"]}`)
    write_file("out/NOTICES-desktop.txt", old_notices("desktop"))
    expect run_command("in.json --policy bad.json --out out") == CommandResult {
      exit_code: 2,
      stderr: "notices: bad.json: MIT is both preferred and forbidden\n",
    }

    expect read_file("out/NOTICES-desktop.txt") == old_notices("desktop")
    expect run_command(strict)
      == CommandResult { stdout: "desktop: not in the inventory, removed NOTICES-desktop.txt\n" }
    expect io.list_names("out") == ["UNRESOLVED.txt"]
  })
}

test "a file that can't be a leftover needn't be readable" with scenarios {
  with_tool(() => {
    _ = run_command(lenient)
    write_file("out/private.txt", "mine")
    write_file("out/NOTICES-folder.txt/inside", "mine")
    for name in ["private.txt", "NOTICES-folder.txt", "NOTICES-sdk.txt"] {
      file_details.chmod("out/{name}", 0)
    }

    expect run_command(strict).exit_code == 1
  })
}
