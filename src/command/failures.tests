// What's left when something is in the way, or the disk fails.
import file_details
import io
import server/scenarios { CommandResult, read_file, run_command, write_file }
import ../main {
  files_in_folder, five_products, lenient, old_notices, outputs, run_failing, strict, with_tool,
  write_inventory,
}

test "output that can't be written has its own exit code" with scenarios {
  with_tool(() => {
    write_file("out", "a file")
    expect run_command(lenient) == CommandResult {
      exit_code: 3,
      stderr: "notices: the output is incomplete: out: it isn't a folder\n",
    }
  })
}

test "a blocked product loses its old file, even if another's can't be removed" with scenarios {
  with_tool(() => {
    write_inventory(`"app": {"ships": ["packer"]}, "sdk": {"ships": ["packer"]}`)
    expect run_command(lenient).exit_code == 0
    scenarios.remove_file("out/NOTICES-app.txt")
    write_file("out/NOTICES-app.txt/inside", "mine")

    expect run_command(strict) == CommandResult {
      exit_code: 3,
      stderr: "notices: the output is incomplete: out/NOTICES-app.txt: the folder isn't empty\n",
    }

    expect read_file("out/NOTICES-sdk.txt") is none and read_file("out/UNRESOLVED.txt") is none
  })
}

test "a leftover that can't be read doesn't keep the others, or a blocked product's file"
    with scenarios {
  with_tool(() => {
    _ = run_command(lenient)
    for product in ["a", "m", "z"] {
      write_file("out/NOTICES-{product}.txt", old_notices(product))
    }

    stuck = "NOTICES-{each("a", "m", "z")}.txt"
    if each(false, true) {
      file_details.chmod("out/{stuck}", 0)
    } else {
      scenarios.main_host().edit_disk(disk => { disk.denied = ["out/{stuck}"] })
    }

    expect run_command(strict) == CommandResult {
      exit_code: 3,
      stderr: "notices: the output is incomplete: out/{stuck}: access is denied\n",
    }

    expect io.list_names("out") == [stuck, "NOTICES-app.txt"].sorted()
  })
}

test "a leftover that can't be removed doesn't keep them either" with scenarios {
  products: List<Text> = ["a", "m", "z"]
  with_tool(() => {
    // Each of a run's first changes fails in turn. Three of those are the leftovers' removals.
    var stuck = List<Text>()
    for change in 0..12 {
      expect run_command(lenient).exit_code == 0
      for product in products {
        write_file("out/NOTICES-{product}.txt", old_notices(product))
      }

      scenarios.main_host().edit_disk(disk => { disk.failing_changes = [change] })
      result = run_command(strict)
      expect result.exit_code == 3 and result.stdout == ""

      left = io.list_names("out")
      name = left.first_where(each => result.stderr.contains(each)) else continue
      if not products.any(product => name == "NOTICES-{product}.txt") { continue }
      expect left == [name, "NOTICES-app.txt"].sorted()
      stuck.push(name)
    }

    expect stuck == ["NOTICES-a.txt", "NOTICES-m.txt", "NOTICES-z.txt"]
  })
}

test "the obsolete files go with the old list, even if its removal can't be synced" with scenarios {
  with_tool(() => {
    _ = run_command(lenient)
    write_file("out/NOTICES-old.txt", old_notices("old"))
    app = read_file("out/NOTICES-app.txt") else panic("the first run wrote it")

    // The first sync is of the folder's own name.
    scenarios.main_host().edit_disk(disk => { disk.syncs_before_failure = 1 })
    result = run_command(strict)
    expect result.exit_code == 3 and result.stdout == ""
    expect files_in_folder() == Map.of_pairs([("NOTICES-app.txt", app)])
  })
}

test "a blocked product loses its old file, even if the folder can't be listed" with scenarios {
  with_tool(() => {
    write_inventory(`"app": {}, "cli": {"ships": ["packer"]}, "sdk": {"ships": ["packer"]}`)
    for product in ["app", "cli", "sdk"] { write_file("out/NOTICES-{product}.txt", "old") }
    write_file("out/UNRESOLVED.txt", "")
    file_details.chmod("out", 0o300)
    expect run_command(strict) == CommandResult {
      exit_code: 3,
      stderr: "notices: the output is incomplete: out: access is denied\n",
    }

    file_details.chmod("out", 0o700)
    expect files_in_folder() == Map.of_pairs([("NOTICES-app.txt", "old")])
  })
}

test "with no old list, an error in removing it doesn't keep the obsolete files" with scenarios {
  with_tool(() => {
    write_inventory(five_products)
    var met_count = 0
    for change in 0..3 {
      for product in ["sdk", "old"] {
        write_file("out/NOTICES-{product}.txt", old_notices(product))
      }

      scenarios.main_host().edit_disk(disk => { disk.failing_changes = [change] })
      result = run_command(strict)
      if not result.stderr.contains("UNRESOLVED.txt") { continue }
      expect result.exit_code == 3 and io.list_names("out") == []
      met_count += 1
    }

    expect met_count > 0
  })
}

test "whichever call fails, either no file changes or the obsolete ones go with the old list"
    with scenarios {
  command = each(strict, "{strict} --product desktop")
  obsolete: List<Text> = ["sdk", "cli", "old", "older"]
  with_tool(() => {
    write_inventory(five_products)
    var call = 0
    loop {
      for product in obsolete {
        write_file("out/NOTICES-{product}.txt", old_notices(product))
      }

      write_file("out/UNRESOLVED.txt", "old")
      before = files_in_folder()
      result = run_failing(command, call) else break
      call += 1

      now = files_in_folder()
      if now.get("UNRESOLVED.txt") == "old" {
        expect now == before and result.exit_code >= 2
        continue
      }

      // A file only stays if the failure was its own, or kept it from being found.
      is_unlisted = result.stderr.contains(": out: ")
      for product in obsolete {
        name = "NOTICES-{product}.txt"
        is_unfound = is_unlisted and product.starts_with("old")
        if now.has(name) {
          expect result.exit_code == 3 and (result.stderr.contains(name) or is_unfound)
        }
      }
    }

    expect call > 0
  })
}

test "whatever fails, each file is whole, and a folder with a list holds one finished run"
    with scenarios {
  with_tool(() => {
    _ = run_command(strict)
    after = outputs()
    _ = run_command(lenient)
    before = outputs()

    var exit_code = 0
    simulate(() => { exit_code = run_command(strict).exit_code })
    now = outputs()
    expect exit_code != 0
    if exit_code == 1 { expect now == after }
    if now[2] is not none { expect now == before or now == after }
    for at in 0..2 { expect now[at] == before[at] or now[at] == after[at] }

    expect run_command(strict).exit_code == 1 and outputs() == after
  })
}

test "whatever fails, only obsolete files go, and a finished run leaves none" with scenarios {
  with_tool(() => {
    _ = run_command(lenient)
    for product in ["a", "z"] {
      write_file("out/NOTICES-{product}.txt", old_notices(product))
    }

    write_file("out/NOTICES-mine.txt", "mine\n")
    before = files_in_folder()

    var exit_code = 0
    simulate(() => { exit_code = run_command(strict).exit_code })
    now = files_in_folder()
    expect now.get("NOTICES-mine.txt") == "mine\n" and now.has("NOTICES-app.txt")
    if exit_code <= 1 or (now.has("UNRESOLVED.txt") and now != before) {
      expect now.keys() == ["NOTICES-app.txt", "NOTICES-mine.txt", "UNRESOLVED.txt"]
    }
  })
}

test "whatever fails, a release keeps a ready product's file, and one that ends drops a blocked one's"
    with scenarios {
  with_tool(() => {
    write_inventory(`"app": {}, "cli": {"ships": ["packer"]}, "sdk": {}`)
    for name in ["app", "cli", "sdk"] { write_file("out/NOTICES-{name}.txt", "signed off") }

    var exit_code = 0
    simulate(() => { exit_code = run_command("{strict} --product sdk").exit_code })
    expect exit_code != 1 and read_file("out/NOTICES-app.txt") == "signed off"
    if exit_code == 0 or read_file("out/UNRESOLVED.txt") is not none {
      expect read_file("out/NOTICES-sdk.txt") == old_notices("sdk")
      expect read_file("out/NOTICES-cli.txt") is none
    }
  })
}
