// Runs that share an output folder at the same time.
import server/scenarios { check_concurrent, write_file }
import ../main { first_inventory, lenient, old_notices, strict, with_tool, write_inventory }

test "two runs at once act as if one ran after the other" with scenarios {
  with_tool(() => check_concurrent(each(lenient, strict), each(lenient, strict)))
}

test "two inventories that share a folder at once act as if one ran after the other"
    with scenarios {
  with_tool(() => {
    write_file("first.json", first_inventory)
    write_inventory(`"studio": {"ships": ["zip"]}`)
    write_file("out/NOTICES-desktop.txt", old_notices("desktop"))
    check_concurrent("first.json --policy strict.json --out out", strict)
  })
}

test "two releases at once act as if one ran after the other" with scenarios {
  with_tool(
    () => check_concurrent(
      "{each(lenient, strict)} --product app",
      each("{lenient} --product sdk", strict),
    )
  )
}
