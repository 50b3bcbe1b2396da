// Compares whole runs on random inputs with the slow model in src/model.tests.
import io
import random
import server/scenarios { CommandResult, read_file, run_command, write_file }
import ../main { files_in_folder, with_tool }
import ../model

// Runs the command on a world's inputs, and compares its exit code, its summary and the whole
// folder with the model's.
fn expect_model_run(world: model.World, with_rulings: Bool = false, named: Text? = none) {
  var command = "in.json --policy drawn.json --out out"
  write_file("in.json", world.inventory_json())
  write_file("drawn.json", world.policy_json())
  if with_rulings {
    write_file("rulings.json", world.rulings_json())
    command += " --rulings rulings.json"
  }

  if named is some(product) { command += " --product '{product}'" }

  expected = world.expected_run(if io.exists("out") { files_in_folder() } else { Map() }, named)
  expect run_command(command)
    == CommandResult { exit_code: expected.exit_code, stdout: expected.summary }
  for name, contents in expected.files { expect read_file("out/{name}") == contents }
  expect io.list_names("out").all(name => expected.files.has(name))
}

test "each run leaves the model's files, whatever the earlier runs left" (seed: u32)
    with scenarios {
  var rng = random.new(seed)
  with_tool(() => for _ in 0..4 { expect_model_run(model.random_world(edit rng)) })
}

test "the whole folder is the model's, as products come and go among other files" (seed: u32)
    with scenarios {
  var rng = random.new(seed)
  with_tool(
    () => for _ in 0..4 {
      for _ in 0..6 {
        (name, contents) = model.random_stray_file(edit rng)
        write_file("out/{name}", contents)
      }

      var world = model.random_world(edit rng)
      world.rename_products(edit rng)
      expect_model_run(world)
    }
  )
}

test "with rulings too, the whole folder and the summary are the model's" (seed: u32)
    with scenarios {
  var rng = random.new(seed)
  with_tool(
    () => for _ in 0..3 {
      (stray, stray_contents) = model.random_stray_file(edit rng)
      write_file("out/{stray}", stray_contents)
      var world = model.random_world(edit rng)
      if rng.below(2) == 0 { world.rename_products(edit rng) }
      world.add_rulings(edit rng)
      expect_model_run(world, with_rulings: true)
    }
  )
}

test "as products are released one at a time, the folder and the summary are the model's" (
  seed: u32,
) with scenarios {
  var rng = random.new(seed)
  with_tool(
    () => for _ in 0..4 {
      (stray, stray_contents) = model.random_stray_file(edit rng)
      write_file("out/{stray}", stray_contents)
      var world = model.random_world(edit rng)
      if rng.below(3) == 0 { world.rename_products(edit rng) }
      if rng.below(2) == 0 { world.add_rulings(edit rng) }
      named = world.random_product(edit rng) else continue
      expect_model_run(world, with_rulings: true, named: named)
    }
  )
}
