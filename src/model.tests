// Compares whole output files with a slow model, which shares no code with the program.
import json
import random
import ./documents
import ./fixtures { inputs_from }
import ./inputs { Inputs }
import ./notices
import ./usage

// These are different components, in the order that they're credited.
const part_names: List<Text> = ["ant", "Bee", "bee", "CAT", "Cat", "cat"]
const part_count = part_names.size

// What a product may be called from run to run. Their files' names don't sort as they do.
const spellings: List<Text> = [
  "sdk", "App", "cli", "sdk 2", "sdk-2", "sdk.txt", "NOTICES-sdk", "web ", "é", "a\tb",
]

// These are five different licenses, though they look like each other and like the operators.
const licenses: List<Text> = ["Orb", "Orb+", "Orb WITH Andy", "Andy", "With-or-later"]

// Each text comes with a number that it shares with those that differ only in spacing.
const texts: List<(Text, Int)> = [("x y", 0), (" x\n\ty ", 0), ("xy", 1), ("x Y", 2), ("x  Y", 2)]

// One place where an expression names a license. `name` is in the case that it has there.
data Mention { license: Size, name: Text }

type Choice = one(Mention) | both(Choice, Choice) | either(Choice, Choice)

// A text that's given for a license.
type Given = blank | worded(Size)

// What can be wrong with a part's entry, whatever the policy is.
type Flaw = left_out | no_license | ends_in_operator

// Licenses, texts and parts go by their positions.
data Part {
  flaw: Flaw?,
  choice: Choice,
  written: Text,
  copyright_count: Int,
  own_texts: Map<Int, Given>,
  ships: List<Int>,
  tools: List<Int>,
}

type Effect = means(Choice, text: Text) | allows(license: Int, products: List<Text>)

// A spelling is for no part in particular.
data Ruling { name: Text, part: Int?, written: Text, effect: Effect }

pub type World {
  product_names: List<Text>,
  products: List<List<Int>>,  // The parts that each one ships directly.
  parts: List<Part>,
  prefer: List<Int>,
  forbid: List<Int>,
  standard_texts: Map<Int, Given>,
  rulings: List<Ruling> = [],
}

fn Choice.mentions(self) -> List<Mention> {
  match self {
    :one(mention) => [mention]
    :both(left, right) | :either(left, right) => left.mentions() + right.mentions()
  }
}

fn Choice.named(self) -> List<Int> {
  Set.of(@mentions().map(mention => Int(mention.license))).keys()
}

fn Choice.name_of(self, license: Int) -> Text {
  last = @mentions().last_where(mention => mention.license == license) else panic("it's named")
  last.name
}

// Every way to satisfy the choice.
fn Choice.ways(self) -> List<List<Int>> {
  match self {
    :one(mention) => [[mention.license]]
    :both(left, right) => left.ways().flat_map(a => right.ways().map(b => a + b))
    :either(left, right) => left.ways() + right.ways()
  }
}

fn Ruling.kind(self) -> Str {
  if @effect is :allows(_, _) {
    "exception"
  } else if @part is none {
    "spelling"
  } else {
    "finding"
  }
}

fn World.is_stale(self, ruling: Ruling) -> Bool {
  ruling.part is some(at) and @parts[at].flaw != :left_out and @parts[at].written != ruling.written
}

fn World.stale_finding(self, at: Int) -> Ruling? {
  @rulings.first_where(each => each.part == at and each.effect is :means(_, _) and @is_stale(each))
}

fn World.rulings_on(self, at: Int) -> List<Ruling> {
  if @parts[at].flaw == :left_out or @stale_finding(at) is not none { return [] }
  @rulings.filter(each => each.written == @parts[at].written and (each.part else at) == at)
}

// Returns the finding, or else the spelling, that replaces a part's field.
fn World.reader(self, at: Int) -> Ruling? {
  @rulings_on(at).filter(each => each.effect is :means(_, _)).min_by(each => each.part is none)
}

// Returns a part as it would be if its entry had been edited by hand.
fn World.as_read(self, at: Int) -> Part {
  part = @parts[at]
  some(:means(choice, text)) = @reader(at)?.effect else return part
  var own_texts = copy part.own_texts
  if part.flaw is none
      and (part.choice, choice) is (:one(before), :one(after))
      and not (@prefer + @forbid).has(before.license)
      and not own_texts.has(after.license)
      and part.own_texts.get(before.license) is some(given) {
    own_texts.retain((license, _) => license != before.license)
    own_texts[after.license] = given
  }

  Part { ..part, flaw: none, choice, written: text, own_texts }
}

// Returns the licenses that a part may have in a product, best first. Some may be there twice.
fn World.acceptable(self, product: Int, at: Int) -> List<Int> {
  @prefer + @rulings_on(at).filter_map(each => match each.effect {
    :allows(license, products) if products.has(@product_names[product]) => license
    else => none
  })
}

// Each license costs more than all the better ones together.
fn World.best_way(self, product: Int, at: Int) -> List<Int>? {
  choice = @as_read(at).choice
  prefer = @acceptable(product, at)
  acceptable = choice.ways().filter(way => way.all(license => prefer.has(license)))
  best = try acceptable.min_by(
    way => Set.of(way)
      .keys()
      .sum(license => 1 << (prefer.find(license) else panic("it's acceptable")))
  )
  choice.named().filter(license => best.has(license))
}

// A part that's left out of the inventory has no links.
fn Part.links(self) -> List<Int> {
  if @flaw == :left_out { [] } else { @ships }
}

fn World.shipped(self, product: Int) -> List<Int> {
  var found = copy @products[product]
  for _ in 0..part_count {
    found = Set.of(found + found.flat_map(at => @parts[at].links())).keys()
  }

  found.sorted()
}

fn World.text_for(self, part: Part, license: Int) -> Size? {
  given = part.own_texts.get(license) else @standard_texts.get(license)
  if given is some(:worded(text)) { text } else { none }
}

fn World.refusal(self, part: Part, acceptable: [Int]) -> Text {
  refused = part.choice.named().filter(license => not acceptable.has(license))
  var reason = "No acceptable choice in {json.encode(part.written)}."
  for (label, is_forbidden) in [("Forbidden", true), ("Not in the policy", false)] {
    group = refused.filter(license => @forbid.has(license) == is_forbidden)
    names = group.map(license => part.choice.name_of(license))
    if names.size > 0 { reason += " {label}: {names.join(", ")}." }
  }

  reason
}

// Returns the first reason why a part can't be credited.
fn World.problem(self, product: Int, at: Int) -> Text? {
  part = @as_read(at)
  if @stale_finding(at) is some(finding) {
    return "Ruling {finding.name} is stale: it was made for {json.encode(finding.written)}, "
      + "not {json.encode(part.written)}."
  }

  if part.flaw is some(flaw) {
    return match flaw {
      :left_out => "It isn't in the inventory."
      :no_license => "It has no license."
      :ends_in_operator => "Can't read the license {json.encode(part.written)}: "
        + "expected a license's name at character {part.written.size + 1}."
    }
  }

  best = @best_way(product, at) else return @refusal(part, @acceptable(product, at))
  for license, _ in part.own_texts {
    if not part.choice.named().has(license) {
      return "It has a text for {licenses[license].lower_ascii()}, which isn't one of its licenses."
    }
  }

  lacking = try best.first_where(license => @text_for(part, license) is none)
  "There's no text for {part.choice.name_of(lacking)}, which the policy chose."
}

// Returns the product's section of UNRESOLVED.txt, if it's blocked.
fn World.expected_cases(self, product: Int) -> Text? {
  shipped = @shipped(product)
  var cases = List<Text>()
  for at in shipped {
    problem = @problem(product, at) else continue
    var users =
      shipped.filter(user => @parts[user].links().has(at)).map(user => copy part_names[user])
    if @products[product].has(at) { users.insert(0, "the product itself") }
    read_by = if @reader(at) is some(ruling) { "    Read by ruling {ruling.name}.\n" } else { "" }
    cases.push("  {part_names[at]}\n    {problem}\n{read_by}    Shipped by: {users.join(", ")}\n")
  }

  if cases.is_empty() { return none }
  "{@product_names[product]} is blocked by {components(cases.size)}\n{cases.join("")}"
}

fn components(count: Int) -> Text {
  if count == 1 { "1 component" } else { "{count} components" }
}

// Only for a product that isn't blocked.
fn World.expected_file(self, product: Int) -> Text {
  var file = "Third-party notices for {@product_names[product]}\n\n"
  if @products[product].is_empty() { return file + "It includes no third-party components.\n" }
  file += "It includes the components below. The texts of their licenses follow the list.\n"
  var printed = List<(Size, List<Text>)>()
  for at in @shipped(product) {
    part = @as_read(at)
    file += "\n{part_names[at]}\n"
    for line in 0..part.copyright_count { file += "  (c) {at}.{line}\n" }
    for license in @best_way(product, at) else panic("the product isn't blocked") {
      text = @text_for(part, license) else panic("the product isn't blocked")
      number = printed.find_where(each => texts[each.0].1 == texts[text].1) else printed.size
      if number == printed.size { printed.push((text, [])) }
      name = part.choice.name_of(license)
      edit heading = printed[number].1
      if not heading.any(each => each.upper_ascii() == name.upper_ascii()) { heading.push(name) }
      file += "  License: {name} (text {number + 1})\n"
    }
  }

  rule = "=".repeat(78)
  for number, (text, names) in printed {
    file += "\n{rule}\nText {number + 1}: {names.join(", ")}\n{rule}\n\n{texts[text].0}\n"
  }

  file
}

fn World.uses(self, product: Int, at: Int, ruling: Ruling) -> Bool {
  :allows(license, products) = ruling.effect else return @reader(at) == ruling
  @rulings_on(at).has(ruling)
    and products.has(@product_names[product])
    and @as_read(at).flaw is none
    and (@best_way(product, at) else []).has(license)
    and not @prefer.has(license)
}

fn World.usage(self, ruling: Ruling) -> Text {
  if @is_stale(ruling) { return "stale" }
  var users = List<Text>()
  for product, name in @product_names {
    if @shipped(product).any(at => @uses(product, at, ruling)) { users.push(name) }
  }

  if users.is_empty() { "unused" } else { "used in {users.join(", ")}" }
}

// What the command prints, and what each file holds afterward, or none if it mustn't be there.
pub data Expected { exit_code: u8, summary: Text, files: Map<Text, Text?> }

// Returns X, if the file is a leftover of a product named X.
fn World.leftover_of(self, file: Str, contents: Str) -> Text? {
  rest = try contents.trim_prefix("\u{feff}").strip_prefix("Third-party notices for ")
  (name, some(_)) = rest.replace("\r\n", "\n").cut('\n') else return none
  if file == "NOTICES-{name}.txt" and not @product_names.has(name) { name } else { none }
}

// `before` has the files that are in the folder when the run starts, and `named` is what
// `--product` gives.
pub fn World.expected_run(self, before: Map<Text, Text>, named: Text?) -> Expected {
  var summary = "", files = Map<Text, Text?>(), sections = List<Text>(), exit_code: u8 = 0
  var others_lost = ""
  for file, contents in before { files[file] = contents }
  for product, name in @product_names {
    file = "NOTICES-{name}.txt"
    is_other = named is some(released) and released != name
    if @expected_cases(product) is some(section) {
      files[file] = none
      sections.push(section)
      count = @shipped(product).count(at => @problem(product, at) is not none)
      if not is_other {
        summary += "{name}: BLOCKED by {components(count)}, see UNRESOLVED.txt\n"
        exit_code = 1
      } else if before.has(file) {
        others_lost += "{name}: BLOCKED by {components(count)}, removed {file}\n"
      }
    } else if not is_other {
      summary += "{name}: credited {components(@shipped(product).size)} in {file}\n"
      files[file] = @expected_file(product)
    }
  }

  summary += others_lost
  for name in before.filter_map((file, contents) => @leftover_of(file, contents)).sorted() {
    summary += "{name}: not in the inventory, removed NOTICES-{name}.txt\n"
    files["NOTICES-{name}.txt"] = none
  }

  for ruling in @rulings { summary += "ruling {ruling.name}: {@usage(ruling)}\n" }

  files["UNRESOLVED.txt"] = sections.join("\n")
  Expected { exit_code, summary, files }
}

fn links_json(parts: [Int]) -> Text { json.encode(parts.map(at => copy part_names[at])) }

fn Given.text(self) -> Text {
  if self is :worded(text) { texts[text].0 } else { " \n\u{a0}" }
}

fn Part.to_json(self, at: Int) -> Text? {
  if @flaw == :left_out { return none }
  own = Map.of_pairs(
    @own_texts.map((license, given) => (licenses[license].upper_ascii(), given.text()))
  )
  copyrights = json.encode(List.filled_by(@copyright_count, line => "(c) {at}.{line}"))
  """
    "{part_names[at]}": \{"license": {json.encode(@written)}, "copyrights": {copyrights},
    "texts": {json.encode(own)}, "ships": {links_json(@ships)}, "builds_with": {links_json(@tools)}}
    """
}

pub fn World.inventory_json(self) -> Text {
  products = List.filled_by(
    @product_names.size,
    at => "{json.encode(@product_names[at])}: \{\"ships\": {links_json(@products[at])}}",
  )
  parts = List.filled_by(part_count, at => at).filter_map(at => @parts[at].to_json(at)).join(",")
  standard =
    Map.of_pairs(@standard_texts.map((license, given) => (licenses[license], given.text())))
  """
    \{"products": \{{products.join(",")}},
    "components": \{{parts}}, "texts": {json.encode(standard)}}
    """
}

pub fn World.policy_json(self) -> Text {
  prefer = json.encode(@prefer.map(at => licenses[at].lower_ascii()))
  "\{\"prefer\": {prefer}, \"forbid\": {json.encode(@forbid.map(at => copy licenses[at]))}}"
}

fn Ruling.to_json(self) -> Text {
  var fields = json.object().put("reason", "Checked.").put("written", @written)
  if @part is some(at) { fields = fields.put("component", part_names[at]) }
  fields = match @effect {
    :means(_, text) => fields.put("means", text)
    :allows(license, products) => fields.put("allow", licenses[license]).put("products", products)
  }

  "{json.encode(@name)}: {fields.finish()}"
}

pub fn World.rulings_json(self) -> Text { "\{{@rulings.map(each => each.to_json()).join(",")}}" }

fn random_case(edit rng: random.Rng, word: Str) -> Text {
  match rng.below(4) {
    0 => word.lower_ascii()
    1 => word.upper_ascii()
    else => word
  }
}

fn random_operator(edit rng: random.Rng, operator: Str) -> Text {
  gap = if rng.below(4) == 0 { " \n\t" } else { " " }
  "{gap}{random_case(edit rng, operator)}{gap}"
}

// Only an OR inside an AND needs parentheses, so this mostly writes chains, like A OR B AND C.
fn random_writing(edit rng: random.Rng, choice: Choice, is_inside_and: Bool = false) -> Text {
  text = match choice {
    :one(mention) => mention.name.replace(" WITH ", random_operator(edit rng, "WITH"))
    :both(left, right) | :either(left, right) => {
      is_and = choice is :both(_, _)
      sides = [left, right].map(side => random_writing(edit rng, side, is_and))
      sides.join(random_operator(edit rng, if is_and { "AND" } else { "OR" }))
    }
  }

  needs_parentheses = is_inside_and and choice is :either(_, _)
  if needs_parentheses or rng.below(6) == 0 { "({text})" } else { text }
}

fn random_mention(edit rng: random.Rng) -> Mention {
  license = rng.below(licenses.size)
  Mention { license, name: random_case(edit rng, licenses[license]).replace(" with ", " WITH ") }
}

fn random_choice(edit rng: random.Rng, depth: Int) -> Choice {
  if depth == 0 or rng.below(4) == 0 { return :one(random_mention(edit rng)) }
  left = random_choice(edit rng, depth - 1)
  right = random_choice(edit rng, depth - 1)
  if rng.below(3) == 0 { :both(left, right) } else { :either(left, right) }
}

fn random_parts(edit rng: random.Rng) -> List<Int> {
  count = rng.below(3)
  List.filled_by(count, _ => rng.below(part_count))
}

fn random_given(edit rng: random.Rng) -> Given {
  if rng.below(20) == 0 { :blank } else { :worded(rng.below(texts.size)) }
}

fn random_flaw(edit rng: random.Rng) -> Flaw? {
  if rng.below(20) == 0 { Flaw.all[rng.below(Flaw.all.size)] } else { none }
}

fn random_part(edit rng: random.Rng) -> Part {
  choice = random_choice(edit rng, 3)
  var own_texts = Map<Int, Given>()
  for license in 0..licenses.size {
    odds = if choice.named().has(license) { 3 } else { 80 }
    if rng.below(odds) == 0 { own_texts[license] = random_given(edit rng) }
  }

  flaw = random_flaw(edit rng)
  Part {
    flaw,
    written: match flaw {
      some(:no_license) => " "
      some(:ends_in_operator) => random_writing(edit rng, choice) + " OR"
      else => random_writing(edit rng, choice)
    },
    choice,
    copyright_count: rng.below(3),
    own_texts,
    ships: random_parts(edit rng),
    tools: random_parts(edit rng),
  }
}

pub fn random_world(edit rng: random.Rng) -> World {
  var order = List.filled_by(licenses.size, at => at)
  rng.shuffle(edit order)
  preferred = 3 + rng.below(3)
  var standard_texts = Map<Int, Given>()
  for license in 0..licenses.size {
    if rng.below(20) != 0 { standard_texts[license] = random_given(edit rng) }
  }

  World {
    product_names: ["sdk", "App", "cli"],
    products: [random_parts(edit rng) + [0], random_parts(edit rng), random_parts(edit rng)],
    parts: List.filled_by(part_count, _ => random_part(edit rng)),
    prefer: order[..preferred],
    forbid: order[preferred..].first_items(1),
    standard_texts,
  }
}

fn random_of(edit rng: random.Rng, choices: [Text]) -> Text { choices[rng.below(choices.size)] }

fn random_meaning(edit rng: random.Rng) -> Effect {
  depth = rng.below(3)
  choice = random_choice(edit rng, depth)
  :means(choice, random_writing(edit rng, choice))
}

// Returns the field that a finding or an exception was made for, which is seldom a stale one.
fn random_written(edit rng: random.Rng, part: Part) -> Text {
  if rng.below(12) != 0 { return part.written }
  random_of(edit rng, ["", part.written + " ", part.written.upper_ascii()])
}

// In a field that can't be read, `Orb+` and `Orb WITH Andy` name `Orb` too.
fn World.names_forbidden(self, part: Part) -> Bool {
  part.choice.named().any(named => @forbid.any(forbidden => if part.flaw == :ends_in_operator {
    licenses[named].contains(licenses[forbidden])
  } else {
    named == forbidden
  }))
}

// Makes work for rulings, by a stricter policy and by parts that share a field of one license. Then
// draws rulings of each kind, leaving out any that would be refused.
pub fn World.add_rulings(edit self, edit rng: random.Rng) {
  @prefer.truncate(2 + rng.below(2))
  mention = random_mention(edit rng)
  for edit part in @parts {
    if rng.below(4) != 0 { continue }
    part = Part {
      ..part,
      flaw: none,
      choice: :one(mention),
      written: mention.name,
      own_texts: Map(),
    }

    if rng.below(4) != 0 { part.own_texts[mention.license] = random_given(edit rng) }
    if rng.below(8) == 0 {
      part.own_texts[rng.below(licenses.size)] = random_given(edit rng)
    }
  }

  var drawn = List<(Int?, Text, Effect)>(), spelled = Set<Text>()
  for at, part in @parts {
    can_be_spelled = part.flaw != :no_license and not @names_forbidden(part)
    if can_be_spelled and not spelled.has(part.written) and rng.below(4) == 0 {
      spelled.add(part.written)
      drawn.push((none, part.written, random_meaning(edit rng)))
    }

    if rng.below(4) == 0 {
      drawn.push((at, random_written(edit rng, part), random_meaning(edit rng)))
    }

    for license in 0..licenses.size {
      if @forbid.has(license) or rng.below(3) == 0 { continue }
      products = @product_names.filter(_ => rng.below(4) != 0) + ["gone"]
      drawn.push((at, random_written(edit rng, part), :allows(license, products)))
    }
  }

  rng.shuffle(edit drawn)
  for at, (part, written, effect) in drawn {
    @rulings.push(Ruling { name: "L-{drawn.size - at}", part, written, effect })
  }
}

// Gives the products new names, and may drop some or all of them.
pub fn World.rename_products(edit self, edit rng: random.Rng) {
  var names = copy spellings
  rng.shuffle(edit names)
  @products.truncate(rng.below(@products.size + 1))
  @product_names = names[..@products.size].map(name => random_case(edit rng, name))
}

// Returns one of the products' names, if there are any.
pub fn World.random_product(self, edit rng: random.Rng) -> Text? {
  if @product_names.is_empty() { none } else { random_of(edit rng, @product_names) }
}

// Returns the name and the contents of a notices file, in which any part may be a little off.
pub fn random_stray_file(edit rng: random.Rng) -> (Text, Text) {
  product = random_of(edit rng, spellings + ["", "a\\b", "a\r", "a\nb"])
  parts: List<(Text, List<Text>)> = [
    ("NOTICES-", ["notices-", "NOTICES", "old-NOTICES-"]),
    (".txt", [".TXT", ".txt.bak", "-1.txt", ""]),
    (random_of(edit rng, ["", "\u{feff}"]), ["\n", "\u{feff}\u{feff}", " \u{feff}", "\u{feff}\n"]),
    (product, [product.upper_ascii(), product + " ", product + "2", "other"]),
    (random_of(edit rng, ["\n", "\r\n"]), ["", "\r", "\r\r\n"]),
    ("", ["\nIt includes no third-party components.\n", "\0"]),
  ]
  drawn = parts.map(((right, wrong)) => if rng.below(5) == 0 {
    random_of(edit rng, wrong)
  } else {
    right
  })

  (drawn[0] + product + drawn[1], drawn[2] + "Third-party notices for " + drawn[3..].join(""))
}

fn World.inputs(self) -> Inputs {
  inputs_from(@inventory_json(), @policy_json(), @rulings_json())
}

// Compares the first product's file, or what blocks it, with the model's. Returns its list of
// cases, if it's blocked.
fn compare_first_product(world: World, inputs: Inputs) -> Text? {
  outcome = notices.decide(inputs, "sdk", inputs.inventory.products["sdk"])
  if outcome is :ready(ready) {
    expect world.expected_cases(0) is none
    expect documents.notices_text("sdk", ready) == world.expected_file(0)
    return none
  }

  list = documents.unresolved_text(Map.of_pairs([("sdk", outcome)]))
  expect list == world.expected_cases(0)
  list
}

test "a product's file, or what blocks it, matches the model" {
  var rng = random.new(1), ready_count = 0, lists = ""
  for _ in 0..2000 {
    world = random_world(edit rng)
    match compare_first_product(world, world.inputs()) {
      some(list) => lists += list
      none => ready_count += 1
    }
  }

  // Both outcomes, and each reason, have to be well tried.
  expect 400 <= ready_count <= 1600
  reasons = [
    "isn't in the", "has no license", "Can't read", "Forbidden", "Not in the policy", "no text for",
    "has a text for",
  ]
  for reason in reasons { expect lists.count(reason) >= 50 }
}

test "with rulings, a product's file, what blocks it and what it uses match the model" {
  set_time_limit(120s)
  var rng = random.new(2), seen = List<Text>()
  for _ in 0..4000 {
    var world = random_world(edit rng)
    world.add_rulings(edit rng)
    inputs = world.inputs()
    if compare_first_product(world, inputs) is some(list) {
      seen.push(list)
    } else {
      seen.push("ready")
      for at in world.shipped(0) {
        if world.as_read(at).own_texts != world.parts[at].own_texts { seen.push("moved") }
      }
    }

    usages = usage.of_rulings(inputs)
    for ruling in world.rulings {
      said = match usages[ruling.name] {
        :used(products) => "used in {products.join(", ")}"
        :stale => "stale"
        :unused => "unused"
      }

      expect said == world.usage(ruling)
      seen.push("{ruling.kind()} {said}")
    }
  }

  // Each effect of a ruling has to be well tried.
  effects = [
    "ready", "moved", "is stale", "Read by", "has a text for", "spelling used", "spelling unused",
    "finding used", "finding stale", "exception used", "exception stale", "exception unused",
  ]
  for effect in effects { expect seen.count(each => each.contains(effect)) >= 20 }
}
