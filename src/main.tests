// These run the real main on a simulated machine, and test each command's options and output. The
// helpers are shared with saving.tests, refusals.tests, typed_tables.tests and unsafe_pairs.tests.
import server/scenarios { CommandResult, read_file, run_command, write_file }
import ./model { kitchen }
import ./reading

// Neither the two acids nor the two waters can be told apart.
pub const acids_and_waters = """
  liquids: vinegar, lemon juice, soda, water, salt water
  vinegar + soda = bubbles
  lemon juice + soda = fizzes
  otherwise = no change
  """

pub const acids_alike = "no available test can tell vinegar and lemon juice apart"
pub const waters_alike = "no available test can tell water and salt water apart"
pub const advice = "leave some of those out, or add a liquid that reacts differently with them"

pub const set_files: List<Text> = ["sheets.html", "answers.html", "keys.html"]
pub const saved_line = "Saved sheets.html, answers.html and keys.html in out\n"

// Runs the scene on a machine that has a good table in "kitchen", and a bad one in "alike".
pub fn with_tool(scene: fn()) {
  scenarios.run(
    main,
    autostart: false,
    files: [("kitchen", kitchen), ("alike", acids_and_waters)],
    scene,
  )
}

pub fn saved(path: Str) -> Text { read_file(path) else panic("the file was saved") }

// A run that prints nothing but these errors.
pub fn refusal(exit_code: u8, messages: [Str]) -> CommandResult {
  CommandResult { exit_code, stderr: messages.map(message => "bottles: {message}\n").join("") }
}

// Every command that reads the table has to refuse it in the same words.
pub fn expect_all_refuse(table: Str, exit_code: u8, messages: [Str]) {
  for command in ["check -", "make - -o out", "make - -s 1 -o out", "class - --sheets 30 -o out"] {
    expect run_command(command, input: table) == refusal(exit_code, messages)
  }
}

test "make saves a puzzle, which its number makes again" with scenarios {
  with_tool(() => {
    first = run_command("make kitchen -o first")
    seed = first.stdout.words().get(1) else panic("the number is printed")
    expect run_command("make kitchen -o again --seed {seed}")
      == CommandResult { stdout: first.stdout.replace("in first", "in again") }
    for page in ["puzzle.svg", "key.svg"] {
      expect saved("first/{page}").contains(">Puzzle {seed}<")
      expect saved("first/{page}") == saved("again/{page}")
    }
  })
}

test "puzzle.svg is the pupils' sheet, and key.svg is the key to that sheet" with scenarios {
  with_tool(() => {
    puzzle = puzzles.make(table_file.parse(kitchen), 1)
    _ = run_command("make -s 2 -o out")  // An earlier lesson's pages are replaced.
    expect run_command("make kitchen -s 1 -o out") == CommandResult {
      stdout: "Puzzle 1 has 6 bottles and 4 tubes.\nSaved puzzle.svg and key.svg in out\n",
    }

    expect saved("out/puzzle.svg") == sheet.draw(puzzle.table, puzzle.tubes, 1).xml()
    expect key.draw(puzzle).map(page => page.xml()) == [saved("out/key.svg")]
    expect reading.read(saved("out/puzzle.svg")).lines()[0] == "The Unlabeled Bottles"
    expect reading.read(saved("out/key.svg")).lines()[0] == "The Unlabeled Bottles: Key"
  })
}

test "make warns of a puzzle that needs trial and error" with scenarios {
  with_tool(() => {
    mixes = ["a + b", "b + c", "c + d", "d + e", "b + f", "c + f"].map(mix => "{mix} = red\n")
    table = "liquids: a, b, c, d, e, f\n{mixes.join("")}otherwise = no change"
    expect run_command("make - -s 1 -o out", input: table).stdout.lines()[1]
      == "This table makes a hard puzzle, which needs some trial and error."
  })
}

test "invent prints a table, and says that it's made up" with scenarios {
  with_tool(() => {
    table = """
      # Invented from seed 9. This isn't real chemistry.
      liquids: goblin cordial, dragon juice, wizard drops, phoenix sap

      goblin cordial + dragon juice = no change
      goblin cordial + wizard drops = no change
      goblin cordial + phoenix sap = turquoise, bubbles
      dragon juice + wizard drops = no change
      dragon juice + phoenix sap = no change
      wizard drops + phoenix sap = purple

      """
    expect run_command("invent -n 4 -s 9") == CommandResult { stdout: table }
  })
}

test "make invents the same table that invent prints" with scenarios {
  with_tool(() => {
    table = run_command("invent -n 4 -s 9").stdout
    expect run_command("make - -s 9 -o piped", input: table).exit_code == 0
    expect run_command("make -n 4 -s 9 -o direct").stdout.starts_with("Puzzle 9 has 4 bottles")
    expect saved("piped/puzzle.svg") == saved("direct/puzzle.svg")
    expect run_command("make -o plain").stdout.contains("has 5 bottles")
  })
}

test "options that make no sense are refused" with scenarios {
  with_tool(() => {
    for options in ["-n 2", "-n 17", "--seed=-1", "kitchen -n 4"] {
      expect run_command("make {options} -o out").exit_code == 2
    }

    expect read_file("out/key.svg") is none
  })
}

test "a mistaken command points to the help" with scenarios {
  with_tool(() => {
    expect run_command("make") == refusal(2, ["--out is needed (see --help)"])
    help = run_command("make --help")
    expect help.exit_code == 0 and help.stdout.starts_with("usage: bottles make ")
    expect help.stdout.lines().any(line => line.starts_with("  -o, --out FOLDER "))
  })
}

test "class names its puzzles" with scenarios {
  with_tool(() => {
    expect run_command("class kitchen --sheets 6 -s 1 -o out") == CommandResult {
      stdout: "Made 6 sheets of 6 bottles: puzzles 1, 12, 19, 22, 27 and 29.\n{saved_line}",
    }

    expect run_command("class -n 8 --sheets 4 -s 3 -o out") == CommandResult {
      stdout: "Made 4 sheets of 8 bottles: puzzles 3, 4, 6 and 7.\n{saved_line}",
    }
  })
}

test "class says that answers are repeated, but only if one is" with scenarios {
  with_tool(() => {
    table = """
      liquids: vinegar, soda, dye
      vinegar + soda = bubbles
      vinegar + dye = pink
      soda + dye = blue
      """
    report = """
      Made 8 sheets of 3 bottles: puzzles 1, 9, 23, 25, 27, 33, 34 and 35.
      3 liquids allow only 6 answers, so some are repeated.
      {saved_line}
      """
    expect run_command("class - --sheets 8 -s 1 -o out", input: table)
      == CommandResult { stdout: report }
    for size in [6, 7] {
      outcome = run_command("class - --sheets {size} -s 1 -o out", input: table)
      expect outcome.stdout.contains("repeated") == (size == 7)
    }
  })
}

test "class warns once of hard puzzles" with scenarios {
  with_tool(() => {
    table = """
      liquids: dew, sap, tea, brine, tonic
      dew + sap = no change
      dew + tea = pale red
      dew + brine = foam
      dew + tonic = bubbles
      sap + tea = no change
      sap + brine = untested
      sap + tonic = untested
      tea + brine = foam
      tea + tonic = pale red
      brine + tonic = no change
      """
    report = """
      Made 2 sheets of 5 bottles: puzzles 5 and 6.
      This table makes a hard puzzle, which needs some trial and error.
      {saved_line}
      """
    expect run_command("class - --sheets 2 -s 5 -o out", input: table)
      == CommandResult { stdout: report }
  })
}

test "a set has the pages that make draws, from the table that its first number invents"
    with scenarios {
  with_tool(() => {
    expect run_command("class -n 8 --sheets 3 -s 3 -o out").exit_code == 0
    write_file("table", run_command("invent -n 8 -s 3").stdout)
    var sheets = List<Text>(), keys = List<Text>()
    for number in [3, 4, 6] {
      expect run_command("make table -s {number} -o one").exit_code == 0
      sheets.push(saved("one/puzzle.svg"))
      keys += ["key", "key-page-2", "key-page-3"].filter_map(name => read_file("one/{name}.svg"))
    }

    expect reading.pages_in(saved("out/sheets.html")) == sheets
    expect reading.pages_in(saved("out/keys.html")) == keys and keys.size > 3

    expect reading.marking_rows_in(saved("out/answers.html")).map(row => row[0]) == ["3", "4", "6"]

    // The rest of the pupils' file is the same for any set, so no answer can be hidden there.
    expect saved("out/sheets.html").cut_text("<section>").0
      == booklet.bind("The Unlabeled Bottles", [])
  })
}

test "a set's first number makes it again" with scenarios {
  with_tool(() => {
    first = run_command("class --sheets 2 -o first")
    expect first.stdout.starts_with("Made 2 sheets of 5 bottles: puzzles ")
    seed = first.stdout.words().get(7) else panic("the number is printed")
    expect run_command("class --sheets 2 -s {seed} -o again").exit_code == 0
    for name in set_files { expect saved("first/{name}") == saved("again/{name}") }
  })
}

test "a refused table or command saves no set" with scenarios {
  with_tool(() => {
    expect run_command("class alike --sheets 2 -o out")
      == refusal(1, [acids_alike, waters_alike, advice])
    for sheets in ["", "--sheets 1", "--sheets 101", "--sheets -3", "--sheets many", "--sheets"] {
      outcome = run_command("class -n 5 -o out {sheets}")
      expect outcome.exit_code == 2 and outcome.stdout == "" and outcome.stderr.contains("--sheets")
    }

    for options in ["-n 2", "-n 17", "--seed=-1", "kitchen -n 4", "gone"] {
      expect run_command("class {options} --sheets 2 -o out")
        == run_command("make {options} -o out")
    }

    expect run_command("class kitchen -n 4 --sheets 2 -o out")
      == refusal(2, ["give a TABLE or --liquids, but not both (see --help)"])
    for name in set_files { expect read_file("out/{name}") is none }
  })
}
