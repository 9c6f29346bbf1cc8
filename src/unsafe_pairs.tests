// What the commands do with pairs that are marked unsafe, or that ought to be.
import server/scenarios { CommandResult, read_file, run_command, write_file }
import ./main { acids_alike, advice, expect_all_refuse, saved, saved_line, set_files, with_tool }
import ./reading { own_bottles }

const bleach = """
  liquids: vinegar, bleach, cabbage juice
  vinegar + bleach = "poisonous fumes"
  vinegar + cabbage juice = pink
  bleach + cabbage juice = pale yellow
  unsafe: vinegar + bleach
  """

const cleaners = """
  liquids: vinegar, baking soda water, cabbage juice, bleach, ammonia
  vinegar + baking soda water = bubbles
  vinegar + cabbage juice = pink
  vinegar + ammonia = warm
  cabbage juice + baking soda water = blue
  cabbage juice + ammonia = green
  cabbage juice + bleach = pale yellow
  bleach + vinegar = "poisonous fumes"
  bleach + ammonia = "poisonous fumes"
  otherwise = no change
  unsafe: bleach + vinegar
  unsafe: bleach + ammonia
  """

// A table that still needs a result for vinegar + bleach.
const juice = """
  liquids: vinegar, bleach, juice
  vinegar + juice = pink
  bleach + juice = yellow
  """

const add_the_mark = "to keep this mix out of the tubes, add the line unsafe: vinegar + bleach"

test "make and check accept a table with unsafe pairs" with scenarios {
  with_tool(() => {
    expect run_command("make - -s 1 -o out", input: bleach) == CommandResult {
      stdout: "Puzzle 1 has 3 bottles and 2 tubes.\nSaved puzzle.svg and key.svg in out\n",
    }

    marked_twice = """
      liquids: vinegar, baking soda water, cabbage juice, bleach
      Unsafe: BLEACH+Vinegar
      vinegar + baking soda water = bubbles
      vinegar + cabbage juice = pink
      vinegar + bleach = "poisonous fumes"
      unsafe: vinegar + bleach
      cabbage juice + baking soda water = blue
      cabbage juice + bleach = pale yellow
      otherwise = no change
      """
    expect run_command("make - -s 7 -o out", input: marked_twice) == CommandResult {
      stdout: "Puzzle 7 has 4 bottles and 2 tubes.\nSaved puzzle.svg and key.svg in out\n",
    }

    expect run_command("check -", input: cleaners.replace(`"poisonous fumes"`, "untested"))
      == CommandResult { stdout: "All 5 liquids can be told apart.\n" }
  })
}

test "no sheet or key of a set pictures an unsafe mix" with scenarios {
  with_tool(() => {
    write_file("cleaners.txt", cleaners)
    expect run_command("class cleaners.txt --sheets 6 -s 1 -o out") == CommandResult {
      stdout: "Made 6 sheets of 5 bottles: puzzles 1, 4, 6, 8, 11 and 14.\n{own_bottles}\n{saved_line}",
    }

    expect run_command("class cleaners.txt --sheets 30 -s 1 -o out").exit_code == 0
    expect not saved("out/keys.html").contains("fumes")
    for page in reading.pages_in(saved("out/sheets.html")) {
      expect page.count("fumes") == 4  // Each pair has two cells in the reference table.
    }

    unmarked = cleaners.replace("unsafe:", "#")
    expect run_command("class - --sheets 30 -s 1 -o plain", input: unmarked).exit_code == 0
    expect saved("plain/keys.html").contains("fumes")
    rows = reading.marking_rows_in(saved("out/answers.html"))
    expect reading.marking_rows_in(saved("plain/answers.html")) == rows and rows.size == 30
  })
}

test "class warns that a marked table's sheets can't share their bottles" with scenarios {
  with_tool(() => {
    table = "{juice}\nvinegar + bleach = \"fumes\"\nunsafe: vinegar + bleach\n"
    report = """
      Made 8 sheets of 3 bottles: puzzles 1, 9, 23, 25, 27, 33, 34 and 35.
      3 liquids allow only 6 answers, so some are repeated.
      {own_bottles}
      {saved_line}
      """
    expect run_command("class - --sheets 8 -s 1 -o out", input: table)
      == CommandResult { stdout: report }
    expect set_files.map(name => saved("out/{name}").count(own_bottles)) == [8, 1, 0]

    expect not run_command("make - -o out", input: table).stdout.contains(own_bottles)
    expect saved("out/puzzle.svg").count(own_bottles) == 1
  })
}

test "class warns about the bottles after all its other remarks" with scenarios {
  with_tool(() => {
    table = """
      liquids: vinegar, soda, bleach, juice
      vinegar + soda = pink
      vinegar + bleach = bubbles
      vinegar + juice = warm
      soda + bleach = no change
      soda + juice = pink
      bleach + juice = pink
      unsafe: vinegar + bleach
      """
    numbers = "1, 4, 8, 13, 18, 24, 26, 29, 30, 31, 35, 49, 60, 64, 65, 77, 111, 117, 119, 144, "
      + "152, 171, 193, 205 and 210"
    report = """
      Made 25 sheets of 4 bottles: puzzles {numbers}.
      4 liquids allow only 24 answers, so some are repeated.
      This table makes a hard puzzle, which needs some trial and error.
      {own_bottles}
      {saved_line}
      """
    expect run_command("class - --sheets 25 -s 1 -o out", input: table)
      == CommandResult { stdout: report }
  })
}

test "a mistaken unsafe line is reported" with scenarios {
  (table, message) = each(
    (
      bleach.replace(": vinegar + bleach", ": vinegar + blech"),
      "line 5: \"vinegar + blech\" isn't two of the listed liquids with a + between",
    ),
    ("{bleach}\nunsafe: bleach + bleach", "line 6: a mix needs two different liquids"),
    (bleach.replace("vinegar + bleach =", "#"), "no result is given for vinegar + bleach"),
  )
  with_tool(() => expect_all_refuse(table, 2, [message]))
}

test "a mark isn't lost after a comment with an unusual line break" with scenarios {
  with_tool(() => {
    pasted = "{juice}\notherwise = \"unsafe\"\n# careful\runsafe: vinegar + bleach\n"
    expect run_command("make - -s 1 -o out", input: pasted) == CommandResult {
      stdout: "Puzzle 1 has 3 bottles and 2 tubes.\nSaved puzzle.svg and key.svg in out\n",
    }

    table = """
      liquids: vinegar, ammonia, bleach, juice
      vinegar + bleach = "chlorine"
      ammonia + bleach = "chloramine"
      vinegar + ammonia = warm
      bleach + juice = yellow
      otherwise = no change
      # careful\runsafe: vinegar + bleach
      # this too\u{2028}unsafe: ammonia + bleach
      """
    outcome = run_command("check -", input: table)
    expect outcome.exit_code == 1 and outcome.stdout == ""
    expect outcome.stderr.lines()[0]
      == "bottles: no available test can tell vinegar and ammonia apart"
  })
}

test "a warning in quotes is refused until its pair is marked" with scenarios {
  words = each(`"do not mix"`, `warm "Fumes, DO NOT MIX!"`)
  with_tool(() => {
    table = "{juice}\nbleach + vinegar = {words}\n"
    expect_all_refuse(table, 2, [add_the_mark])

    for name in set_files + ["puzzle.svg", "key.svg"] { expect read_file("out/{name}") is none }
    expect run_command("make - -s 1 -o out", input: "{table}unsafe: vinegar + bleach").exit_code
      == 0
  })
}

test "a missing result and a missing mark are both reported" with scenarios {
  with_tool(() => {
    table = """
      liquids: vinegar, bleach, juice
      vinegar + bleach = "unsafe"
      vinegar + juice = pink
      """
    expect_all_refuse(table, 2, ["no result is given for bleach + juice", add_the_mark])
  })
}

test "liquids that only unsafe mixes could tell apart are refused" with scenarios {
  with_tool(() => {
    table = """
      liquids: vinegar, lemon juice, bleach
      vinegar + bleach = bubbles
      lemon juice + bleach = warm
      otherwise = no change
      unsafe: vinegar + bleach
      unsafe: lemon juice + bleach
      """
    expect_all_refuse(table, 1, [acids_alike, advice])
  })
}

test "a refusal names an unsafe pair whose result would help, but says not to mix it"
    with scenarios {
  (table, third) = each(
    (bleach.replace(`"poisonous fumes"`, "untested"), "cabbage juice"),
    ("{juice}\nvinegar + bleach = untested\nunsafe: bleach + vinegar\n", "juice"),
  )
  with_tool(() => {
    expect_all_refuse(table, 1, [
      "no available test can tell vinegar, bleach and {third} apart",
      "it may help to test vinegar + bleach",
      advice,
      "do not mix vinegar + bleach, which you marked unsafe, but look up what would be seen",
    ])
    expect run_command("check -", input: bleach).exit_code == 0
  })
}
