// What the commands make of a table as a teacher types it. table_file.tests has the finer points.
import server/scenarios { CommandResult, run_command, write_file }
import ./main { acids_alike, advice, expect_all_refuse, refusal, with_tool }

test "a table that can't be read" with scenarios {
  with_tool(() => {
    expect run_command("check gone") == refusal(2, ["\"gone\": no such file or folder"])
    expect run_command("check -", input: "liquids: a, b")
      == refusal(2, ["no result is given for a + b"])
    write_file("latin", [u8(0xe9)])
    expect run_command("check latin") == refusal(2, ["save the table as UTF-8 text"])
  })
}

test "a line's number counts every kind of break" with scenarios {
  with_tool(() => {
    table = "# one\r\n# two\rliquids: vinegar, bleach, juice\u{b}vinegar + juice = pink\u{c}"
      + "bleach + juice = yellow\u{85}# six\u{2028}otherwise = \"fumes\"\u{2029}"
      + "unsafe: vinegar + blech\n"
    outcome = run_command("check -", input: table)
    expect outcome.exit_code == 2 and outcome.stderr.starts_with("bottles: line 8: ")
  })
}

test "a comment after the liquids doesn't become part of a name" with scenarios {
  with_tool(() => {
    table = """
      # Monday's lesson
      liquids: vinegar, soda, dye, water # from the tap
      vinegar + soda = bubbles
      vinegar + dye = pink
      soda + dye = blue
      otherwise = no change
      """
    expect_all_refuse(table, 2, ["line 2: a comment needs a line of its own"])
  })
}

test "a name may have a # in a word, and a note may have one anywhere" with scenarios {
  with_tool(() => {
    table = """
      liquids: vinegar, soda, indicator #2
      vinegar + soda = bubbles
      vinegar + indicator #2 = pink "like card # 4"
      soda + indicator #2 = blue
      """
    expect run_command("check -", input: table)
      == CommandResult { stdout: "All 3 liquids can be told apart.\n" }
  })
}

// Makes a puzzle in which only these two results could tell vinegar from lemon juice.
fn make_with(one: Str, other: Str) -> CommandResult {
  mixes = "vinegar + soda = {one}\nlemon juice + soda = {other}\notherwise = red"
  run_command("make - -o out", input: "liquids: vinegar, lemon juice, soda\n{mixes}")
}

test "a puzzle doesn't turn on which hyphen or apostrophe was typed" with scenarios {
  with_tool(() => {
    refused = refusal(1, [acids_alike, advice])
    expect make_with(`"egg-like smell"`, "\"egg\u{2011}like smell\"") == refused
    expect make_with(`"it's hot"`, "\"it\u{2019}s hot\"") == refused
  })
}

test "\"no change\" may be typed with its quotes, as the hint shows it" with scenarios {
  with_tool(() => {
    expect make_with("", "no change").stderr.ends_with("or write \"no change\"\n")
    expect make_with(`"no change"`, "no change") == refusal(1, [acids_alike, advice])
  })
}

test "a quoted shade after a color doesn't make two results the same" with scenarios {
  with_tool(() => {
    table = """
      liquids: luminol, tonic, peroxide
      luminol + peroxide = blue glows "light"
      tonic + peroxide = "light" blue glows
      luminol + tonic = no change
      """
    expect run_command("check -", input: table)
      == CommandResult { stdout: "All 3 liquids can be told apart.\n" }
  })
}

test "a quoted shade joins a color across a filler word, but not across an effect" with scenarios {
  with_tool(() => {
    table = """
      liquids: vinegar, lemon juice, lime juice, dye
      vinegar + dye = "fizzes, deep" and red
      lemon juice + dye = dark red with bubbles
      lime juice + dye = "deep" fizzes red
      otherwise = no change
      """
    expect_all_refuse(table, 1, [acids_alike, advice])
  })
}
