// What the commands say about liquids that can't be told apart.
import server/scenarios { CommandResult, read_file, run_command }
import ./main {
  acids_alike, acids_and_waters, advice, expect_all_refuse, refusal, waters_alike, with_tool,
}
import ./model { kitchen }

test "check accepts a good table, and names the liquids that can't be told apart" with scenarios {
  with_tool(() => {
    expect run_command("check kitchen")
      == CommandResult { stdout: "All 6 liquids can be told apart.\n" }
    expect run_command("check alike") == refusal(1, [acids_alike, waters_alike, advice])
  })
}

test "liquids that can't be told apart are reported in place of a puzzle" with scenarios {
  with_tool(() => {
    expect run_command("make alike -o out") == refusal(1, [acids_alike, waters_alike, advice])
    expect read_file("out/puzzle.svg") is none
    expect read_file("out/key.svg") is none
  })
}

test "two groups are reported apart, even if they can only be swapped together" with scenarios {
  with_tool(() => {
    table = """
      liquids: dew, sap, tea, brine
      dew + sap = red
      sap + tea = blue
      tea + brine = red
      otherwise = no change
      """
    expect_all_refuse(table, 1, [
      "no available test can tell dew and brine apart",
      "no available test can tell sap and tea apart",
      advice,
    ])
  })
}

test "a refusal names the untested pair behind it, just before its advice" with scenarios {
  with_tool(() => {
    table = kitchen.replace("soda water = blue", "soda water = untested")
    expect_all_refuse(table, 1, [
      "no available test can tell baking soda water and washing soda water apart",
      "it may help to test baking soda water + red cabbage juice",
      advice,
    ])
  })
}

test "untested pairs are named in the order of the list of liquids" with scenarios {
  with_tool(() => {
    table = """
      liquids: water, vinegar, soda, brine, dye, milk, soap
      vinegar + soda = bubbles
      vinegar + dye = pink
      vinegar + milk = white clumps
      soda + dye = blue
      milk + dye = purple
      soap + dye = green
      soap + water = foam
      soap + brine = foam
      brine + water = untested
      soda + milk = untested
      milk + brine = untested
      dye + water = untested
      otherwise = no change
      """
    outcome = run_command("make - -s 1 -o out", input: table)
    expect outcome.exit_code == 1 and outcome.stdout == ""
    expect outcome.stderr.lines()
      .has("bottles: it may help to test water + brine, water + dye, brine + milk")
  })
}

test "a refusal doesn't suggest mixing two liquids that make up a whole group" with scenarios {
  with_tool(() => {
    expect run_command("check -", input: "{acids_and_waters}\nsalt water + water = untested")
      == refusal(1, [acids_alike, waters_alike, advice])
  })
}
