// What `make` and `class` do to the folder that they save in.
import file_details
import server/scenarios { CommandResult, read_file, run_command, write_file }
import ./invention { invent }
import ./key
import ./main { saved, set_files, with_tool }
import ./puzzles
import ./sheet

test "a long key is saved a page to a file, and the last line names them all" with scenarios {
  with_tool(() => {
    expect run_command("make -n 8 -s 3 -o out") == CommandResult {
      stdout: "Puzzle 3 has 8 bottles and 5 tubes.\nSaved puzzle.svg, key.svg and key-page-2.svg in out\n",
    }

    expect run_command("make -n 10 -s 1 -o out") == CommandResult {
      stdout: "Puzzle 1 has 10 bottles and 7 tubes.\nSaved puzzle.svg, key.svg, key-page-2.svg and key-page-3.svg in out\n",
    }

    expect key.draw(puzzles.make(invent(10, 1), 1)).map(page => page.xml())
      == ["key", "key-page-2", "key-page-3"].map(name => saved("out/{name}.svg"))
  })
}

test "a shorter key removes the pages of a longer one, and no other file" with scenarios {
  with_tool(() => {
    mine = [
      "key-2.svg", "key-page-2-old.svg", "key-page-02.svg", "key-page-+2.svg", "key-page-1.svg",
      "key-page-0.svg", "key-page--2.svg", "key-page-.svg", "key-page-2.svg.bak", "key-page-2",
      "my-key-page-2.svg", "2.svg", "key-page-5.svg/notes", "old/key-page-2.svg",
    ]
    for name in mine { write_file("out/{name}", name) }
    write_file("out/key-page-12.svg", "")  // The pages before it have been thrown away.

    expect run_command("make -n 10 -s 1 -o out").exit_code == 0
    expect run_command("make -n 8 -s 3 -o out").exit_code == 0
    expect saved("out/key-page-2.svg").contains(">Puzzle 3<")
    expect read_file("out/key-page-3.svg") is none and read_file("out/key-page-12.svg") is none

    expect run_command("make -n 6 -s 3 -o out") == CommandResult {
      stdout: "Puzzle 3 has 6 bottles and 4 tubes.\nSaved puzzle.svg and key.svg in out\n",
    }

    expect read_file("out/key-page-2.svg") is none
    for name in mine { expect saved("out/{name}") == name }
  })
}

test "a set replaces an earlier one, and class and make leave each other's files alone"
    with scenarios {
  with_tool(() => {
    others = ["puzzle.svg", "key.svg", "key-page-7.svg", "sheets.html.bak", "notes.html"]
    for name in others { write_file("out/{name}", name) }
    for options in ["--sheets 4 -s 9 -o out", "--sheets 2 -s 1 -o out", "--sheets 2 -s 1 -o new"] {
      expect run_command("class -n 3 {options}").exit_code == 0
    }

    for name in others { expect saved("out/{name}") == name }
    expect run_command("make -n 3 -o out").exit_code == 0
    for name in set_files { expect saved("out/{name}") == saved("new/{name}") }
  })
}

test "a link with a page's name doesn't get another file overwritten or removed" with scenarios {
  (make, class) = ("make -n 8 -s 3 -o out", "class -n 3 --sheets 2 -o out")
  (command, name, exit_code) = each(
    (make, "puzzle.svg", 2),
    (make, "key.svg", 2),
    (make, "key-page-2.svg", 2),
    (make, "key-page-3.svg", 0),  // This one is a leftover.
    (class, "sheets.html", 2),
    (class, "answers.html", 2),
    (class, "keys.html", 2),
  )
  with_tool(() => {
    write_file("out/notes", "mine")
    scenarios.main_host().run_function(() => {
      file_details.make_symlink("notes", "out/{name}") catch _ { panic("the link is made") }
    })

    expect run_command(command).exit_code == exit_code
    expect saved("out/notes") == "mine"
    expect read_file("out/key-page-3.svg") is none
  })
}

test "a sheet isn't saved if its key can't be" with scenarios {
  with_tool(() => {
    write_file("out/key.svg/in the way", "")
    expect run_command("make kitchen -o out").exit_code == 2
    expect read_file("out/puzzle.svg") is none

    write_file("long/key-page-2.svg/in the way", "")
    expect run_command("make -n 8 -s 3 -o long").exit_code == 2
    expect read_file("long/puzzle.svg") is none
  })
}

test "whatever fails, a new sheet is only ever beside its own whole key" with scenarios {
  puzzle = puzzles.make(invent(8, 3), 3)
  sheet_page = sheet.draw(puzzle.table, puzzle.tubes, 3).xml()
  key_pages = key.draw(puzzle).map(page => page.xml())
  names = ["key.svg", "key-page-2.svg", "key-page-3.svg", "key-page-4.svg"]
  with_tool(() => {
    for name in names { write_file("out/{name}", "old") }
    write_file("out/puzzle.svg", "old")
    write_file("out/key-2.svg", "mine")

    outcome = simulate(() => run_command("make -n 8 -s 3 -o out"))
    expect saved("out/key-2.svg") == "mine"
    if outcome.exit_code == 0 or saved("out/puzzle.svg") != "old" {
      expect saved("out/puzzle.svg") == sheet_page
      expect names.filter_map(name => read_file("out/{name}")) == key_pages
    }
  })
}

test "whatever fails, new sheets are only ever beside their own answers and keys" with scenarios {
  with_tool(() => {
    expect run_command("class -n 3 --sheets 2 -s 1 -o new").exit_code == 0
    for name in set_files { write_file("out/{name}", "old") }

    outcome = simulate(() => run_command("class -n 3 --sheets 2 -s 1 -o out"))
    if outcome.exit_code == 0 or saved("out/sheets.html") != "old" {
      for name in set_files { expect saved("out/{name}") == saved("new/{name}") }
    }
  })
}

test "two makes in one folder don't mix their pages" with scenarios {
  with_tool(() => scenarios.check_concurrent("make -n 8 -s 3 -o out", "make -n 3 -s 1 -o out"))
}

test "two sets in one folder don't mix their files" with scenarios {
  command = "class -n 3 --sheets 2 -o out"
  with_tool(() => scenarios.check_concurrent("{command} -s 1", "{command} -s 2"))
}

test "make works on a disk that has no locks" with scenarios {
  with_tool(() => {
    scenarios.main_host().edit_disk(disk => { disk.has_flock = false })
    expect run_command("make -n 3 -o out").exit_code == 0
  })
}
