import server/scenarios { run_command }

test "the game ends quietly at QUIT, or at the end of the input" with scenarios {
  scenarios.run(main, autostart: false, () => {
    silent = run_command("")
    expect silent.exit_code == 0 and silent.stdout.starts_with("BLESS YOU, WHOEVER YOU ARE\n")
    quit = run_command("", input: "quit\nwait\n")
    expect quit.exit_code == 0 and quit.stdout.ends_with("your ears.\n\n")
  })
}

test "the example in README.md gets a chore done" with scenarios {
  scenarios.run(main, autostart: false, () => {
    played = run_command("--seed 1", input: "maud, unblock the chimney\nhead\nlist\n").stdout
    expect played.contains("Which half of Aunt Maud do you mean?\n  1. The HEAD, on Pip's body")
    expect played.contains("Maud-on-Pip goes up the kitchen chimney like a duchess")
    expect played.contains("[x] unblock the chimney")
  })
}

test "a seed repeats an afternoon, and has to be a number" with scenarios {
  scenarios.run(main, autostart: false, () => {
    input = "wait\n".repeat(30)
    expect run_command("--seed 7", input: input) == run_command("--seed 7", input: input)
    expect run_command("--seed 7", input: input) != run_command("--seed 8", input: input)
    expect run_command("--seed cake").exit_code == 2
  })
}

test "Thursday has its own prologue, which warns of the net" with scenarios {
  scenarios.run(main, autostart: false, () => {
    thursday = run_command("--thursday --seed 1")
    expect thursday.exit_code == 0
      and thursday.stdout.starts_with("BLESS YOU, WHOEVER YOU ARE: THURSDAY\n")
    expect thursday.stdout.contains("keep out of the net")
    expect thursday == run_command("--seed 1 --thursday")
  })
}
