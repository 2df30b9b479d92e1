// Tests the command itself, by running the real main on a simulated machine. A case about a rule of
// the language goes with that rule's other tests, and calls `printed` or `refusal`.
import server/scenarios { CommandResult, run_command, start_command }

const errand = `
  path dock - shelf
  stock shelf bolts 2
  robot ada at shelf { plan carry on goal fetch(Item) { pick Item; go dock } }
  ask ada fetch(bolts)
  at 4 stock shelf bolts 5
  `

fn with_tool(scene: fn()) {
  scenarios.run(main, autostart: false, files: [("errand.bots", errand)], scene)
}

fn outcome_of(command: Str, program: Str) -> CommandResult {
  var outcome = CommandResult {}
  with_tool(() => { outcome = run_command(command, input: program) })
  outcome
}

// What the command prints, given the program as its standard input. It has to succeed.
pub fn printed(command: Str, program: Str) -> Text {
  outcome = outcome_of(command, program)
  expect (outcome.exit_code, outcome.stderr) == (0, "")
  outcome.stdout
}

// What the command says of a program that it has to refuse before the run.
pub fn refusal(program: Str) -> Text {
  outcome = outcome_of("run -", program)
  expect (outcome.exit_code, outcome.stdout) == (1, "")
  outcome.stderr
}

test "run prints the trace and the ending" with scenarios {
  expected = `
    #1   t1   warehouse has stock(shelf, bolts, 2)
    #2   t1   operator  asks ada to fetch(bolts)
    #3   t1   ada       sees stock(shelf, bolts, 2)
    #4   t1   ada/1     takes on fetch(bolts)
    #5   t1   ada/1     chooses plan carry (line 3) for fetch(bolts)
    #6   t2   ada/1     picks up bolts
    #7   t3   ada       sees stock(shelf, bolts, 1)
    #8   t3   ada/1     moves to dock
    #9   t3   ada/1     achieves fetch(bolts)
    #10  t4   warehouse has stock(shelf, bolts, 5)

    At rest at tick 4.
    The warehouse has stock(shelf, bolts, 5).
    ada is at dock, holding bolts.
      It wrongly believes stock(shelf, bolts, 1).

    `

  with_tool(() => {
    expect run_command("run errand.bots") == CommandResult { stdout: expected }
    expect run_command("run -", input: errand) == CommandResult { stdout: expected }
  })
}

test "why explains one entry, and --why explains every deed" with scenarios {
  with_tool(() => {
    expect run_command("why errand.bots 8") == CommandResult {
      stdout: "        #8   t3   ada/1     moves to dock\n"
        + "because #5   t1   ada/1     chooses plan carry (line 3) for fetch(bolts)\n"
        + "because #4   t1   ada/1     takes on fetch(bolts)\n"
        + "because #2   t1   operator  asks ada to fetch(bolts)\n",
    }

    expect run_command("run errand.bots --why").stdout.count("because #2 ") == 2
    expect run_command("why errand.bots 11") == CommandResult {
      exit_code: 2,
      stderr: "robots: there's no entry #11: the trace ends at #10, after tick 4\n",
    }
  })
}

test "--why prints below a deed just what why prints below it" with scenarios {
  with_tool(() => {
    whole = run_command("run errand.bots --why").stdout
    for number in [6, 8] {
      lines = copy run_command("why errand.bots {number}").stdout.lines().map(line => "{line}")
      expect whole.contains("{lines[0].trim()}\n     {lines[1..].join("\n     ")}\n#{number + 1} ")
    }
  })
}

test "a run that's cut short says what's unfinished" with scenarios {
  with_tool(() => {
    expect run_command("run errand.bots --ticks 1").stdout.ends_with(`
      Stopped after tick 1, before coming to rest. --ticks runs it for longer.
      The warehouse has stock(shelf, bolts, 2).
      ada is at shelf.
        ada/1 is at line 3 for fetch(bolts).

      `)
  })
}

test "the ending says what each intention awaits, and which blockages are only believed"
    with scenarios {
  program = `
    path dock - lane - loft - roof
    robot ada at dock {
      plan hog on goal hog { go dock; start idle }
      plan idle on goal idle { wait until never }
      plan walk on goal walk { go lane }
    }
    block loft; block roof; tell ada blocked(loft); tell ada blocked(roof)
    ask ada hog; ask ada walk
    at 9 unblock roof; at 9 ask ada idle; at 9 ask ada idle
    `

  with_tool(() => {
    expect run_command("run - --ticks 9", input: program).stdout.ends_with(`
      ada is at dock.
        ada/1 awaits the subgoals that it started for hog.
        ada/2 awaits the body for walk.
        ada/3 is at line 4 for idle.
        ada/4 is at line 4 for idle.
        ada/5 has no plan yet for idle.
        It wrongly believes blocked(roof).

      `)
  })
}

test "a run that's cut short prints its trace so far, and then each intention" with scenarios {
  program = `
    path dock - aisle
    robot ada at dock {
      plan guard on goal guard { go dock; start listen }
      plan listen on goal listen { wait until relieved }
      plan walk on goal walk { go aisle }
    }
    ask ada guard; ask ada walk
    at 8 ask ada listen; at 8 ask ada listen
    `

  expect printed("run - --ticks 8", program) == `
    #1   t1   operator  asks ada to guard
    #2   t1   operator  asks ada to walk
    #3   t1   ada/1     takes on guard
    #4   t1   ada/2     takes on walk
    #5   t1   ada/1     chooses plan guard (line 3) for guard
    #6   t2   ada/2     chooses plan walk (line 5) for walk
    #7   t3   ada/1     is already at dock
    #8   t4   ada/3     takes on the subgoal listen
    #9   t5   ada/3     chooses plan listen (line 4) for listen
    #10  t8   operator  asks ada to listen
    #11  t8   operator  asks ada to listen
    #12  t8   ada/4     takes on listen
    #13  t8   ada/5     takes on listen
    #14  t8   ada/4     chooses plan listen (line 4) for listen

    Stopped after tick 8, before coming to rest. --ticks runs it for longer.
    ada is at dock.
      ada/1 awaits the subgoals that it started for guard.
      ada/2 awaits the body for walk.
      ada/3 is at line 4 for listen.
      ada/4 is at line 4 for listen.
      ada/5 has no plan yet for listen.

    `
}

test "a mistake that shows at run time is reported after what led to it" with scenarios {
  program = `
    path dock
    robot ada at dock { plan count on goal count(N) if N > 0 {} }
    ask ada count(sheep)
    `

  with_tool(() => {
    expect run_command("run -", input: program) == CommandResult {
      exit_code: 1,
      stdout: "#1   t1   operator  asks ada to count(sheep)\n"
        + "#2   t1   ada/1     takes on count(sheep)\n",
      stderr: "robots: -:2: sheep isn't a number\n",
    }

    expect run_command("why - 2", input: program).exit_code == 0
    expect run_command("why - 3", input: program).exit_code == 1
  })
}

test "a mistake in a step stops the run there, with no ending" with scenarios {
  program = `
    path dock
    robot ada at dock { plan count on goal count(N) { tell operator next(N + 1) } }
    ask ada count(2)
    at 4 ask ada count(many)
    `

  stdout = `
    #1   t1   operator  asks ada to count(2)
    #2   t1   ada/1     takes on count(2)
    #3   t1   ada/1     chooses plan count (line 2) for count(2)
    #4   t2   ada/1     tells operator next(3)
    #5   t2   ada/1     achieves count(2)
    #6   t4   operator  asks ada to count(many)
    #7   t4   ada/2     takes on count(many)
    #8   t4   ada/2     chooses plan count (line 2) for count(many)

    `

  stderr = "robots: -:2: many isn't a number\n"
  with_tool(() => {
    expect run_command("run -", input: program) == CommandResult { exit_code: 1, stdout, stderr }
  })
}

test "each way to go wrong has its exit code" with scenarios {
  with_tool(() => {
    expect run_command("run -", input: "\nblock dock")
      == CommandResult { exit_code: 1, stderr: "robots: -:2: no path has a place called dock\n" }
    expect run_command("run x")
      == CommandResult { exit_code: 2, stderr: "robots: \"x\": no such file or folder\n" }
    expect run_command("run errand.bots --ticks -1").exit_code == 2
    expect run_command("--help").stdout.contains("usage")
  })
}

test "a reader that goes away ends the tool with 141" with scenarios {
  with_tool(() => {
    process = start_command("run errand.bots")
    process.close_output()
    expect process.wait_for_exit(1m) == 141
  })
}
