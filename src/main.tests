// These tests run the real main on a simulated machine.
import server/scenarios { CommandResult, run_command, start_command }

const errand = `
  path dock - shelf
  stock shelf bolts 2
  robot ada at shelf { plan carry on goal fetch(Item) { pick Item; go dock } }
  ask ada fetch(bolts)
  at 4 stock shelf bolts 5
  `

fn with_tool(scene: fn()) {
  scenarios.run(main, autostart: false, files: [("errand.bots", errand)], scene)
}

fn outcome_of(command: Str, program: Str) -> CommandResult {
  var outcome = CommandResult {}
  with_tool(() => { outcome = run_command(command, input: program) })
  outcome
}

// What the command prints, given the program as its standard input. It has to succeed.
pub fn printed(command: Str, program: Str) -> Text {
  outcome = outcome_of(command, program)
  expect (outcome.exit_code, outcome.stderr) == (0, "")
  outcome.stdout
}

// What the command says of a program that it has to refuse before the run.
pub fn refusal(program: Str) -> Text {
  outcome = outcome_of("run -", program)
  expect (outcome.exit_code, outcome.stdout) == (1, "")
  outcome.stderr
}

test "run prints the trace and the ending" with scenarios {
  expected = `
    #1   t1   warehouse has stock(shelf, bolts, 2)
    #2   t1   operator  asks ada to fetch(bolts)
    #3   t1   ada       sees stock(shelf, bolts, 2)
    #4   t1   ada/1     takes on fetch(bolts)
    #5   t1   ada/1     chooses plan carry (line 3) for fetch(bolts)
    #6   t2   ada/1     picks up bolts
    #7   t3   ada       sees stock(shelf, bolts, 1)
    #8   t3   ada/1     moves to dock
    #9   t3   ada/1     achieves fetch(bolts)
    #10  t4   warehouse has stock(shelf, bolts, 5)

    At rest at tick 4.
    The warehouse has stock(shelf, bolts, 5).
    ada is at dock, holding bolts.
      It wrongly believes stock(shelf, bolts, 1).

    `

  with_tool(() => {
    expect run_command("run errand.bots") == CommandResult { stdout: expected }
    expect run_command("run -", input: errand) == CommandResult { stdout: expected }
  })
}

test "why explains one entry, and --why explains every deed" with scenarios {
  with_tool(() => {
    expect run_command("why errand.bots 8") == CommandResult {
      stdout: "        #8   t3   ada/1     moves to dock\n"
        + "because #5   t1   ada/1     chooses plan carry (line 3) for fetch(bolts)\n"
        + "because #4   t1   ada/1     takes on fetch(bolts)\n"
        + "because #2   t1   operator  asks ada to fetch(bolts)\n",
    }

    expect run_command("run errand.bots --why").stdout.count("because #2 ") == 2
    expect run_command("why errand.bots 11") == CommandResult {
      exit_code: 2,
      stderr: "robots: there's no entry #11: the trace ends at #10, after tick 4\n",
    }
  })
}

test "--why prints below a deed just what why prints below it" with scenarios {
  with_tool(() => {
    whole = run_command("run errand.bots --why").stdout
    for number in [6, 8] {
      lines = copy run_command("why errand.bots {number}").stdout.lines().map(line => "{line}")
      expect whole.contains("{lines[0].trim()}\n     {lines[1..].join("\n     ")}\n#{number + 1} ")
    }
  })
}

test "a run that's cut short says what's unfinished" with scenarios {
  with_tool(() => {
    expect run_command("run errand.bots --ticks 1").stdout.ends_with(`
      Stopped after tick 1, before coming to rest. --ticks runs it for longer.
      The warehouse has stock(shelf, bolts, 2).
      ada is at shelf.
        ada/1 is at line 3 for fetch(bolts).

      `)
  })
}

test "the ending says what each intention awaits, and which blockages are only believed"
    with scenarios {
  program = `
    path dock - lane - loft - roof
    robot ada at dock {
      plan hog on goal hog { go dock; start idle }
      plan idle on goal idle { wait until never }
      plan walk on goal walk { go lane }
    }
    block loft; block roof; tell ada blocked(loft); tell ada blocked(roof)
    ask ada hog; ask ada walk
    at 9 unblock roof; at 9 ask ada idle; at 9 ask ada idle
    `

  with_tool(() => {
    expect run_command("run - --ticks 9", input: program).stdout.ends_with(`
      ada is at dock.
        ada/1 awaits the subgoals that it started for hog.
        ada/2 awaits the body for walk.
        ada/3 is at line 4 for idle.
        ada/4 is at line 4 for idle.
        ada/5 has no plan yet for idle.
        It wrongly believes blocked(roof).

      `)
  })
}

test "a run that's cut short prints its trace so far, and then each intention" with scenarios {
  program = `
    path dock - aisle
    robot ada at dock {
      plan guard on goal guard { go dock; start listen }
      plan listen on goal listen { wait until relieved }
      plan walk on goal walk { go aisle }
    }
    ask ada guard; ask ada walk
    at 8 ask ada listen; at 8 ask ada listen
    `

  expect printed("run - --ticks 8", program) == `
    #1   t1   operator  asks ada to guard
    #2   t1   operator  asks ada to walk
    #3   t1   ada/1     takes on guard
    #4   t1   ada/2     takes on walk
    #5   t1   ada/1     chooses plan guard (line 3) for guard
    #6   t2   ada/2     chooses plan walk (line 5) for walk
    #7   t3   ada/1     is already at dock
    #8   t4   ada/3     takes on the subgoal listen
    #9   t5   ada/3     chooses plan listen (line 4) for listen
    #10  t8   operator  asks ada to listen
    #11  t8   operator  asks ada to listen
    #12  t8   ada/4     takes on listen
    #13  t8   ada/5     takes on listen
    #14  t8   ada/4     chooses plan listen (line 4) for listen

    Stopped after tick 8, before coming to rest. --ticks runs it for longer.
    ada is at dock.
      ada/1 awaits the subgoals that it started for guard.
      ada/2 awaits the body for walk.
      ada/3 is at line 4 for listen.
      ada/4 is at line 4 for listen.
      ada/5 has no plan yet for listen.

    `
}

test "a mistake that shows at run time is reported after what led to it" with scenarios {
  program = `
    path dock
    robot ada at dock { plan count on goal count(N) if N > 0 {} }
    ask ada count(sheep)
    `

  with_tool(() => {
    expect run_command("run -", input: program) == CommandResult {
      exit_code: 1,
      stdout: "#1   t1   operator  asks ada to count(sheep)\n"
        + "#2   t1   ada/1     takes on count(sheep)\n",
      stderr: "robots: -:2: sheep isn't a number\n",
    }

    expect run_command("why - 2", input: program).exit_code == 0
    expect run_command("why - 3", input: program).exit_code == 1
  })
}

test "a mistake in a step stops the run there, with no ending" with scenarios {
  program = `
    path dock
    robot ada at dock { plan count on goal count(N) { tell operator next(N + 1) } }
    ask ada count(2)
    at 4 ask ada count(many)
    `

  stdout = `
    #1   t1   operator  asks ada to count(2)
    #2   t1   ada/1     takes on count(2)
    #3   t1   ada/1     chooses plan count (line 2) for count(2)
    #4   t2   ada/1     tells operator next(3)
    #5   t2   ada/1     achieves count(2)
    #6   t4   operator  asks ada to count(many)
    #7   t4   ada/2     takes on count(many)
    #8   t4   ada/2     chooses plan count (line 2) for count(many)

    `

  stderr = "robots: -:2: many isn't a number\n"
  with_tool(() => {
    expect run_command("run -", input: program) == CommandResult { exit_code: 1, stdout, stderr }
  })
}

test "each way to go wrong has its exit code" with scenarios {
  with_tool(() => {
    expect run_command("run -", input: "\nblock dock")
      == CommandResult { exit_code: 1, stderr: "robots: -:2: no path has a place called dock\n" }
    expect run_command("run x")
      == CommandResult { exit_code: 2, stderr: "robots: \"x\": no such file or folder\n" }
    expect run_command("run errand.bots --ticks -1").exit_code == 2
    expect run_command("--help").stdout.contains("usage")
  })
}

test "a reader that goes away ends the tool with 141" with scenarios {
  with_tool(() => {
    process = start_command("run errand.bots")
    process.close_output()
    expect process.wait_for_exit(1m) == 141
  })
}

test "an order that's called away between its steps walks back to put its goods down"
    with scenarios {
  program = `
    path shelf - aisle - dock
    path aisle - exit
    stock shelf bolts 3
    robot ada at dock {
      priority 9 plan flee on belief alarm { go exit; wait until not alarm }
      plan fill on goal order { achieve fetch; put bolts }
      plan get on goal fetch { go shelf; pick bolts; go dock }
    }
    ask ada order
    at 8 tell ada alarm
    at 20 tell ada not alarm
    `

  stdout = `
    #1   t1   warehouse has stock(shelf, bolts, 3)
    #2   t1   operator  asks ada to order
    #3   t1   ada/1     takes on order
    #4   t1   ada/1     chooses plan fill (line 6) for order
    #5   t2   ada/1     takes on the subgoal fetch
    #6   t3   ada/1     chooses plan get (line 7) for fetch
    #7   t4   ada/1     moves to aisle
    #8   t5   ada/1     moves to shelf
    #9   t6   ada       sees stock(shelf, bolts, 3)
    #10  t6   ada/1     picks up bolts
    #11  t7   ada       sees stock(shelf, bolts, 2)
    #12  t7   ada/1     moves to aisle
    #13  t8   operator  tells ada alarm
    #14  t8   ada       hears alarm from operator
    #15  t8   ada/2     starts its reaction to alarm
    #16  t8   ada/1     moves to dock
    #17  t8   ada/1     achieves fetch
    #18  t9   ada/2     chooses plan flee (line 5) for its reaction to alarm
    #19  t10  ada/2     moves to aisle
    #20  t11  ada/2     moves to exit
    #21  t20  operator  tells ada not alarm
    #22  t20  ada       hears not alarm from operator
    #23  t20  ada/2     finds that the condition on line 5 holds
    #24  t20  ada/2     finishes its reaction to alarm
    #25  t21  ada/1     moves to aisle
    #26  t22  ada/1     moves to dock
    #27  t23  ada/1     resumes order
    #28  t24  ada/1     puts down bolts
    #29  t24  ada/1     achieves order
    #30  t25  ada       sees stock(dock, bolts, 1)

    At rest at tick 25.
    The warehouse has stock(shelf, bolts, 2).
    The warehouse has stock(dock, bolts, 1).
    ada is at dock.

    `

  with_tool(() => {
    expect run_command("run -", input: program) == CommandResult { stdout }
  })
}

test "an order that has lent the body is called away too" with scenarios {
  program = `
    path shelf - aisle - dock
    path aisle - exit
    stock dock bolts 3
    robot ada at dock {
      priority 9 plan flee on belief alarm { go exit; wait until not alarm }
      plan fill on goal order { pick bolts; start scan; wait until scanned; drop scan; put bolts }
      exclusive plan hold on goal scan { wait until never }
    }
    ask ada order
    at 8 tell ada alarm
    at 14 tell ada scanned
    at 20 tell ada not alarm
    `

  stdout = `
    #1   t1   warehouse has stock(dock, bolts, 3)
    #2   t1   operator  asks ada to order
    #3   t1   ada       sees stock(dock, bolts, 3)
    #4   t1   ada/1     takes on order
    #5   t1   ada/1     chooses plan fill (line 6) for order
    #6   t2   ada/1     picks up bolts
    #7   t3   ada       sees stock(dock, bolts, 2)
    #8   t3   ada/2     takes on the subgoal scan
    #9   t4   ada/2     chooses plan hold (line 7) for scan
    #10  t8   operator  tells ada alarm
    #11  t8   ada       hears alarm from operator
    #12  t8   ada/3     starts its reaction to alarm
    #13  t8   ada/3     chooses plan flee (line 5) for its reaction to alarm
    #14  t9   ada/3     interrupts ada/2
    #15  t9   ada/3     moves to aisle
    #16  t10  ada/3     moves to exit
    #17  t14  operator  tells ada scanned
    #18  t14  ada       hears scanned from operator
    #19  t14  ada/1     finds that the condition on line 6 holds
    #20  t15  ada/1     decides to drop scan
    #21  t15  ada/2     drops scan
    #22  t20  operator  tells ada not alarm
    #23  t20  ada       hears not alarm from operator
    #24  t20  ada/3     finds that the condition on line 5 holds
    #25  t20  ada/3     finishes its reaction to alarm
    #26  t21  ada/1     moves to aisle
    #27  t22  ada/1     moves to dock
    #28  t23  ada/1     resumes order
    #29  t24  ada/1     puts down bolts
    #30  t24  ada/1     achieves order
    #31  t25  ada       sees stock(dock, bolts, 3)

    At rest at tick 25.
    The warehouse has stock(dock, bolts, 3).
    ada is at dock.

    `

  with_tool(() => {
    expect run_command("run -", input: program) == CommandResult { stdout }
  })
}

test "an order that's interrupted on its way back keeps the first place" with scenarios {
  program = `
    path shelf - aisle - dock
    path aisle - exit
    stock shelf bolts 3
    robot ada at dock {
      priority 9 plan flee on belief alarm { go exit; wait until not alarm }
      plan fill on goal order { achieve fetch; put bolts }
      plan get on goal fetch { go shelf; pick bolts; go dock }
    }
    ask ada order
    at 8 tell ada alarm
    at 20 tell ada not alarm
    at 21 tell ada alarm
    at 30 tell ada not alarm
    `

  stdout = `
    #1   t1   warehouse has stock(shelf, bolts, 3)
    #2   t1   operator  asks ada to order
    #3   t1   ada/1     takes on order
    #4   t1   ada/1     chooses plan fill (line 6) for order
    #5   t2   ada/1     takes on the subgoal fetch
    #6   t3   ada/1     chooses plan get (line 7) for fetch
    #7   t4   ada/1     moves to aisle
    #8   t5   ada/1     moves to shelf
    #9   t6   ada       sees stock(shelf, bolts, 3)
    #10  t6   ada/1     picks up bolts
    #11  t7   ada       sees stock(shelf, bolts, 2)
    #12  t7   ada/1     moves to aisle
    #13  t8   operator  tells ada alarm
    #14  t8   ada       hears alarm from operator
    #15  t8   ada/2     starts its reaction to alarm
    #16  t8   ada/1     moves to dock
    #17  t8   ada/1     achieves fetch
    #18  t9   ada/2     chooses plan flee (line 5) for its reaction to alarm
    #19  t10  ada/2     moves to aisle
    #20  t11  ada/2     moves to exit
    #21  t20  operator  tells ada not alarm
    #22  t20  ada       hears not alarm from operator
    #23  t20  ada/2     finds that the condition on line 5 holds
    #24  t20  ada/2     finishes its reaction to alarm
    #25  t21  operator  tells ada alarm
    #26  t21  ada       hears alarm from operator
    #27  t21  ada/3     starts its reaction to alarm
    #28  t21  ada/1     moves to aisle
    #29  t22  ada/3     chooses plan flee (line 5) for its reaction to alarm
    #30  t23  ada/3     interrupts ada/1
    #31  t23  ada/3     moves to exit
    #32  t30  operator  tells ada not alarm
    #33  t30  ada       hears not alarm from operator
    #34  t30  ada/3     finds that the condition on line 5 holds
    #35  t30  ada/3     finishes its reaction to alarm
    #36  t31  ada/1     moves to aisle
    #37  t32  ada/1     moves to dock
    #38  t33  ada/1     resumes order
    #39  t34  ada/1     puts down bolts
    #40  t34  ada/1     achieves order
    #41  t35  ada       sees stock(dock, bolts, 1)

    At rest at tick 35.
    The warehouse has stock(shelf, bolts, 2).
    The warehouse has stock(dock, bolts, 1).
    ada is at dock.

    `

  with_tool(() => {
    expect run_command("run -", input: program) == CommandResult { stdout }
  })
}
