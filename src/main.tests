// These tests run the real main on a simulated machine.
import codec
import sha256
import server/scenarios { CommandResult, run_command }

const ridge: [u8] = embed "../examples/ridge.txt"
const opening = "tablets ann bo\nrow A A B\n"

fn with_tool(scene: fn()) { scenarios.run(main, autostart: false, files: [], scene) }

fn map_in(output: Str) -> Text {
  output.cut_text("The map on").1 else panic("a map was shown")
}

test "the seed changes the faults, but never the map that they end in" with scenarios {
  with_tool(() => {
    first = run_command("", input: ridge)
    expect first == run_command("--seed 1", input: ridge)
    expect first.stdout.contains("4. ann1a+bo1b: 4 cells, 4 treated (0 planted, 4 thinned)\n")
    expect first.stdout.contains("3. ann1b+bo1b+cy1@e1: 10 cells, 10 treated (4 planted, 10 ")

    others = [2, 3, -4].map(seed => run_command("--seed={seed}", input: ridge).stdout)
    expect others.any(output => output != first.stdout)
    expect others.all(output => map_in(output) == map_in(first.stdout))
  })
}

test "each step says what happened" with scenarios {
  script = "ann: plant B\nann: crash\nbo: crash during thin A\nsync for 1\nsync\n"
  with_tool(() => {
    expect run_command("", input: opening + script).stdout.lines() == [
      "ann1: ann planted B (1 cell)",
      "ann crashes, and restarts with 1 entry",
      "bo crashes while saving, and the edit is lost",
      "sync ann, bo: cut short after 1 tick (3 sent, 0 lost, 0 repeated, 0 crashes)",
      "sync ann, bo: agreed after 1 tick (3 sent, 0 lost, 0 repeated, 0 crashes)",
    ]
  })
}

test "a forester can only use the stands on their own tablet" with scenarios {
  with_tool(() => {
    expect run_command("", input: opening + "ann: split A a1\nbo: plant ann1a\nbo: show")
      == CommandResult {
        exit_code: 1,
        stdout: "ann1: ann split A into ann1a, ann1b\n",
        stderr: "stands: line 4: there's no stand called ann1a on this tablet\n",
      }
  })
}

test "show prints the map of the tablet that was asked" with scenarios {
  (tablet, heading, stands) = each(
    ("ann", "ann's tablet, from 2 entries", "1 │1^ │2. │3. │"),
    ("bo", "bo's tablet, from 1 entry", "1 │1.   .   . │"),
  )
  script = "ann: split A a1\nann: plant ann1a\nbo: combine A B\n{tablet}: show\n"
  with_tool(() => {
    lines = map_in(run_command("", input: opening + script).stdout).lines()
    expect lines[0].trim() == heading and lines[4] == stands
  })
}

test "a script that can't be read isn't started" with scenarios {
  with_tool(() => {
    expect run_command("", input: opening + "ann: plant A\ncy: show")
      == CommandResult { exit_code: 1, stderr: "stands: line 4: there's no tablet called cy\n" }
    expect run_command("x")
      == CommandResult { exit_code: 2, stderr: "stands: \"x\": no such file or folder\n" }
    expect run_command("--help").stdout.contains("usage")
  })
}

test "a damaged script is played or refused, without a panic" (position: u16, new_byte: u8?) {
  var input = copy ridge
  index = Int(position) % input.size
  if new_byte is some(byte) { input[index] = byte } else { input.truncate(index) }
  play(parse(input.utf8_lossy()), 1, _ => {}) catch BadLine(bad) { expect bad.number >= 1 }
}

test "after an improvised season and a sync, every tablet prints the same report" with scenarios {
  crew = each("ann", "ann bo cy")
  shows = crew.words().map(name => "{name}: show\n").join("")
  script =
    "tablets {crew}\nrow A A A B\nrow A A A B\nfaults loss 40 crash 20\nimprovise 80\nsync\n{shows}"
  with_tool(() => {
    result = run_command("--seed {each(0..5)}", input: script)
    reports = result.stdout.split_text("The map on ")
      .list()[1..]
      .map(report => copy (report.cut('\'').1 else "").trim())
    expect result.exit_code == 0 and reports.size == crew.words().count()
    expect reports.all(report => report == reports[0] and report.contains("surveyed"))
  })
}

// The digests are of what the program printed before it had dates, strikes or a ledger.
test "an improvised season with many torn writes prints what it always has" with scenarios {
  (seed, digest) = each((1, "4838109ea05ca6c9"), (2, "1a697bb80e309e7d"), (3, "276048a05d568e12"))
  script = "tablets ann bo cy\nrow A A A B\nrow A A A B\n"
    + "faults loss 20 crash 40\nimprovise 400\nsync\nann: show\n"
  with_tool(() => {
    printed = run_command("--seed {seed}", input: script).stdout
    expect codec.hex(sha256.sha256(printed)).starts_with(digest)
  })
}

test "work on marked cells is refused if none of them is in the stand" with scenarios {
  with_tool(() => {
    expect run_command("", input: opening + "ann: thin A b1:c1\nann: thin A c1 on 2026-06-01\n")
      == CommandResult {
        exit_code: 1,
        stdout: "ann1: ann thinned A (1 cell)\n",
        stderr: "stands: line 4: none of those cells is in A\n",
      }
  })
}

test "a script with a day that never was isn't started" with scenarios {
  script = "ann: plant A on 2026-02-28\nann: plant B on 2026-02-29\n"
  with_tool(() => {
    expect run_command("", input: opening + script) == CommandResult {
      exit_code: 1,
      stderr: "stands: line 4: 2026-02-29 isn't a real day, written as YYYY-MM-DD\n",
    }
  })
}

test "a tablet neither counts nor strikes a record that hasn't reached it" with scenarios {
  script = "ann: plant A on 2026-05-01\nbo: ledger\nbo: strike ann1\n"
  with_tool(() => {
    expect run_command("", input: opening + script) == CommandResult {
      exit_code: 1,
      stdout: "ann1: ann planted A on 2026-05-01 (2 cells)\n"
        + "\nThe ledger on bo's tablet, for all dates\nIn all: 3 cells, 0 treated\n\n",
      stderr: "stands: line 5: there's no record of work called ann1 on this tablet\n",
    }
  })
}

test "a restored record can be struck again, but only once" with scenarios {
  script = "tablets ann\nrow A A B\nann: plant A\n"
    + "ann: strike ann1\nann: restore ann1\nann: strike ann1\nann: strike ann1\n"
  with_tool(() => {
    expect run_command("", input: script) == CommandResult {
      exit_code: 1,
      stdout: "ann1: ann planted A (2 cells)\n"
        + "ann2: ann struck ann1\nann3: ann restored ann1\nann4: ann struck ann1\n",
      stderr: "stands: line 7: ann1 is already struck on this tablet\n",
    }
  })
}

test "a stand can't be given the name of another" with scenarios {
  with_tool(() => {
    expect run_command("", input: opening + "ann: name A Oak\nann: name B Oak\n") == CommandResult {
      exit_code: 1,
      stdout: "ann1: ann named A Oak\n",
      stderr: "stands: line 4: another stand is already called Oak on this tablet\n",
    }
  })
}

test "a name that two stands have can't be asked for bare, or given again" with scenarios {
  clash = "tablets ann bo\n"
    + "row Ridge Ridge Creek Marsh\n".repeat(2)
    + "ann: name Ridge Oak\nbo: name Creek Oak\nsync\n"
  stdout = "ann1: ann named Ridge Oak\nbo1: bo named Creek Oak\n"
    + "sync ann, bo: agreed after 2 ticks (8 sent, 0 lost, 0 repeated, 0 crashes)\n"
  with_tool(() => {
    expect run_command("", input: clash + "ann: plant Oak\n") == CommandResult {
      exit_code: 1,
      stdout,
      stderr: "stands: line 7: several stands are called Oak on this tablet: Oak@a1, Oak@c1\n",
    }

    expect run_command("", input: clash + "bo: name @c1 Oak\n") == CommandResult {
      exit_code: 1,
      stdout,
      stderr: "stands: line 7: another stand is already called Oak on this tablet\n",
    }
  })
}

test "a split can't be struck" with scenarios {
  with_tool(() => {
    expect run_command("", input: "tablets ann\nrow A A B\nann: split A a1\nann: strike ann1\n")
      == CommandResult {
        exit_code: 1,
        stdout: "ann1: ann split A into ann1a, ann1b\n",
        stderr: "stands: line 4: there's no record of work called ann1 on this tablet\n",
      }
  })
}

test "a stand that's named again no longer answers to its old name" with scenarios {
  script = """
    tablets ann bo
    row Ridge Ridge Ridge Creek
    row Ridge Ridge Ridge Creek
    ann: name Ridge Oakwood
    ann: name Oakwood Elms
    ann: plant Elms
    ann: thin Oakwood
    """
  with_tool(() => {
    expect run_command("", input: script) == CommandResult {
      exit_code: 1,
      stdout: "ann1: ann named Ridge Oakwood\n"
        + "ann2: ann named Oakwood Elms\n"
        + "ann3: ann planted Elms (6 cells)\n",
      stderr: "stands: line 7: there's no stand called Oakwood on this tablet\n",
    }
  })
}

test "a script that gives a name without a capital isn't started" with scenarios {
  script = """
    tablets ann bo
    row Ridge Ridge Ridge Creek
    row Ridge Ridge Ridge Creek
    ann: plant Ridge
    ann: name Ridge oakwood
    """
  with_tool(() => {
    expect run_command("", input: script) == CommandResult {
      exit_code: 1,
      stderr: "stands: line 5: a stand's name is a capital letter, and then any letters and digits\n",
    }
  })
}
