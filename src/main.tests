// These tests run the real main on a simulated machine.
import codec
import sha256
import server/scenarios { CommandResult, run_command, write_file }

const ridge: [u8] = embed "../examples/ridge.txt"
const day: [u8] = embed "../examples/day.txt"
const readme: [u8] = embed "../README.md"
const opening = "tablets ann bo\nrow A A B\n"

fn with_tool(scene: fn()) { scenarios.run(main, autostart: false, files: [], scene) }

fn map_in(output: Str) -> Text {
  output.cut_text("The map on").1 else panic("a map was shown")
}

test "the seed changes the faults, but never the map that they end in" with scenarios {
  with_tool(() => {
    first = run_command("", input: ridge)
    expect first == run_command("--seed 1", input: ridge)
    expect first.stdout.contains("4. ann1a+bo1b: 4 cells, 4 treated (0 planted, 4 thinned)\n")
    expect first.stdout.contains("3. ann1b+bo1b+cy1@e1: 10 cells, 10 treated (4 planted, 10 ")

    others = [2, 3, -4].map(seed => run_command("--seed={seed}", input: ridge).stdout)
    expect others.any(output => output != first.stdout)
    expect others.all(output => map_in(output) == map_in(first.stdout))
  })
}

test "README.md shows its first script, and all that it prints" with scenarios {
  blocks = readme.utf8_lossy().split_text("```\n").map(block => copy block)
  with_tool(() => {
    expect blocks[1].bytes == day
    expect run_command("", input: day) == CommandResult { exit_code: 0, stdout: blocks[5] }
  })
}

test "each step says what happened" with scenarios {
  script = "ann: plant B\nann: crash\nbo: crash during thin A\nsync for 1\nsync\n"
  with_tool(() => {
    expect run_command("", input: opening + script).stdout.lines() == [
      "ann1: ann planted B (1 cell)",
      "ann crashes, and restarts with 1 entry",
      "bo crashes while saving, and the edit is lost",
      "sync ann, bo: cut short after 1 tick (3 sent, 0 lost, 0 repeated, 0 crashes)",
      "sync ann, bo: agreed after 1 tick (3 sent, 0 lost, 0 repeated, 0 crashes)",
    ]
  })
}

test "a forester can only use the stands on their own tablet" with scenarios {
  with_tool(() => {
    expect run_command("", input: opening + "ann: split A a1\nbo: plant ann1a\nbo: show")
      == CommandResult {
        exit_code: 1,
        stdout: "ann1: ann split A into ann1a, ann1b\n",
        stderr: "stands: line 4: there's no stand called ann1a on this tablet\n",
      }
  })
}

test "show prints the map of the tablet that was asked" with scenarios {
  (tablet, heading, stands) = each(
    ("ann", "ann's tablet, from 2 entries", "1 │1^ │2. │3. │"),
    ("bo", "bo's tablet, from 1 entry", "1 │1.   .   . │"),
  )
  script = "ann: split A a1\nann: plant ann1a\nbo: combine A B\n{tablet}: show\n"
  with_tool(() => {
    lines = map_in(run_command("", input: opening + script).stdout).lines()
    expect lines[0].trim() == heading and lines[4] == stands
  })
}

test "a script that can't be read isn't started" with scenarios {
  with_tool(() => {
    expect run_command("", input: opening + "ann: plant A\ncy: show")
      == CommandResult { exit_code: 1, stderr: "stands: line 4: there's no tablet called cy\n" }
    expect run_command("missing.txt")
      == CommandResult { exit_code: 2, stderr: "stands: \"missing.txt\": no such file or folder\n" }
    expect run_command("--help").stdout.contains("usage")
  })
}

test "a damaged script is played or refused, without a panic" (position: u16, new_byte: u8?) {
  var input = copy ridge
  index = Int(position) % input.size
  if new_byte is some(byte) { input[index] = byte } else { input.truncate(index) }
  play(parse(input.utf8_lossy()), 1, _ => {}) catch BadLine(bad) { expect bad.number >= 1 }
}

test "after an improvised season and a sync, every tablet prints the same report" with scenarios {
  crew = each("ann", "ann bo cy")
  shows = crew.words().map(name => "{name}: show\n").join("")
  script =
    "tablets {crew}\nrow A A A B\nrow A A A B\nfaults loss 40 crash 20\nimprovise 80\nsync\n{shows}"
  with_tool(() => {
    result = run_command("--seed {each(0..5)}", input: script)
    reports = result.stdout.split_text("The map on ")
      .list()[1..]
      .map(report => copy (report.cut('\'').1 else "").trim())
    expect result.exit_code == 0 and reports.size == crew.words().count()
    expect reports.all(report => report == reports[0] and report.contains("surveyed"))
  })
}

// The digests are of what the program printed before it had dates, strikes or a ledger.
test "an improvised season with many torn writes prints what it always has" with scenarios {
  (seed, digest) = each((1, "4838109ea05ca6c9"), (2, "1a697bb80e309e7d"), (3, "276048a05d568e12"))
  script = "tablets ann bo cy\nrow A A A B\nrow A A A B\n"
    + "faults loss 20 crash 40\nimprovise 400\nsync\nann: show\n"
  with_tool(() => {
    printed = run_command("--seed {seed}", input: script).stdout
    expect codec.hex(sha256.sha256(printed)).starts_with(digest)
  })
}

test "work on marked cells is refused if none of them is in the stand" with scenarios {
  with_tool(() => {
    expect run_command("", input: opening + "ann: thin A b1:c1\nann: thin A c1 on 2026-06-01\n")
      == CommandResult {
        exit_code: 1,
        stdout: "ann1: ann thinned A (1 cell)\n",
        stderr: "stands: line 4: none of those cells is in A\n",
      }
  })
}

test "a script with a day that never was isn't started" with scenarios {
  script = "ann: plant A on 2026-02-28\nann: plant B on 2026-02-29\n"
  with_tool(() => {
    expect run_command("", input: opening + script) == CommandResult {
      exit_code: 1,
      stderr: "stands: line 4: 2026-02-29 isn't a real day, written as YYYY-MM-DD\n",
    }
  })
}

test "a tablet neither counts nor strikes a record that hasn't reached it" with scenarios {
  script = "ann: plant A on 2026-05-01\nbo: ledger\nbo: strike ann1\n"
  with_tool(() => {
    expect run_command("", input: opening + script) == CommandResult {
      exit_code: 1,
      stdout: "ann1: ann planted A on 2026-05-01 (2 cells)\n"
        + "\nThe ledger on bo's tablet, for all dates\nIn all: 3 cells, 0 treated\n\n",
      stderr: "stands: line 5: there's no record of work called ann1 on this tablet\n",
    }
  })
}

test "a restored record can be struck again, but only once" with scenarios {
  script = "tablets ann\nrow A A B\nann: plant A\n"
    + "ann: strike ann1\nann: restore ann1\nann: strike ann1\nann: strike ann1\n"
  with_tool(() => {
    expect run_command("", input: script) == CommandResult {
      exit_code: 1,
      stdout: "ann1: ann planted A (2 cells)\n"
        + "ann2: ann struck ann1\nann3: ann restored ann1\nann4: ann struck ann1\n",
      stderr: "stands: line 7: ann1 is already struck on this tablet\n",
    }
  })
}

test "a stand can't be given the name of another" with scenarios {
  with_tool(() => {
    expect run_command("", input: opening + "ann: name A Oak\nann: name B Oak\n") == CommandResult {
      exit_code: 1,
      stdout: "ann1: ann named A Oak\n",
      stderr: "stands: line 4: another stand is already called Oak on this tablet\n",
    }
  })
}

test "a name that two stands have can't be asked for bare, or given again" with scenarios {
  clash = "tablets ann bo\n"
    + "row Ridge Ridge Creek Marsh\n".repeat(2)
    + "ann: name Ridge Oak\nbo: name Creek Oak\nsync\n"
  stdout = "ann1: ann named Ridge Oak\nbo1: bo named Creek Oak\n"
    + "sync ann, bo: agreed after 2 ticks (8 sent, 0 lost, 0 repeated, 0 crashes)\n"
  with_tool(() => {
    expect run_command("", input: clash + "ann: plant Oak\n") == CommandResult {
      exit_code: 1,
      stdout,
      stderr: "stands: line 7: several stands are called Oak on this tablet: Oak@a1, Oak@c1\n",
    }

    expect run_command("", input: clash + "bo: name @c1 Oak\n") == CommandResult {
      exit_code: 1,
      stdout,
      stderr: "stands: line 7: another stand is already called Oak on this tablet\n",
    }
  })
}

test "a split can't be struck" with scenarios {
  with_tool(() => {
    expect run_command("", input: "tablets ann\nrow A A B\nann: split A a1\nann: strike ann1\n")
      == CommandResult {
        exit_code: 1,
        stdout: "ann1: ann split A into ann1a, ann1b\n",
        stderr: "stands: line 4: there's no record of work called ann1 on this tablet\n",
      }
  })
}

test "a stand that's named again no longer answers to its old name" with scenarios {
  script = """
    tablets ann bo
    row Ridge Ridge Ridge Creek
    row Ridge Ridge Ridge Creek
    ann: name Ridge Oakwood
    ann: name Oakwood Elms
    ann: plant Elms
    ann: thin Oakwood
    """
  with_tool(() => {
    expect run_command("", input: script) == CommandResult {
      exit_code: 1,
      stdout: "ann1: ann named Ridge Oakwood\n"
        + "ann2: ann named Oakwood Elms\n"
        + "ann3: ann planted Elms (6 cells)\n",
      stderr: "stands: line 7: there's no stand called Oakwood on this tablet\n",
    }
  })
}

test "a script that gives a name without a capital isn't started" with scenarios {
  script = """
    tablets ann bo
    row Ridge Ridge Ridge Creek
    row Ridge Ridge Ridge Creek
    ann: plant Ridge
    ann: name Ridge oakwood
    """
  with_tool(() => {
    expect run_command("", input: script) == CommandResult {
      exit_code: 1,
      stderr: "stands: line 5: a stand's name is a capital letter, and then any letters and digits\n",
    }
  })
}

test "a script in a file is played with the seed that's given" with scenarios {
  script = """
    # Two foresters redraw Ridge while they're apart.
    tablets ann bo
    row Ridge Ridge Creek
    row Ridge Ridge Creek
    row Ridge Ridge Creek
    ann: split Ridge a1:b1
    ann: plant ann1b
    bo: combine Ridge Creek
    bo: thin bo1 b1:c2
    faults loss 40 delay 30 repeat 10 crash 10
    sync
    bo: show
    bo: combine ann1a @c3
    sync
    ann: ledger
    """
  stdout = """
    ann1: ann split Ridge into ann1a, ann1b
    ann2: ann planted ann1b (4 cells)
    bo1: bo combined Ridge, Creek into bo1
    bo2: bo thinned bo1 (4 cells)
    sync ann, bo: agreed after 5 ticks (15 sent, 5 lost, 0 repeated, 0 crashes)

    The map on bo's tablet, from 4 entries

        a   b   c
      ┌───────┬───┐
    1 │1.   / │2/ │
      ├───────┘   │
    2 │ ^   *   / │
      │           │
    3 │ ^   ^   . │
      └───────────┘
    ^ planted   / thinned   * both   . untreated

    1. ann1a: 2 cells, 1 treated (0 planted, 1 thinned)
       work  bo2    1 of 2  bo thinned bo1
       from  bo1    2 of 2  bo combined Ridge, Creek
       from  ann1a  2 of 2  ann split Ridge
       from  Ridge  2 of 2  surveyed

    2. ann1b+bo1@c1: 7 cells, 6 treated (4 planted, 3 thinned)
       work  bo2    3 of 7  bo thinned bo1
       work  ann2   4 of 7  ann planted ann1b
       from  bo1    7 of 7  bo combined Ridge, Creek
       from  ann1b  4 of 7  ann split Ridge
       from  Ridge  4 of 7  surveyed
       from  Creek  3 of 7  surveyed

    The combination bo1 couldn't join stands 1, 2 across the boundary of ann1.

    bo3: bo combined ann1a, ann1b+bo1@c1 into bo3
    sync ann, bo: agreed after 5 ticks (15 sent, 6 lost, 0 repeated, 0 crashes)

    The ledger on ann's tablet, for all dates
    1. bo3: 9 cells, 7 treated (4 planted, 4 thinned)
    In all: 9 cells, 7 treated (4 planted, 4 thinned)
       ann2: ann planted ann1b (4 cells)
       bo2: bo thinned bo1 (4 cells)


    """
  with_tool(() => {
    write_file("day.txt", script)
    expect run_command("day.txt --seed 7") == CommandResult { exit_code: 0, stdout }
  })
}

test "a stand is named for an overlap, though an earlier stand came from the same pieces"
    with scenarios {
  script = """
    tablets ann bo cy di
    row U M V
    row U M V
    row U M V
    row U M V
    ann: split M b1:b2
    sync
    ann: combine U ann1b
    ann: split ann2 b4
    bo: combine V ann1b
    bo: split bo1 b4
    cy: combine U ann1a
    di: combine ann1a V
    sync
    cy: plant ann3a+bo2a
    cy: thin @a1
    cy: ledger
    """
  stdout = """
    ann1: ann split M into ann1a, ann1b
    sync ann, bo, cy, di: agreed after 4 ticks (21 sent, 0 lost, 0 repeated, 0 crashes)
    ann2: ann combined U, ann1b into ann2
    ann3: ann split ann2 into ann3a, ann3b
    bo1: bo combined V, ann1b into bo1
    bo2: bo split bo1 into bo2a, bo2b
    cy1: cy combined U, ann1a into cy1
    di1: di combined ann1a, V into di1
    sync ann, bo, cy, di: agreed after 5 ticks (33 sent, 0 lost, 0 repeated, 0 crashes)
    cy2: cy planted ann3a+bo2a (1 cell)
    cy3: cy thinned cy1+di1+ann3a+bo2a@a1 (10 cells)

    The ledger on cy's tablet, for all dates
    1. cy1+di1+ann3a+bo2a@a1: 10 cells, 10 treated (0 planted, 10 thinned)
    2. ann3a+bo2a: 1 cell, 1 treated (1 planted, 0 thinned)
    In all: 12 cells, 11 treated (1 planted, 10 thinned)
       cy2: cy planted ann3a+bo2a (1 cell)
       cy3: cy thinned cy1+di1+ann3a+bo2a@a1 (10 cells)


    """
  with_tool(() => {
    expect run_command("", input: script) == CommandResult { exit_code: 0, stdout }
  })
}

test "a stand that two combinations made only answers to its name with the @" with scenarios {
  script = """
    tablets ann bo
    row A B C D
    ann: combine A B
    bo: combine B C
    sync
    ann: plant ann1+bo1@a1
    ann: show
    ann: thin ann1+bo1
    """
  stdout = """
    ann1: ann combined A, B into ann1
    bo1: bo combined B, C into bo1
    sync ann, bo: agreed after 2 ticks (8 sent, 0 lost, 0 repeated, 0 crashes)
    ann2: ann planted ann1+bo1@a1 (3 cells)

    The map on ann's tablet, from 3 entries

        a   b   c   d
      ┌───────────┬───┐
    1 │1^   ^   ^ │2. │
      └───────────┴───┘
    ^ planted   / thinned   * both   . untreated

    1. ann1+bo1@a1: 3 cells, 3 treated (3 planted, 0 thinned)
       work  ann2  3 of 3  ann planted ann1+bo1@a1
       from  bo1   2 of 3  bo combined B, C
       from  ann1  2 of 3  ann combined A, B
       from  A     1 of 3  surveyed
       from  B     1 of 3  surveyed
       from  C     1 of 3  surveyed

    2. D: 1 cell, 0 treated
       from  D  1 of 1  surveyed


    """
  with_tool(() => {
    expect run_command("", input: script) == CommandResult {
      exit_code: 1,
      stdout,
      stderr: "stands: line 8: there's no stand called ann1+bo1 on this tablet\n",
    }
  })
}

test "a plain name chooses the surveyed stand, and not one that was given its name" with scenarios {
  script = """
    tablets ann bo cy
    row A A B C
    row A A B C
    ann: combine B C
    ann: name A B
    bo: combine A B C
    bo: split bo1 a1:b2
    cy: combine A B C
    cy: split cy1 d1:d2
    sync
    ann: plant B
    ann: thin B@a1
    ann: ledger
    ann: name B Elm
    ann: plant B
    ann: thin B@a1
    """
  stdout = """
    ann1: ann combined B, C into ann1
    ann2: ann named A B
    bo1: bo combined A, B, C into bo1
    bo2: bo split bo1 into bo2a, bo2b
    cy1: cy combined A, B, C into cy1
    cy2: cy split cy1 into cy2a, cy2b
    sync ann, bo, cy: agreed after 4 ticks (22 sent, 0 lost, 0 repeated, 0 crashes)
    ann3: ann planted B (2 cells)
    ann4: ann thinned B@a1 (4 cells)

    The ledger on ann's tablet, for all dates
    1. B@a1: 4 cells, 4 treated (0 planted, 4 thinned)
    2. B: 2 cells, 2 treated (2 planted, 0 thinned)
    In all: 8 cells, 6 treated (2 planted, 4 thinned)
       ann3: ann planted B (2 cells)
       ann4: ann thinned B@a1 (4 cells)

    ann5: ann named B Elm
    ann6: ann planted B (4 cells)

    """
  with_tool(() => {
    expect run_command("", input: script) == CommandResult {
      exit_code: 1,
      stdout,
      stderr: "stands: line 16: there's no stand called B@a1 on this tablet\n",
    }
  })
}

test "a seed decides which edits survive their crashes, and what's improvised" with scenarios {
  script = """
    tablets ann bo
    row A A B
    row A A B
    faults loss 30 delay 20 repeat 10 crash 30
    ann: crash during plant A
    ann: crash during plant A a1 on 2026-04-12
    ann: crash during thin B
    bo: crash during name B Elm
    bo: crash during split A a1
    sync ann bo for 2
    improvise 12
    sync
    bo: ledger
    """
  stdout = """
    ann crashes while saving, and the edit is lost
    ann crashes while saving, and the edit is lost
    ann crashes while saving, and the edit survives as ann1: ann thinned B (2 cells)
    bo crashes while saving, and the edit is lost
    bo crashes while saving, and the edit is lost
    sync ann, bo: cut short after 2 ticks (5 sent, 2 lost, 0 repeated, 0 crashes)
    bo1: bo planted A (4 cells)
    sync bo, ann: agreed after 4 ticks (13 sent, 4 lost, 0 repeated, 2 crashes)
    bo2: bo combined A, B into bo2
    bo3: bo planted bo2 (6 cells)
    bo4: bo planted bo2 (6 cells)
    bo5: bo split bo2 into bo5a, bo5b
    sync bo, ann: agreed after 3 ticks (8 sent, 3 lost, 0 repeated, 1 crash)
    sync bo, ann: agreed after 0 ticks (0 sent, 0 lost, 0 repeated, 0 crashes)
    ann2: ann thinned bo5b (2 cells)
    sync bo, ann: agreed after 5 ticks (13 sent, 4 lost, 0 repeated, 3 crashes)
    ann3: ann combined bo5a, bo5b into ann3
    sync bo, ann: cut short after 2 ticks (4 sent, 2 lost, 0 repeated, 0 crashes)
    sync ann, bo: agreed after 2 ticks (6 sent, 2 lost, 0 repeated, 0 crashes)

    The ledger on bo's tablet, for all dates
    1. ann3: 6 cells, 6 treated (6 planted, 2 thinned)
    In all: 6 cells, 6 treated (6 planted, 2 thinned)
       ann1: ann thinned B (2 cells)
       ann2: ann thinned bo5b (2 cells)
       bo1: bo planted A (4 cells)
       bo3: bo planted bo2 (6 cells)
       bo4: bo planted bo2 (6 cells)


    """
  with_tool(() => {
    expect run_command("--seed 3", input: script) == CommandResult { exit_code: 0, stdout }
  })
}

test "the pieces of a split can't be combined if they only meet at a corner" with scenarios {
  script = """
    tablets ann
    row A A B
    row A A B
    row C C D
    ann: split A a1 b2 c3
    ann: combine ann1b B
    ann: combine ann1a ann1d
    """
  stdout = """
    ann1: ann split A into ann1a, ann1b, ann1c, ann1d
    ann2: ann combined ann1b, B into ann2

    """
  with_tool(() => {
    expect run_command("", input: script) == CommandResult {
      exit_code: 1,
      stdout,
      stderr: "stands: line 7: those stands wouldn't make one connected stand\n",
    }
  })
}
