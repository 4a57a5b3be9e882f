// Whole scripts that keep a ledger or name stands, with all that they print. The owner wrote these.
import ./playback { printed }

test "dated work on parts of a stand is added up by stands that were drawn without seeing it" {
  script = """
    tablets ann bo
    row Ridge Ridge Ridge Creek
    row Ridge Ridge Ridge Creek
    ann: plant Ridge a1:b1 c2:d2 on 2026-04-12
    ann: thin Ridge a1:a2 on 2025-12-31
    ann: plant @a1 b1:c1 on 2026-12-31
    bo: split Ridge a1:a2
    bo: thin Creek
    bo: plant Creek d1 on 2026-04-12
    sync
    bo: show
    bo: ledger 2026
    ann: ledger 2025-12-31 2026-04-11
    ann: ledger
    """
  expect printed(script) == """
    ann1: ann planted Ridge on 2026-04-12 (3 cells)
    ann2: ann thinned Ridge on 2025-12-31 (2 cells)
    ann3: ann planted Ridge on 2026-12-31 (2 cells)
    bo1: bo split Ridge into bo1a, bo1b
    bo2: bo thinned Creek (2 cells)
    bo3: bo planted Creek on 2026-04-12 (1 cell)
    sync ann, bo: agreed after 2 ticks (8 sent, 0 lost, 0 repeated, 0 crashes)

    The map on bo's tablet, from 6 entries

        a   b   c   d
      ┌───┬───────┬───┐
    1 │1* │2^   ^ │3* │
      │   │       │   │
    2 │ / │ .   ^ │ / │
      └───┴───────┴───┘
    ^ planted   / thinned   * both   . untreated

    1. bo1a: 2 cells, 2 treated (1 planted, 2 thinned)
       work  ann2   2 of 2  ann thinned Ridge on 2025-12-31
       work  ann1   1 of 2  ann planted Ridge on 2026-04-12
       from  bo1a   2 of 2  bo split Ridge
       from  Ridge  2 of 2  surveyed

    2. bo1b: 4 cells, 3 treated (3 planted, 0 thinned)
       work  ann3   2 of 4  ann planted Ridge on 2026-12-31
       work  ann1   2 of 4  ann planted Ridge on 2026-04-12
       from  bo1b   4 of 4  bo split Ridge
       from  Ridge  4 of 4  surveyed

    3. Creek: 2 cells, 2 treated (1 planted, 2 thinned)
       work  bo3    1 of 2  bo planted Creek on 2026-04-12
       work  bo2    2 of 2  bo thinned Creek
       from  Creek  2 of 2  surveyed


    The ledger on bo's tablet, from 2026-01-01 to 2026-12-31
    1. bo1a: 2 cells, 1 treated (1 planted, 0 thinned)
    2. bo1b: 4 cells, 3 treated (3 planted, 0 thinned)
    3. Creek: 2 cells, 1 treated (1 planted, 0 thinned)
    In all: 8 cells, 5 treated (5 planted, 0 thinned)
       ann1: ann planted Ridge on 2026-04-12 (3 cells)
       bo3: bo planted Creek on 2026-04-12 (1 cell)
       ann3: ann planted Ridge on 2026-12-31 (2 cells)
    Left out for having no date: bo2


    The ledger on ann's tablet, from 2025-12-31 to 2026-04-11
    1. bo1a: 2 cells, 2 treated (0 planted, 2 thinned)
    In all: 8 cells, 2 treated (0 planted, 2 thinned)
       ann2: ann thinned Ridge on 2025-12-31 (2 cells)
    Left out for having no date: bo2


    The ledger on ann's tablet, for all dates
    1. bo1a: 2 cells, 2 treated (1 planted, 2 thinned)
    2. bo1b: 4 cells, 3 treated (3 planted, 0 thinned)
    3. Creek: 2 cells, 2 treated (1 planted, 2 thinned)
    In all: 8 cells, 7 treated (5 planted, 4 thinned)
       ann2: ann thinned Ridge on 2025-12-31 (2 cells)
       ann1: ann planted Ridge on 2026-04-12 (3 cells)
       bo3: bo planted Creek on 2026-04-12 (1 cell)
       ann3: ann planted Ridge on 2026-12-31 (2 cells)
       bo2: bo thinned Creek (2 cells)


    """
}

test "a strike that a restore didn't see still stands after a split, a crash and a sync" {
  script = """
    tablets cy ann bo
    row Ridge Ridge Ridge Creek
    row Ridge Ridge Ridge Creek
    ann: thin Ridge on 2026-02-03
    ann: thin Ridge a1 on 2026-02-04
    sync
    bo: strike ann1
    cy: strike ann1
    ann: split Ridge c1:c2
    sync ann bo
    bo: restore ann1
    bo: ledger 2026
    cy: crash
    sync
    ann: show
    ann: restore ann1
    ann: ledger 2026
    """
  expect printed(script) == """
    ann1: ann thinned Ridge on 2026-02-03 (6 cells)
    ann2: ann thinned Ridge on 2026-02-04 (1 cell)
    sync cy, ann, bo: agreed after 3 ticks (13 sent, 0 lost, 0 repeated, 0 crashes)
    bo1: bo struck ann1
    cy1: cy struck ann1
    ann3: ann split Ridge into ann3a, ann3b
    sync ann, bo: agreed after 2 ticks (8 sent, 0 lost, 0 repeated, 0 crashes)
    bo2: bo restored ann1

    The ledger on bo's tablet, from 2026-01-01 to 2026-12-31
    1. ann3a: 4 cells, 4 treated (0 planted, 4 thinned)
    2. ann3b: 2 cells, 2 treated (0 planted, 2 thinned)
    In all: 8 cells, 6 treated (0 planted, 6 thinned)
       ann1: ann thinned Ridge on 2026-02-03 (6 cells)
       ann2: ann thinned Ridge on 2026-02-04 (1 cell)

    cy crashes, and restarts with 3 entries
    sync cy, ann, bo: agreed after 3 ticks (15 sent, 0 lost, 0 repeated, 0 crashes)

    The map on ann's tablet, from 6 entries

        a   b   c   d
      ┌───────┬───┬───┐
    1 │1/   . │2. │3. │
      │       │   │   │
    2 │ .   . │ . │ . │
      └───────┴───┴───┘
    ^ planted   / thinned   * both   . untreated

    1. ann3a: 4 cells, 1 treated (0 planted, 1 thinned)
       work  ann2   1 of 4  ann thinned Ridge on 2026-02-04
       work  ann1   4 of 4  ann thinned Ridge on 2026-02-03 (struck by cy1)
       from  ann3a  4 of 4  ann split Ridge
       from  Ridge  4 of 4  surveyed

    2. ann3b: 2 cells, 0 treated
       work  ann1   2 of 2  ann thinned Ridge on 2026-02-03 (struck by cy1)
       from  ann3b  2 of 2  ann split Ridge
       from  Ridge  2 of 2  surveyed

    3. Creek: 2 cells, 0 treated
       from  Creek  2 of 2  surveyed

    ann4: ann restored ann1

    The ledger on ann's tablet, from 2026-01-01 to 2026-12-31
    1. ann3a: 4 cells, 4 treated (0 planted, 4 thinned)
    2. ann3b: 2 cells, 2 treated (0 planted, 2 thinned)
    In all: 8 cells, 6 treated (0 planted, 6 thinned)
       ann1: ann thinned Ridge on 2026-02-03 (6 cells)
       ann2: ann thinned Ridge on 2026-02-04 (1 cell)


    """
}

test "two strikes are listed in the crew's order, and a period can be empty or one day long" {
  script = """
    tablets bo ann
    row A A B
    bo: plant A
    bo: thin B
    sync
    ann: strike bo1
    bo: plant A b1 on 2024-02-29
    bo: strike bo1
    sync
    bo: show
    ann: ledger 2023
    ann: ledger 2024-02-29 2024-02-29
    """
  expect printed(script) == """
    bo1: bo planted A (2 cells)
    bo2: bo thinned B (1 cell)
    sync bo, ann: agreed after 2 ticks (6 sent, 0 lost, 0 repeated, 0 crashes)
    ann1: ann struck bo1
    bo3: bo planted A on 2024-02-29 (1 cell)
    bo4: bo struck bo1
    sync bo, ann: agreed after 2 ticks (8 sent, 0 lost, 0 repeated, 0 crashes)

    The map on bo's tablet, from 5 entries

        a   b   c
      ┌───────┬───┐
    1 │1.   ^ │2/ │
      └───────┴───┘
    ^ planted   / thinned   * both   . untreated

    1. A: 2 cells, 1 treated (1 planted, 0 thinned)
       work  bo3  1 of 2  bo planted A on 2024-02-29
       work  bo1  2 of 2  bo planted A (struck by bo4, ann1)
       from  A    2 of 2  surveyed

    2. B: 1 cell, 1 treated (0 planted, 1 thinned)
       work  bo2  1 of 1  bo thinned B
       from  B    1 of 1  surveyed


    The ledger on ann's tablet, from 2023-01-01 to 2023-12-31
    In all: 3 cells, 0 treated
    Left out for having no date: bo2


    The ledger on ann's tablet, from 2024-02-29 to 2024-02-29
    1. A: 2 cells, 1 treated (1 planted, 0 thinned)
    In all: 3 cells, 1 treated (1 planted, 0 thinned)
       bo3: bo planted A on 2024-02-29 (1 cell)
    Left out for having no date: bo2


    """
}

test "a given name survives a crash, and is used by edits, the report and the ledger" {
  script = """
    tablets ann bo
    row Ridge Ridge Ridge Creek
    row Ridge Ridge Ridge Creek
    ann: split Ridge a1:a2
    ann: thin ann1b on 2026-03-02
    ann: name ann1b Oakwood
    ann: crash
    ann: plant Oakwood b1:c1 on 2026-04-12
    ann: show
    ann: ledger 2026
    """
  expect printed(script) == """
    ann1: ann split Ridge into ann1a, ann1b
    ann2: ann thinned ann1b on 2026-03-02 (4 cells)
    ann3: ann named ann1b Oakwood
    ann crashes, and restarts with 3 entries
    ann4: ann planted Oakwood on 2026-04-12 (2 cells)

    The map on ann's tablet, from 4 entries

        a   b   c   d
      ┌───┬───────┬───┐
    1 │1. │2*   * │3. │
      │   │       │   │
    2 │ . │ /   / │ . │
      └───┴───────┴───┘
    ^ planted   / thinned   * both   . untreated

    1. ann1a: 2 cells, 0 treated
       from  ann1a  2 of 2  ann split Ridge
       from  Ridge  2 of 2  surveyed

    2. Oakwood: 4 cells, 4 treated (2 planted, 4 thinned)
       work  ann4   2 of 4  ann planted Oakwood on 2026-04-12
       work  ann2   4 of 4  ann thinned ann1b on 2026-03-02
       name  ann3   4 of 4  ann named ann1b Oakwood
       from  ann1b  4 of 4  ann split Ridge
       from  Ridge  4 of 4  surveyed

    3. Creek: 2 cells, 0 treated
       from  Creek  2 of 2  surveyed


    The ledger on ann's tablet, from 2026-01-01 to 2026-12-31
    2. Oakwood: 4 cells, 4 treated (2 planted, 4 thinned)
    In all: 8 cells, 4 treated (2 planted, 4 thinned)
       ann2: ann thinned ann1b on 2026-03-02 (4 cells)
       ann4: ann planted Oakwood on 2026-04-12 (2 cells)


    """
}

test "a stand that nobody drew and a surveyed one can be named, for every tablet" {
  script = """
    tablets ann bo
    row Ridge Ridge Ridge Creek
    row Ridge Ridge Ridge Creek
    ann: split Ridge a1:a2
    bo: split Ridge a1:c1
    sync
    ann: name @c2 Top7
    ann: name Creek Alders
    sync
    bo: thin Top7
    bo: plant Alders
    bo: ledger
    """
  expect printed(script) == """
    ann1: ann split Ridge into ann1a, ann1b
    bo1: bo split Ridge into bo1a, bo1b
    sync ann, bo: agreed after 2 ticks (8 sent, 0 lost, 0 repeated, 0 crashes)
    ann2: ann named ann1b+bo1b Top7
    ann3: ann named Creek Alders
    sync ann, bo: agreed after 2 ticks (6 sent, 0 lost, 0 repeated, 0 crashes)
    bo2: bo thinned Top7 (2 cells)
    bo3: bo planted Alders (2 cells)

    The ledger on bo's tablet, for all dates
    3. Alders: 2 cells, 2 treated (2 planted, 0 thinned)
    5. Top7: 2 cells, 2 treated (0 planted, 2 thinned)
    In all: 8 cells, 4 treated (2 planted, 2 thinned)
       bo2: bo thinned Top7 (2 cells)
       bo3: bo planted Alders (2 cells)


    """
}

test "ground that's drawn afresh loses its name, but still lists the naming" {
  script = """
    tablets ann bo
    row Ridge Ridge Ridge Creek
    row Ridge Ridge Ridge Creek
    ann: name Ridge Oakwood
    ann: split Oakwood a1:a2
    ann: combine ann2a ann2b
    ann: plant ann3
    ann: show
    """
  expect printed(script) == """
    ann1: ann named Ridge Oakwood
    ann2: ann split Oakwood into ann2a, ann2b
    ann3: ann combined ann2a, ann2b into ann3
    ann4: ann planted ann3 (6 cells)

    The map on ann's tablet, from 4 entries

        a   b   c   d
      ┌───────────┬───┐
    1 │1^   ^   ^ │2. │
      │           │   │
    2 │ ^   ^   ^ │ . │
      └───────────┴───┘
    ^ planted   / thinned   * both   . untreated

    1. ann3: 6 cells, 6 treated (6 planted, 0 thinned)
       work  ann4   6 of 6  ann planted ann3
       name  ann1   6 of 6  ann named Ridge Oakwood
       from  ann3   6 of 6  ann combined ann2a, ann2b
       from  ann2a  2 of 6  ann split Oakwood
       from  ann2b  4 of 6  ann split Oakwood
       from  Ridge  6 of 6  surveyed

    2. Creek: 2 cells, 0 treated
       from  Creek  2 of 2  surveyed


    """
}

test "of two namings of one stand that were made apart, the last in the history wins" {
  script = """
    tablets ann bo
    row Ridge Ridge Ridge Creek
    row Ridge Ridge Ridge Creek
    ann: plant Creek
    ann: name Ridge Oakwood
    bo: name Ridge Elms
    bo: name Creek Alders
    sync
    bo: show
    bo: name Oakwood Beeches
    sync
    ann: thin Beeches
    """
  expect printed(script) == """
    ann1: ann planted Creek (2 cells)
    ann2: ann named Ridge Oakwood
    bo1: bo named Ridge Elms
    bo2: bo named Creek Alders
    sync ann, bo: agreed after 2 ticks (8 sent, 0 lost, 0 repeated, 0 crashes)

    The map on bo's tablet, from 4 entries

        a   b   c   d
      ┌───────────┬───┐
    1 │1.   .   . │2^ │
      │           │   │
    2 │ .   .   . │ ^ │
      └───────────┴───┘
    ^ planted   / thinned   * both   . untreated

    1. Oakwood: 6 cells, 0 treated
       name  ann2   6 of 6  ann named Ridge Oakwood
       name  bo1    6 of 6  bo named Ridge Elms
       from  Ridge  6 of 6  surveyed

    2. Alders: 2 cells, 2 treated (2 planted, 0 thinned)
       work  ann1   2 of 2  ann planted Creek
       name  bo2    2 of 2  bo named Creek Alders
       from  Creek  2 of 2  surveyed

    bo3: bo named Oakwood Beeches
    sync ann, bo: agreed after 2 ticks (6 sent, 0 lost, 0 repeated, 0 crashes)
    ann3: ann thinned Beeches (6 cells)

    """
}

test "a naming is listed under the stands that were drawn without seeing it" {
  script = """
    tablets ann bo
    row Ridge Ridge Ridge Creek
    row Ridge Ridge Ridge Creek
    ann: name Ridge Oakwood
    bo: split Ridge a1:a2
    bo: combine bo1b Creek
    sync
    ann: show
    """
  expect printed(script) == """
    ann1: ann named Ridge Oakwood
    bo1: bo split Ridge into bo1a, bo1b
    bo2: bo combined bo1b, Creek into bo2
    sync ann, bo: agreed after 2 ticks (8 sent, 0 lost, 0 repeated, 0 crashes)

    The map on ann's tablet, from 3 entries

        a   b   c   d
      ┌───┬───────────┐
    1 │1. │2.   .   . │
      │   │           │
    2 │ . │ .   .   . │
      └───┴───────────┘
    ^ planted   / thinned   * both   . untreated

    1. bo1a: 2 cells, 0 treated
       name  ann1   2 of 2  ann named Ridge Oakwood
       from  bo1a   2 of 2  bo split Ridge
       from  Ridge  2 of 2  surveyed

    2. bo2: 6 cells, 0 treated
       name  ann1   4 of 6  ann named Ridge Oakwood
       from  bo2    6 of 6  bo combined bo1b, Creek
       from  bo1b   4 of 6  bo split Ridge
       from  Ridge  4 of 6  surveyed
       from  Creek  2 of 6  surveyed


    """
}

test "a name stays with its ground when the same split is made without seeing it" {
  script = """
    tablets ann bo
    row Ridge Ridge Ridge Creek
    row Ridge Ridge Ridge Creek
    ann: split Ridge a1:a2
    ann: name ann1a Oakwood
    bo: plant Creek
    bo: thin Creek
    bo: split Ridge a1:a2
    sync
    bo: plant @a1
    bo: thin @b1
    bo: ledger
    """
  expect printed(script) == """
    ann1: ann split Ridge into ann1a, ann1b
    ann2: ann named ann1a Oakwood
    bo1: bo planted Creek (2 cells)
    bo2: bo thinned Creek (2 cells)
    bo3: bo split Ridge into bo3a, bo3b
    sync ann, bo: agreed after 2 ticks (8 sent, 0 lost, 0 repeated, 0 crashes)
    bo4: bo planted Oakwood (2 cells)
    bo5: bo thinned bo3b (4 cells)

    The ledger on bo's tablet, for all dates
    1. Oakwood: 2 cells, 2 treated (2 planted, 0 thinned)
    2. bo3b: 4 cells, 4 treated (0 planted, 4 thinned)
    3. Creek: 2 cells, 2 treated (2 planted, 2 thinned)
    In all: 8 cells, 8 treated (4 planted, 6 thinned)
       bo1: bo planted Creek (2 cells)
       bo2: bo thinned Creek (2 cells)
       bo4: bo planted Oakwood (2 cells)
       bo5: bo thinned bo3b (4 cells)


    """
}

test "stands that were given one name are shown and chosen with their first cells" {
  script = """
    tablets ann bo
    row Ridge Ridge Creek Marsh
    row Ridge Ridge Creek Marsh
    ann: name Ridge Oak
    bo: name Creek Oak
    bo: plant Oak on 2026-04-02
    sync
    ann: plant Oak@a1 on 2026-04-12
    ann: thin Oak@c1 c2
    ann: show
    ann: ledger 2026
    """
  expect printed(script) == """
    ann1: ann named Ridge Oak
    bo1: bo named Creek Oak
    bo2: bo planted Oak on 2026-04-02 (2 cells)
    sync ann, bo: agreed after 2 ticks (8 sent, 0 lost, 0 repeated, 0 crashes)
    ann2: ann planted Oak@a1 on 2026-04-12 (4 cells)
    ann3: ann thinned Oak@c1 (1 cell)

    The map on ann's tablet, from 5 entries

        a   b   c   d
      ┌───────┬───┬───┐
    1 │1^   ^ │2^ │3. │
      │       │   │   │
    2 │ ^   ^ │ * │ . │
      └───────┴───┴───┘
    ^ planted   / thinned   * both   . untreated

    1. Oak@a1: 4 cells, 4 treated (4 planted, 0 thinned)
       work  ann2   4 of 4  ann planted Oak@a1 on 2026-04-12
       name  ann1   4 of 4  ann named Ridge Oak
       from  Ridge  4 of 4  surveyed

    2. Oak@c1: 2 cells, 2 treated (2 planted, 1 thinned)
       work  ann3   1 of 2  ann thinned Oak@c1
       work  bo2    2 of 2  bo planted Oak on 2026-04-02
       name  bo1    2 of 2  bo named Creek Oak
       from  Creek  2 of 2  surveyed

    3. Marsh: 2 cells, 0 treated
       from  Marsh  2 of 2  surveyed


    The ledger on ann's tablet, from 2026-01-01 to 2026-12-31
    1. Oak@a1: 4 cells, 4 treated (4 planted, 0 thinned)
    2. Oak@c1: 2 cells, 2 treated (2 planted, 0 thinned)
    In all: 8 cells, 6 treated (6 planted, 0 thinned)
       bo2: bo planted Oak on 2026-04-02 (2 cells)
       ann2: ann planted Oak@a1 on 2026-04-12 (4 cells)
    Left out for having no date: ann3


    """
}

test "settling a clash gives the name back, on the editor's tablet too" {
  script = """
    tablets ann bo
    row Ridge Ridge Creek Marsh
    row Ridge Ridge Creek Marsh
    ann: name Ridge Oak
    bo: name Creek Oak
    sync
    bo: name Oak@c1 Elm
    bo: thin Oak
    sync
    ann: plant Oak
    ann: ledger
    """
  expect printed(script) == """
    ann1: ann named Ridge Oak
    bo1: bo named Creek Oak
    sync ann, bo: agreed after 2 ticks (8 sent, 0 lost, 0 repeated, 0 crashes)
    bo2: bo named Oak@c1 Elm
    bo3: bo thinned Oak (4 cells)
    sync ann, bo: agreed after 2 ticks (6 sent, 0 lost, 0 repeated, 0 crashes)
    ann2: ann planted Oak (4 cells)

    The ledger on ann's tablet, for all dates
    1. Oak: 4 cells, 4 treated (4 planted, 4 thinned)
    In all: 8 cells, 4 treated (4 planted, 4 thinned)
       ann2: ann planted Oak (4 cells)
       bo3: bo thinned Oak (4 cells)


    """
}

test "a clash of three ends when only one of them is left" {
  script = """
    tablets ann bo cy
    row Ridge Ridge Creek Marsh
    row Ridge Ridge Creek Marsh
    ann: name Ridge Oak
    bo: name Creek Oak
    cy: name Marsh Oak
    sync
    cy: name Oak@d1 Elm
    cy: plant @a1
    cy: thin @c1
    cy: split Oak@a1 a1:a2
    cy: plant Oak
    cy: ledger
    """
  expect printed(script) == """
    ann1: ann named Ridge Oak
    bo1: bo named Creek Oak
    cy1: cy named Marsh Oak
    sync ann, bo, cy: agreed after 4 ticks (22 sent, 0 lost, 0 repeated, 0 crashes)
    cy2: cy named Oak@d1 Elm
    cy3: cy planted Oak@a1 (4 cells)
    cy4: cy thinned Oak@c1 (2 cells)
    cy5: cy split Oak@a1 into cy5a, cy5b
    cy6: cy planted Oak (2 cells)

    The ledger on cy's tablet, for all dates
    1. cy5a: 2 cells, 2 treated (2 planted, 0 thinned)
    2. cy5b: 2 cells, 2 treated (2 planted, 0 thinned)
    3. Oak: 2 cells, 2 treated (2 planted, 2 thinned)
    In all: 8 cells, 6 treated (6 planted, 2 thinned)
       cy3: cy planted Oak@a1 (4 cells)
       cy4: cy thinned Oak@c1 (2 cells)
       cy6: cy planted Oak (2 cells)


    """
}
