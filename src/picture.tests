import ./grid { Grid }
import ./log { Entry, Treatment, Work }

fn job(treatment: Treatment, take cells: List<Cell>) -> Frozen<Entry> {
  Frozen.of(Entry { author: 0, seen: [0], act: :work(Work { treatment, stand: "A", cells }) })
}

test "borders run between stands, and work is marked on its cells" {
  stands = Patches.of(Grid { width: 3, height: 2 }, [0, 0, 1, 2, 0, 1])
  ground = Ground.of([job(:planting, [0, 1]), job(:thinning, [1, 2])], 6)
  expect picture(stands, ground).lines() == [
    "    a   b   c",
    "  ┌───────┬───┐",
    "1 │1^   * │2/ │",
    "  ├───┐   │   │",
    "2 │3. │ . │ . │",
    "  └───┴───┴───┘",
  ]
}

test "columns stay in line when the numbers and letters get long" {
  stands = Patches.of(Grid { width: 30, height: 11 }, List.filled_by(330, cell => cell / 2))
  lines = picture(stands, Ground.of([], 330)).lines()
  expect lines[1..].all(line => line.char_count() == 3 + 30 * 6 + 1)
  expect lines[0].ends_with("ad") and lines[0].size == 3 + 30 * 6 - 1
}
