import ./grid { Grid }
import ./sketches { work_entry }

test "borders run between stands, and work is marked on its cells" {
  stands = Patches.of(Grid { width: 3, height: 2 }, [0, 0, 1, 2, 0, 1])
  jobs = [work_entry(0, [0], :planting, [0, 1]), work_entry(0, [0], :thinning, [1, 2])]
  ground = Ground.of(jobs, 6)
  expect picture(stands, ground).lines() == [
    "    a   b   c",
    "  ┌───────┬───┐",
    "1 │1^   * │2/ │",
    "  ├───┐   │   │",
    "2 │3. │ . │ . │",
    "  └───┴───┴───┘",
  ]
}

test "columns stay in line when the numbers and letters get long" {
  stands = Patches.of(Grid { width: 30, height: 11 }, List.filled_by(330, cell => cell / 2))
  lines = picture(stands, Ground.of([], 330)).lines()
  expect lines[1..].all(line => line.char_count() == 3 + 30 * 6 + 1)
  expect lines[0].ends_with("ad") and lines[0].size == 3 + 30 * 6 - 1
}
