import ../../share/changes
import ../../share/terms { we_send }

test "a line that merges two spellings is compared as it will be once it's saved" {
  before = [we_send("Réunion", 1_000, 0.1), we_send("Reunion", 3_000, 0.1)]
  merged = we_send("Reunion", 4_000, 0.1)
  expect changes.between(before, [merged])[0] == :kept(before[0], merged)
  expect values_by_route(before).get(merged.route()) == before[0].value()
}
