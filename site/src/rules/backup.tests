import ./sample { sample_plan }

test "a backup is refused if it would count someone twice, or has half a couple or no host" {
  text = json.encode(sample_plan())
  expect read_plan(text) == sample_plan()
  (sound, damaged) = each(
    (`"id":17,"name"`, `"id":16,"name"`),
    (`[16,17]`, `[16,4]`),
    (`"id":1,"name"`, `"id":-1,"name"`),
  )
  expect text.contains(sound) and read_plan(text.replace(sound, damaged)) is none
}
