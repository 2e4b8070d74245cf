import ./vector { at }

fn row() -> Fence { Fence([[at(0.0, 0.0), at(540.0, 0.0)]]) }

fn nudged_row(strength: Strength) -> List<Hive> {
  var hives = List.filled(6, Hive())
  send_nudge(edit hives, row(), 0, strength)
  hives
}

fn let_pass(edit hives: List<Hive>, tenths: Int) {
  for _ in 0..tenths {
    for edit hive in hives { hive.advance(0.1) }
  }
}

test "the hives of a row start swinging one after another" {
  var hives = nudged_row(60)
  let_pass(edit hives, 1)
  expect hives.map(hive => hive.hardest_shake) == [60, 0, 0, 0, 0, 0]
  let_pass(edit hives, 1)
  expect hives.map(hive => hive.hardest_shake) == [60, 45, 0, 0, 0, 0]
  let_pass(edit hives, 3)
  expect hives.map(hive => hive.hardest_shake) == [60, 45, 30, 15, 0, 0]
}

test "a faint shake swings a hive without waking it" {
  var hives = nudged_row(60)
  let_pass(edit hives, 5)
  expect hives[3].swing > 0.0 and not hives[3].is_disturbed()
  expect swarms(hives, row()).map(place => place.x.round()) == [45.0, 135.0, 225.0]
}

test "the bees go back in, but the hive still counts as disturbed" {
  var hives = nudged_row(60)
  let_pass(edit hives, 60)
  expect swarms(hives, row()).is_empty() and hives.all(hive => hive.swing == 0.0)
  expect hives.count(hive => hive.is_disturbed()) == 3
  expect hives[0].awake_for.is_near(5.9, 0.01) and hives[2].awake_for.is_near(5.6, 0.01)
}

test "where two nudges meet, the stronger one counts" {
  var hives = nudged_row(90)
  send_nudge(edit hives, row(), 5, 50)
  let_pass(edit hives, 10)
  expect hives.map(hive => hive.hardest_shake) == [90, 75, 60, 45, 35, 50]
}
