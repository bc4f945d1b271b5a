fn new_race(seed: Int = 1) -> Race {
  var rng = random.new(seed)
  Race.new(edit rng)
}

// The player copies each tap of one rival.
fn shadowing(rival: Rival, seed: Int = 1) -> Race {
  var contest = new_race(seed)
  contest.player.set_effort(rival.effort)
  for touchdown in contest.rivals[Int(rival)].trail[1..] {
    expect contest.player.tap(touchdown.footfall.foot, touchdown.time) == :stepped
  }

  contest
}

test "a player who taps as a rival does runs the same lap" (seed: Int) {
  rival = each(Rival.all)
  contest = shadowing(rival, seed)
  expect contest.player.lap == contest.rivals[Int(rival)].lap
}

test "a dead heat shares a place, and the next place is skipped" {
  contest = shadowing(:lindqvist)
  field = contest.results() else panic("the player has finished")
  expect field.map(placing => (placing.place, placing.rival))
    == [(1, :okafor), (2, none), (2, :lindqvist), (4, :baptiste)]
  expect contest.place(60_000) == 2
}

test "there are no results until the player finishes" {
  contest = new_race()
  expect contest.results() is none
  expect contest.place(-500) == 1 and contest.place(1000) == 4
}

test "during the race, the player drops a place the moment that a rival is past" {
  var contest = new_race()
  _ = contest.player.tap(:left, 1)
  _ = contest.player.tap(:right, 130)
  var places = Set<Int>()
  for now in 300..3000 by 5 {
    at = contest.player_pose(now).at()
    not_past = contest.rivals.count(performance => rival_pose(performance, now).at() <= at)
    expect contest.place(now) == 4 - not_past
    places.add(contest.place(now))
  }

  expect places.has(1) and places.has(4)
}

test "the player waits on the first mark for a late tap" {
  var contest = new_race()
  expect contest.player_pose(5000).at() == 0

  _ = contest.player.tap(:left, 200)
  expect contest.player_pose(200).at() == contest.player.footfall.at
  expect contest.player_pose(200 + 140).progress == 500
  expect contest.player_pose(5000).at() == contest.player.marks()[0].at
}

test "a rival is drawn moving forward, and crosses the line at the official time" {
  performance = new_race().rivals[each(0..3)]
  for now in -1000..70_000 by 37 {
    expect rival_pose(performance, now).at() <= rival_pose(performance, now + 37).at()
  }

  finish = performance.lap.time * 10
  expect rival_pose(performance, finish - 12).at() < 400_000
  expect rival_pose(performance, finish + 2).at() >= 400_000
}
