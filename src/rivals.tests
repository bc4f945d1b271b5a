fn lap_of(rival: Rival, seed: Int) -> Lap {
  var rng = random.new(seed)
  rival.run(edit rng).lap
}

test "on a usual day, Okafor keeps to the plan and changes legs twice" {
  splits = lap_of(:okafor, 1).splits
  expect splits.map(split => split.strides) == [20, 13, 13, 13, 13, 13, 14, 14, 15, 15]
  expect splits.map(split => split.lead.name[..1]).join("") == "llllllrlll"
}

test "there's a rival for an expert, one for a regular and one for a beginner" {
  medians = Rival.all.map(rival => List.filled_by(15, seed => lap_of(rival, seed).time).sorted()[7])
  expect 4700 < medians[0] < 4800 and 4850 < medians[1] < 5000 and 5100 < medians[2] < 5300
}

test "a rival's trail alternates feet from the blocks to the finish" (rival: Rival, seed: Int) {
  var rng = random.new(seed)
  Performance { trail, lap: finished, .. } = rival.run(edit rng)
  for i in 1..trail.size {
    expect trail[i].time > trail[i - 1].time
      and trail[i].footfall.foot != trail[i - 1].footfall.foot
  }

  expect trail.size - 1 == finished.splits.sum(split => split.strides + 1) + finished.run_in
}
