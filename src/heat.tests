// For the tests of how a race is drawn. Its gun is at time 0, and there are no rivals.
pub fn solo_heat(take player: Runner, calls: Counts, take prior_best: Lap?) -> Heat {
  Heat { race: Race { player, rivals: [] }, calls, gun: 0, prior_best }
}
