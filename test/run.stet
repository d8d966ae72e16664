// Plays the largest round on the built server. Hashing a password is slow, so only 20 of its
// laboratories join and report here. In slow/all_report.stet they all do.
import ./helpers/largest_round

fn main() { largest_round.play(20) }
