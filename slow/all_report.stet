// The round of test/run.stet, with all 1,000 laboratories reporting. Run it in an empty folder,
// with the built server's path in PROGRAM, a free port in PORT, and that port's address in URL.
import ../test/helpers/largest_round
import ../test/helpers/service

fn main() { largest_round.play(service.max_labs) }
