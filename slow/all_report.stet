// The round of test/run.stet, with all 1,000 laboratories reporting. Run it in an empty folder,
// with the built server's path in PROGRAM, a free port in PORT, and that port's address in URL.
import ../test/run

fn main() { run.play(run.lab_count) }
