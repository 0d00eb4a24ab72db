// Times proposals for 10,000 a side, which would hold up the scripts in test/.
import ../test/proposals { check_scattered_ranking }

fn main() { check_scattered_ranking(10_000) }
