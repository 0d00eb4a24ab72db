// Times proposals for 10,000 a side, which would hold up the scripts in test/.
import ../test/real_pools { check_one_ranking }

fn main() { check_one_ranking(10_000) }
