// Times the tables with many ties at their widest. It takes minutes, so the gate leaves it out.

import /test/ties { check_experiment, check_few_records, check_indicators }

fn main() {
  _ = check_indicators(24)
  _ = check_experiment(23)
  check_few_records(24, 10, max_parents: 3)
  check_few_records(24, 30, max_parents: 5)
}
