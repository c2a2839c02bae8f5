// Checks the report on 24 fields, the most that's accepted by default. It takes about a minute by
// `stet run`, so the gate leaves it out.

import /test/report { check_chain }

fn main() { check_chain(24, 10_000) }
