// A test helper that takes a workload as `lines` ends the last one. A test that's about how a
// workload ends passes its exact bytes as `input` instead.
import ./parser { parse }
import ./workload { Workload }

pub fn parse_lines(lines: Str) -> Workload { parse("{lines}\n") }
