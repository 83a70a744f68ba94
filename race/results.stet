// What a race returns for each leg.

import ./exchange { Exchange }
import ./official { OfficialTimes }
import ./standings { Standing }
import ./timing { Run }

pub data LegResult {
  // How each team began this leg. It's empty for the first leg, which begins at the gun.
  exchanges: List<Exchange>,
  // Each team's run.
  runs: List<Run>,
  // The true standings at the end of this leg, with the best first.
  standings: List<Standing>,
  // Each team's times in whole seconds, in the same order as the runs.
  official_times: List<OfficialTimes>,
}
