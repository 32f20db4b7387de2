// The results of a whole run.
import ./plans { Problem }
import ./results { ScenarioResult }

pub data Report {
  scenarios: List<ScenarioResult>,
  problems: List<Problem>,
  suggestions: List<Text>,
  unused: List<Text>,
}

// A run of no scenarios doesn't pass, since it likely means that the features weren't found.
pub fn Report.has_passed(self) -> Bool {
  not @scenarios.is_empty() and @scenarios.all(scenario => scenario.status is :passed)
}
