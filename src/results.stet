// What happened to each sentence and each scenario.
import ./syntax { Sentence }

// `failed` holds the text of the step's failure.
pub type Outcome = passed | failed(Text) | skipped | undefined | ambiguous | mismatched

pub data SentenceResult { sentence: Sentence, outcome: Outcome }

// A scenario is `blocked` by an undefined, ambiguous or mismatched sentence, or else `stopped` if
// the run was told to stop before it. Either way, none of it has run.
pub type Status = passed | failed | blocked | stopped

pub data ScenarioResult {
  source: Text,
  title: Text,
  line: Int,
  status: Status,
  steps: List<SentenceResult>,
  cleanup: List<SentenceResult>,
}
