// What came of one board of the sheet. The report and the picking both start from these.
import ./dimensions { Dimensions }
import ./verdict { Tally, Verdict }

pub data Outcome {
  label: Text,
  verdict: Verdict,
  tally: Tally,
  size: Dimensions?,  // For suggesting a retest. A sorted board is sold by its placement's size.
}
