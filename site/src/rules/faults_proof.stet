// Why the findings in faults.stet neither lose nor repeat an attempt.
part of faults

proof fn counts_add_up(tally: [Finding]) {
  claim every attempt: Placement {
    tally.flat_map(finding => finding.attempts).count_of(attempt)
      == tally.sum(finding => finding.attempts.count_of(attempt))
  }
}

proof fn empty_ones_add_nothing(tally: [Finding]) {
  spec kept = tally.filter(finding => not finding.attempts.is_empty())
  spec attempts = tally.flat_map(finding => finding.attempts)
  claim identical(kept.flat_map(finding => finding.attempts), attempts)
  claim kept.sum(finding => finding.attempts.size) == attempts.size
}
