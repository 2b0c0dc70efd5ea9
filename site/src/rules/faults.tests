import ./samples { after, exchanging, put }

test "a defeat accounts for each position and rotation once" {
  attempts = findings(after(samples.defeat()).yours, :giraffe).flat_map(finding => finding.attempts)
  expect attempts.size == 9 * 7 * 4 and Set.of(attempts).size == attempts.size
}

test "only the faults that occur are listed" {
  palace = after(exchanging([put(:elephant, 4, 2)])).yours
  expect findings(palace, :cake).map(finding => finding.fault)
    == [:path, :appetite, :room, :overlap, :wall]
  expect findings(palace, :peacock).map(finding => finding.fault)
    == [:path, :noise, :overlap, :wall]
}
