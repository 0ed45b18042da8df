// The proofs say nothing of a call that panics.
test "the first muddle takes thirty crossings, wherever it's begun" {
  first = each(0..16)
  expect tidied_afresh(Keepsake.all, first).count == 30
  expect tidied(Muddle.first(), Keepsake.all[first].garden).count == 30
}
