// Why judging by the regions is the same as counting the references in denser places.
part of survey

proof fn fair_is_flagged_rightly(
  verdict: Verdict,
  shares: [Share],
  grid: Grid,
  shaded: [Region],
  references: [Pair],
) {
  require is_fair(verdict, grid, shaded)
  require every share in shares { shaded.any(region => region.share == share) }
  require every region in shaded {
    shares.has(region.share) and is_right_size(region, grid, references)
  }

  claim is_flagged_rightly(verdict, shares, grid, references)
}
