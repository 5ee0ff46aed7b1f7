// How a Dating's links are tied to its clues.
part of dating

spec fn follows_from(
  statement: Statement,
  links: [Link],
  events: Map<Text, Size>,
  limits: [Span],
) -> Bool {
  every years: List<Int> {
    if satisfies(years, limits, links) { is_true(statement, events, years) }
  }
}

spec fn implies(statement: Statement, link: Link, events: Map<Text, Size>, limits: [Span]) -> Bool {
  every years: List<Int> {
    if is_within(years, limits) and is_true(statement, events, years) { holds(link, years) }
  }
}

proof fn links_mean_clues(dating: Dating) {
  claim every years: List<Int> {
    satisfies(years, dating.limits, dating.links) == dating.fits(years, dating.clues)
  }
}
