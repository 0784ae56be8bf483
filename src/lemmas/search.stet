part of search

proof fn tried_are_counted(range: Range, mine: u16?, end: Int) {
  require end >= 0
  claim count_tried_below(range, mine, end)
    == max(min(end, range.high + 1) - range.low, 0)
      + Int(mine is some(magic) and magic < end and not (range.low <= magic <= range.high))
  decreases end

  if end > 0 { tried_are_counted(range, mine, end - 1) }
}

proof fn finishers_were_tried(findings: Findings, range: Range) {
  require has_no_repeats(findings.finishers)
  require every score in findings.finishers { is_tried(range, findings.mine?.magic, score.magic) }
  claim findings.finishers.size <= findings.tried_count(range)

  // A constant from outside the range takes the place just after it.
  pigeonhole_in_range(
    findings.finishers,
    score => if range.low <= score.magic <= range.high { Int(score.magic) } else { range.high + 1 },
    range.low,
    range.low + findings.tried_count(range),
  )
}
