import ../../share/checker { Checker, keeping, list_of }

// These make matches that touch each other, or an exception.
const pieces: [Str] = ["é", " ", "&", "%", ".", " USA", " etc.", " R&D", "“", "”"]

test "each match is marked once, and nothing else is" (picks: List<u8>, kept_before: u8) {
  checker = Checker(list_of(["&>and", "%>per cent", "USA>U.S.", "etc.>and so on"], ["R&D"]))
  checked = checker.check(picks.map(pick => pieces[Int(pick) % pieces.size]).join(""))
  kept = checked.findings.map(it => it.offset).filter(offset => offset < kept_before)
  stretches = of(checked, keeping(kept))

  marked = stretches.filter(it => it.mark is :finding(_, _))
  expect marked.size == checked.findings.size
  for i, finding in checked.findings {
    is_waiting = finding.is_quoted and not kept.has(finding.offset)
    expect marked[i].mark == :finding(i, is_waiting) and marked[i].written == finding.written
  }

  for other in stretches.filter(it => it.mark is not :finding(_, _)) {
    expect other.corrected == other.written
    expect (other.mark == :protected) == (other.written == "R&D")
  }
}
