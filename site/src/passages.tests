import ../../share/checker { Checker, keeping, list_of }

// These make matches that touch each other, or an exception, or that follow an article.
const pieces: [Str] = ["é", " ", "&", "%", ".", " USA", " etc.", " R&D", "“", "”", " a prior", " a"]

test "each match is marked once, and nothing else is" (picks: List<u8>, kept_before: u8) {
  rules: [Str] = ["&>and", "%>per cent", "USA>U.S.", "etc.>and so on", "prior>earlier"]
  checker = Checker(list_of(rules, ["R&D"]))
  checked = checker.check(picks.map(pick => pieces[Int(pick) % pieces.size]).join(""))
  kept = checked.findings.map(it => it.offset).filter(offset => offset < kept_before)
  stretches = of(checked, keeping(kept))

  marked = stretches.filter(it => it.mark is :finding(_, _))
  expect marked.size == checked.findings.size
  for i, finding in checked.findings {
    is_waiting = finding.is_quoted and not kept.has(finding.offset)
    is_mended = finding.written == "prior" and not is_waiting and not kept.has(finding.offset)
    expect marked[i].mark == :finding(i, is_waiting)
    expect marked[i].written == if is_mended { "a prior" } else { finding.written }
  }

  for other in stretches.filter(it => it.mark is not :finding(_, _)) {
    expect other.corrected == other.written
    expect (other.mark == :protected) == (other.written == "R&D")
  }
}
