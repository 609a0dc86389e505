import ../samples { dutch }

fn parsed(found: [Str]) -> List<names.LogFile> {
  found.map(path => names.parse(path) else panic("a test has a mistyped path"))
}

fn plan_for(found: [Str], scanned: [Text]) -> FolderPlan {
  make(plan.make(parsed(found), dutch()).decisions, scanned, dutch())
}

test "a log's old folders may be removed, and its new ones are synced with those that were found" {
  folders =
    plan_for(["2026-07-02/00/a_003000_1.log"], ["2026-07-02", "2026-07-02/00", "2026-08-01"])
  expect folders.vacated == ["2026-07-02", "2026-07-02/00"]
  expect folders.in_use
    == ["2026-07-01", "2026-07-01/22", "2026-07-02", "2026-07-02/00", "2026-08-01"]
}

test "a log may have left ambiguous if its machine's first, by counter, was at a change" {
  at_change = "2026-03-29/01/g_013000Z_2_was+0100.log"
  summer = "2026-07-01/11/g_110000Z_3_was+0100.log"
  winter = "2026-01-05/11/g_110000Z_1_was+0100.log"
  left = "ambiguous/2026-07-01/12"
  scanned: List<Text> = ["ambiguous", "ambiguous/2026-07-01", left]
  expect plan_for([summer, at_change], scanned).vacated.has(left)
  expect not plan_for([at_change, summer, winter], scanned).vacated.has(left)
}
