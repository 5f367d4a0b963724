const problem = io.Error { path: "drafts/essay.txt", reason: :missing }
const reason = "no such file or folder"

test "a notice that fits is shown whole" {
  (notice, line) = each(
    (Notice.message("Saved"), "Saved"),
    (Notice.refused(:export, "it's blank"), "Not exported: it's blank"),
    (Notice.failed(:save, problem), `Not saved: "drafts/essay.txt": no such file or folder`),
    (
      Notice.rescued("copy.txt", problem),
      `Not saved, but copied to copy.txt: "drafts/essay.txt": no such file or folder`,
    ),
  )
  expect notice.fitted(line.size) == Fitted { above: [], line }
}

test "a path gives way to its reason, until the line couldn't say what failed" {
  (job, start) = each((Job.export, "Not exported…"), (Job.save, "Not saved: \"…"))
  notice = Notice.failed(job, problem)
  expect notice.fitted(37) == Fitted { above: [], line: "{start}: {reason}" }
  expect notice.fitted(36).above == [reason]
}

test "a rescue's path and then the reason go above a line that cuts them short" {
  notice = Notice.rescued("copy.txt", problem)
  expect notice.fitted(36)
    == Fitted { above: [reason], line: "Not saved, but copied to copy.txt: …" }
  expect notice.fitted(20) == Fitted { above: ["copy.txt", reason], line: "Not saved, but copi…" }
}
