test "a legend names each mark, in the mark's own color" {
  line = with_legend(Line.of(:plain, "Key: "), [:working, :junk, :both])
  expect line.runs.map(run => (run.text, run.style)) == [
    ("Key: ", Ink.plain.style),
    ("█ working  ", Ink.working.style),
    ("░ junk  ", Ink.junk.style),
    ("▒ both", Ink.working.style),
  ]
}
