test "each set gets its own text, and a C call is made only when the last one's texts run out" {
  // One C call has room for four of these replays.
  reports = batch.parse("report a\nnegatives brackets\nreport b\n" + "row -1\n".repeat(6_000))
  found = old_writer.run(reports)[1].found
  sets = List.filled_by(9, at => if at % 3 == 0 { List<Global>() } else { [Global.negatives] })
  var replays = Replays(reports[1], found, sets)
  expect OldWriter.replay never called

  for at, globals in sets {
    expect replays.next().contains("(1.00)") == globals.has(:negatives)
    expect OldWriter.replay.calls.size == at / 4 + 1
  }
}
