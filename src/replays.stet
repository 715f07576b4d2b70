// Gives one report's replays a set at a time. A C call answers only as many sets as fit in it, so
// this keeps that call's texts, and makes another call when they run out.
import ./batch { Report }
import ./old_writer { Global, Globals, OldWriter }

pub type Replays {
  report: read Report,
  found: read Globals,
  sets: [List<Global>],
  given: Size = 0,

  // What's left of the latest C call's answer, which is for the sets from `given` on.
  waiting: List<List<Text>> = [],
}

pub fn Replays.new(report: Report, found: Globals, sets: [List<Global>]) -> Replays {
  Replays { report, found, sets }
}

// Returns what the report prints if just the next set's globals are left behind.
pub fn Replays.next(edit self) -> Text {
  require @given < @sets.size

  if @waiting.is_empty() {
    @waiting = old_writer.replay([@report], @found, @sets[@given..])
  }

  @given += 1
  var texts = @waiting.remove(0)
  texts.remove(0)
}

// A replay with just these globals printed this text.
pub spec fn was_printed(globals: [Global], text: Str) -> Bool {
  any OldWriter.replay(_, _, sets) returned answer {
    answer is :ok(by_set)
      and any at, texts in by_set { sets.get(at) == globals and texts.get(0) == text }
  }
}

// This many texts have been given, and each that's waiting came from a replay with its own set.
pub spec fn Replays.has_given(self, count: Int) -> Bool {
  @given == count
    and count + @waiting.size <= @sets.size
    and every at, texts in @waiting { texts.size == 1 and was_printed(@sets[count + at], texts[0]) }
}
