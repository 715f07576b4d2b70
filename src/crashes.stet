// A crash in the C code is a panic of the call. This provider stands in front of the C code, and
// turns that into a call with no answer. A panic anywhere else is still a panic.
import tasks
import ./batch { Report }
import ./columns { Columns, Line, Style }
import ./old_writer { Global, Globals, OldWriter }

pub data Contained {}

pub Contained is Columns {
  fn format(self, style: Style, pages: [List<Line>]) -> Columns.format {
    tasks.isolated(() => Columns.format(style, pages)) catch _ { :malformed }
  }
}

pub Contained is OldWriter {
  fn run(self, reports: [Report]) -> OldWriter.run {
    tasks.isolated(() => OldWriter.run(reports)) catch _ { :malformed }
  }

  fn replay(
    self,
    reports: [Report],
    found: Globals,
    sets: [List<Global>],
    all: [Global],
  ) -> OldWriter.replay {
    tasks.isolated(() => OldWriter.replay(reports, found, sets, all)) catch _ { :malformed }
  }
}
