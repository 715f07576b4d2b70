// Finds the pages of a report that earlier reports changed, and the globals behind each one.
//
// A global that was left behind may do no harm, so this experiments: it prints the report again
// with each set of them, smallest first, until the page comes out wrong in just the same way.
import ./batch { Report }
import ./old_writer { Global, Trace }

// A page is none where the report didn't reach it.
pub data Difference { number: Size, expected: Text?, actual: Text? }

// These globals are enough to give the changed page exactly, and no smaller set is.
pub data ChangedPage { difference: Difference, globals: List<Global> }

// A report that only feeds out an earlier report's page has printed nothing on it.
fn split_pages(text: Str) -> List<Str> { text.split('\x0c').filter(page => page != "") }

pub fn differences(expected_text: Str, actual_text: Str) -> List<Difference> {
  expected = split_pages(expected_text)
  actual = split_pages(actual_text)
  var found = List<Difference>()
  for at in 0..max(expected.size, actual.size) {
    if expected.get(at) != actual.get(at) {
      found.push(Difference { number: at + 1, expected: expected.get(at), actual: actual.get(at) })
    }
  }

  found
}

// Leaving out one global at a time wouldn't do, since two that cancel out would both seem needed.
fn subsets_by_size(globals: [Global]) -> List<List<Global>> {
  var subsets: List<List<Global>> = [[]]
  for global in globals { subsets += subsets.map(subset => subset + [global]) }
  subsets.sorted_by(subset => subset.size)
}

// Compares what the old writer printed for a report in a batch with what it prints for it alone.
pub fn find(report: Report, alone: Trace, in_batch: Trace) -> List<ChangedPage> {
  leftovers = Global.all.filter(global => in_batch.found.value(global) != alone.found.value(global))
  var unexplained = differences(alone.text, in_batch.text), changed = List<ChangedPage>()
  for globals in subsets_by_size(leftovers)[1..] {
    if unexplained.is_empty() { break }

    text = old_writer.replay(report, in_batch.found, globals)
    replayed = split_pages(text)
    for difference in replace(edit unexplained, []) {
      if replayed.get(difference.number - 1) == difference.actual {
        changed.push(ChangedPage { difference, globals })
      } else {
        unexplained.push(difference)
      }
    }
  }

  if not unexplained.is_empty() { panic("the old writer has state that Global doesn't list") }
  changed.sort_by(page => page.difference.number)
  changed
}
