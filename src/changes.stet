// Finds the pages of a report that earlier reports changed, and the globals behind each one.
//
// A global that was left behind may do no harm, so this experiments. It sets aside the leftovers
// that can't affect the report, and prints the report again with sets of the others, smallest
// first, until each changed page has come out wrong in just the same way.
import ./batch { Report }
import ./old_writer { Global, OldWriter, Trace }
import ./replays { Replays, was_printed }

// A page is none where the report didn't reach it.
pub data Difference { number: Size, expected: Text?, actual: Text? }

// These globals are enough to give the changed page exactly, and no smaller set is.
pub data ChangedPage { difference: Difference, globals: List<Global> }

// A report that only feeds out an earlier report's page has printed nothing on it.
fn split_pages(text: Str) -> List<Str> { text.split('\x0c').filter(page => page != "") }

pub fn differences(expected_text: Str, actual_text: Str) -> List<Difference> {
  // These are just the pages that differ, in order, each with both its texts.
  spec wanted = split_pages(expected_text)
  spec printed = split_pages(actual_text)
  claim result.map(page => page.number - 1)
    == range_list(0, max(wanted.size, printed.size)).filter(at => wanted.get(at) != printed.get(at))
  claim every page in result {
    page.expected == wanted.get(page.number - 1) and page.actual == printed.get(page.number - 1)
  }

  expected = split_pages(expected_text)
  actual = split_pages(actual_text)
  var found = List<Difference>()
  for at in 0..max(expected.size, actual.size) {
    if expected.get(at) != actual.get(at) {
      found.push(Difference { number: at + 1, expected: expected.get(at), actual: actual.get(at) })
    }
  }

  found
}

// Leaving out one global at a time wouldn't do, since two that cancel out would both seem needed.
fn subsets_by_size(globals: [Global]) -> List<List<Global>> {
  var subsets: List<List<Global>> = [[]]
  for global in globals { subsets += subsets.map(subset => subset + [global]) }
  subsets.sorted_by(subset => subset.size)
}

// A report's own settings come before all that it prints, and only a subtotal prints the group's
// sum. Each leftover that's ruled out here halves the replays.
fn can_affect(global: Global, report: Report) -> Bool {
  match global {
    :page_length => not report.steps.any(step => step.call is :set_page_length(_))
    :label_width => not report.steps.any(step => step.call is :set_label_width(_))
    :amount_width => not report.steps.any(step => step.call is :set_amount_width(_))
    :negatives => not report.steps.any(step => step.call is :set_negatives(_))
    :group_sum => report.steps.any(step => step.call is :subtotal)
    :heading | :line | :page | :running_sum => true
  }
}

// Every set of one or more leftover globals that can affect the report, smallest first.
fn candidates(report: Report, alone: Trace, in_batch: Trace) -> List<List<Global>> {
  claim every later in 0..result.size {
    every earlier in 0..later { result[earlier].size <= result[later].size }
  }

  leftovers =
    in_batch.found.differing_globals(alone.found).filter(global => can_affect(global, report))
  subsets_by_size(leftovers)[1..]
}

spec fn has_page(text: Str, difference: Difference) -> Bool {
  split_pages(text).get(difference.number - 1) == difference.actual
}

// A replay with just these globals gave the changed page.
spec fn is_enough(globals: [Global], difference: Difference) -> Bool {
  any text: Text { was_printed(globals, text) and has_page(text, difference) }
}

// A replay with just these globals gave some other page, or none.
spec fn is_ruled_out(globals: [Global], difference: Difference) -> Bool {
  any text: Text {
    was_printed(globals, text) and not has_page(text, difference)
  }
}

spec fn has_fewest(page: ChangedPage, sets: [List<Global>]) -> Bool {
  is_enough(page.globals, page.difference) and every fewer in sets {
    if fewer.size < page.globals.size { is_ruled_out(fewer, page.difference) }
  }
}

// `text` is a replay with these globals. Removes and returns the changed pages that it has too.
fn take_explained(
  edit unexplained: List<Difference>,
  globals: [Global],
  text: Str,
) -> List<ChangedPage> {
  claim is_permutation(result.map(page => page.difference) + unexplained, old unexplained)
  claim every page in result { page.globals == globals and has_page(text, page.difference) }
  claim every each in unexplained { not has_page(text, each) }

  pages = split_pages(text)
  var explained = List<ChangedPage>()
  for done, difference in unexplained.take() {
    invariant is_permutation(
      explained.map(page => page.difference) + unexplained,
      (old unexplained)[..done],
    )

    if pages.get(difference.number - 1) == difference.actual {
      explained.push(ChangedPage { difference, globals })
    } else {
      unexplained.push(difference)
    }
  }

  explained
}

// Compares what the old writer printed for a report in a batch with what it prints for it alone.
pub fn find(report: Report, alone: Trace, in_batch: Trace) -> List<ChangedPage> {
  // It fails only if a replay went unanswered.
  claim if fails {
    any OldWriter.replay(_, _, _) returned answer { answer is not :ok(_) }
  }

  // Every page that differs is listed once, and no other is.
  claim if succeeds {
    is_permutation(result.map(page => page.difference), differences(alone.text, in_batch.text))
  }

  // A page's globals gave that page in a replay, and every smaller candidate was tried and didn't.
  // That no other set could give the page is only tested.
  claim if succeeds {
    every page in result { has_fewest(page, candidates(report, alone, in_batch)) }
  }

  // Each replay is of this report, with the values that it found in the batch.
  claim before OldWriter.replay(reports, found, _) {
    reports == [report] and found == in_batch.found
  }

  sets = candidates(report, alone, in_batch)
  var replays = Replays(report, in_batch.found, sets)
  var unexplained = differences(alone.text, in_batch.text), changed = List<ChangedPage>()
  spec wanted = unexplained
  for tried, globals in sets {
    invariant replays.has_given(tried)
    invariant is_permutation(changed.map(page => page.difference) + unexplained, wanted)
    invariant every page in changed { has_fewest(page, sets) }
    invariant every each in unexplained {
      every at in 0..tried { is_ruled_out(sets[at], each) }
    }

    if unexplained.is_empty() { break }

    text = replays.next()
    prove was_printed(globals, text)
    changed += take_explained(edit unexplained, globals, text)
  }

  if not unexplained.is_empty() {
    panic("no set of leftovers gives a changed page: Global lacks one, or can_affect left it out")
  }

  changed.sort_by(page => page.difference.number)
  changed
}
