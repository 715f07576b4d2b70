import ./samples

// Lays out one report, whose lines end with `;`.
fn pages_of(calls: Str, length: PageLength) -> List<Page> {
  lay_out("T", entries.of_steps(samples.parse("report a; {calls}")[0].steps), length)
}

test "a group that runs over has its total carried and its heading repeated" {
  expect pages_of("group G; row 1 a; row 2 b; row -7 c; subtotal", 6) == [
    [
      :title("T", 1),
      :rule,
      :heading("G"),
      :row("a", 1, true),
      :row("b", 2, true),
      :carried_forward(3),
    ],
    [
      :title("T", 2),
      :rule,
      :brought_forward(3),
      :continued("G"),
      :row("c", -7, true),
      :carried_forward(-4),
    ],
    [:title("T", 3), :rule, :brought_forward(-4), :continued("G"), :subtotal(-4)],
  ]
}

test "a heading moves to the next page only if its first line doesn't fit" {
  calls = "row 1 a; row 2 b; group G; row 4 c"
  expect pages_of(calls, 6) == [
    [:title("T", 1), :rule, :row("a", 1, false), :row("b", 2, false), :carried_forward(3)],
    [:title("T", 2), :rule, :brought_forward(3), :heading("G"), :row("c", 4, true)],
  ]
  expect pages_of(calls, 7).size == 1
}

test "a report with nothing to say has no pages" { expect pages_of("end", 6).is_empty() }

// Sketches a report's pages without their titles and carried totals.
fn sketch(calls: Str) -> Text {
  sketches = pages_of(calls, 60).map(page => { page.filter_map(line => label_on(line)).join(" ") })

  sketches.join(" | ")
}

fn label_on(line: Line) -> Text? {
  match line {
    :heading(label) | :row(label, _, _) => "{label}"
    :continued(heading) => "({heading})"
    :no_entries => "empty"
    :subtotal(_) => "subtotal"
    :total(_) => "total"
    :title(_, _) | :rule | :brought_forward(_) | :carried_forward(_) => none
  }
}

test "a new-page between a heading and its first line takes the heading along" {
  expect sketch("row 1 a; group G; new-page; row 2 b") == "a | G b"
  expect sketch("row 1 a; group G; new-page; subtotal") == "a | G subtotal"
  expect sketch("row 1 a; new-page; group G; new-page; row 2 b; row 3 c") == "a | G b c"
  expect sketch("group F; group G; new-page; row 2 b") == "F empty | G b"
  expect sketch("group G; new-page; row 2 b") == "G b"
}

test "an empty group stays on its own side of a new-page" {
  expect sketch("row 1 a; group G; new-page; group H; row 2 b") == "a G empty | H b"
  expect sketch("row 1 a; new-page; group G; group H; row 2 b") == "a | G empty H b"
  expect sketch("row 1 a; new-page; group G; new-page; total") == "a | G empty | total"
  expect sketch("row 1 a; new-page; group G") == "a | G empty"
  expect sketch("row 1 a; group G; new-page") == "a G empty"
}

test "a new-page with nothing above or under it does nothing" {
  expect sketch("new-page; total") == "total"
  expect sketch("group G; row 1 a; new-page; new-page; eject") == "G a"
  expect pages_of("new-page", 6).is_empty()
}

// A plain model of where pages break. It takes a report's calls as letters: g for a group, r for a
// row, s for a subtotal, t for the total and | for a new-page. It gives each page's lines, with e
// for "(no entries)" and c for a continued heading.
fn modeled_pages(letters: Str, length: Int) -> List<Text> {
  var text = "{letters}."
  for _ in 0..letters.size { text = text.replace("||", "|") }
  for _ in 0..2 {
    for next in ["g", "t", ".", "|g", "|t", "|."] { text = text.replace("g{next}", "ge{next}") }
  }

  text = text.replace("g|", "|g").replace(".", "")
  var pages = List<Text>(), is_in_group = false
  for part in text.split('|') {
    for at, letter in part.char_list() {
      is_first_page = pages.size == 1
      used = (pages.last()?.size else 0) + if is_first_page { 2 } else { 3 }
      needed = if letter == 'g' { 2 } else { 1 }
      if at == 0 or used + needed + 1 > length {
        pages.push(if is_in_group and letter is 'r' | 's' { "c" } else { "" })
      }

      pages[pages.size - 1].push_char(letter)
      if letter is not 'r' { is_in_group = letter == 'g' }
    }
  }

  pages
}

table letter_of(line: Line) -> Str {
  :heading(_)   => "g"
  :continued(_) => "c"
  :row(_, _, _) => "r"
  :no_entries   => "e"
  :subtotal(_)  => "s"
  :total(_)     => "t"
  else          => ""
}

table call_of(letter: Char) -> Str {
  'g'  => "group G"
  'r'  => "row 1"
  's'  => "subtotal"
  't'  => "total"
  else => "new-page"
}

// Every body of up to this many calls in which each subtotal has an open group.
fn all_bodies(max_size: Int) -> List<Text> {
  var bodies: List<Text> = [""]
  for size in 0..max_size {
    for body in bodies.filter(each => each.size == size) {
      bodies += ["{body}g", "{body}r", "{body}|"]
      if body.trim_chars(ascii_set("r|")).ends_with("g") { bodies.push("{body}s") }
    }
  }

  bodies
}

test "every short report breaks just where a plain model does" {
  length = each(6, 7, 60)
  total = each("", "t")
  for body in all_bodies(7) {
    letters = body + total
    printed = pages_of(letters.char_list().map(call_of).join(";"), length)
    expect (letters, printed.map(page => page.map(letter_of).join("")))
      == (letters, modeled_pages(letters, length))
  }
}
