// Describes a response by the changes that the report shows, which in a full report is all of them.
import ./brief { ShortSize }
import ./change_lines { LineWriter }
import ./corpus { Corpus }
import ./places { Place }
import ./repeats { Repeats }
import ./separation { Separation }

const shortened_line = "      short additions not shown\n"

// The lines don't always say just where the changes are, so this has their places too.
pub data Description { lines: Text, places: List<Place> }

// It's for a brief report if it has a short size.
pub data Describer {
  corpus: read Corpus,
  separation: read Separation,
  repeats: read Repeats,
  short_size: ShortSize?,
}

pub fn Describer.describe(self, response: Size) -> Description {
  // Each of its changes is a line, in order, and there are no others.
  claim if @short_size is none and @separation.changes[response].size > 0 {
    result.lines
      == @separation.changes[response].map(change => @line_writer(response).line(change)).join("")
  }

  // A brief report has a line for each change that it shows, and then one more if it left any out.
  claim if @short_size is some(size) and @separation.changes[response].size > 0 {
    all_changes = @separation.changes[response]
    shown = brief.shown(@corpus, @separation.accounts[response], all_changes, size)
    result.lines
      == shown.map(change => @line_writer(response).line(change)).join("")
        + if shown.size < all_changes.size { shortened_line } else { "" }
  }

  // Only a supporter who changed nothing is called word for word.
  claim (result.lines == "      word for word\n")
    == (@separation.changes[response].is_empty()
      and @separation.accounts[response].supported.size > 0)

  (account, all_changes) = (@separation.accounts[response], @separation.changes[response])
  if all_changes.is_empty() {
    lines = if account.supported.is_empty() { "      blank\n" } else { "      word for word\n" }
    return Description { lines, places: [] }
  }

  in_brief = @short_size.map(size => brief.shown(@corpus, account, all_changes, size))
  shown = if in_brief is some(kept) { kept[..] } else { all_changes[..] }
  writer = @line_writer(response)
  var lines = shown.map(change => writer.line(change)).join("")
  if shown.size < all_changes.size { lines.add(shortened_line) }
  Description { lines, places: places.of_changes(account, shown) }
}

fn Describer.line_writer(self, response: Size) -> LineWriter {
  LineWriter.new(@corpus, @separation, @repeats, response)
}
