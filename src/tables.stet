// The ranked tables of `report` and `causes`, which show their top rows and add up the rest.
import unicode
import ./ledger { Waiting }
import ./wording { amount }

// A column's heading, and the side that its cells line up on.
pub type Column = left(Str) | right(Str)

fn lay_out(columns: [Column], take rows: List<List<Text>>) -> Text {
  var headings = List<Text>(), alignments = List<unicode.Align>()
  for column in columns {
    :left(heading) | :right(heading) = column
    headings.push(heading)
    alignments.push(if column is :left(_) { :left } else { :right })
  }

  rows.insert(0, headings)
  unicode.format_table(rows, alignments)
}

// Has a row for each of the first `top` entries. `sum_up` describes all of the entries for the
// title, and those that are left for the last line. With no entries, there's no table.
pub fn ranked_table<T>(
  title: Str,
  columns: [Column],
  ranked: [T],
  top: Int,
  row: fn(T) -> List<Text>,
  sum_up: fn([T]) -> Text,
) -> Text {
  if ranked.is_empty() { return "" }
  var text = "\n{title}: {sum_up(ranked)}\n{lay_out(columns, ranked.first_items(top).map(row))}"
  if ranked.size > top { text.add("Not shown: {sum_up(ranked[top..])}\n") }
  text
}

pub fn waiting_in<T>(entries: [(Waiting, T)]) -> Waiting { entries.sum(((waiting, _)) => waiting) }

// As in "2 jams, 11s of waiting".
pub fn tally<T>(noun: Str, entries: [(Waiting, T)]) -> Text {
  "{entries.size.with_noun(noun)}, {amount(waiting_in(entries))} of waiting"
}
