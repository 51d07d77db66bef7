// The mailings that have been charged, and what they've saved in all.
import fields
import locale
import time
import extra/data_table
import ../../share/figures
import ../../share/postage { Dollars }
import ../../src/overview { Listed }
import ./listing { Listing }
import ./money { dollars }

data ClosedRow {
  id: Text,
  title: Text,
  mails_on: time.Date,
  pieces: Int,
  alone: Dollars,
  saved: Dollars,
  together: Dollars,
}

ClosedRow is fields.Fields

fn row_for(listed: Listed) -> ClosedRow? {
  (mailing, sums) = (listed.mailing, try listed.figures)
  ClosedRow {
    id: mailing.id,
    title: mailing.details.title,
    mails_on: mailing.details.mails_on,
    pieces: sums.pieces,
    alone: sums.alone,
    saved: sums.saved(),
    together: sums.together,
  }
}

pub view ClosedMailings(closed: List<Listed>) {
  live total = figures.total(closed.filter_map(listed => listed.figures))
  live columns = [
    data_table.column("title", "Mailing", cell_class: "wrap"),
    data_table.column("mails_on", "Date"),
    data_table.column("pieces", "Pieces", searchable: false),
    data_table.column("alone", "Alone", searchable: false),
    data_table.column("saved", "Saved", searchable: false),
    data_table.column("together", "Charged", searchable: false),
  ]
  live table = data_table.table(closed.filter_map(row_for), row => row.id, @columns)

  <section class="stack">
    <hgroup>
      <h2>"Closed mailings"</h2>
      <p>
        "Mailing together has saved " <b class="success">{dollars(@total.saved())}</b>
        " on {@total.pieces.with_noun("piece", "pieces")}."
      </p>
    </hgroup>
    <Listing table={@table} label="Closed mailings">
      view cell(row, field) {
        match field {
          "title" => <a class="row-link" href="/mailings/{row.id}">{row.title}</a>
          "mails_on" => "{locale.date(row.mails_on)}"
          "pieces" => "{row.pieces.with_commas()}"
          "alone" => "{dollars(row.alone)}"
          "saved" => <span class={if row.saved > 0 { "success" } else { "muted" }}>
            {dollars(row.saved)}
          </span>
          else => <b>{dollars(row.together)}</b>
        }
      }
    </Listing>
  </section>
}
