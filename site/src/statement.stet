// A customer's postage in one mailing, and how it comes about.
import fields
import extra/data_table
import ../../share/outcome { Outcome }
import ../../share/postage { Postage }
import ../../src/mailings { Mailing }
import ../../src/statements { Line, Statement }
import ./jobs_screen { JobTable }
import ./listing { Listing }
import ./mailing_parts { OutcomeBadge, OutcomeKey, outcome_column }
import ./money { Comparison, FineAmount, Saving }
import ./spreadsheets { DownloadButton, download_statement }

pub view StatementBody(mailing: Mailing, statement: Statement, saving_label: Str) {
  figures = statement.figures else return

  <div class="card headline">
    <h2>
      "Postage for {statement.customer}"<small>{figures.pieces.with_noun("piece", "pieces")}</small>
    </h2>
    <Comparison figures={figures}/>
    <Saving figures={figures} label={saving_label}/>
    <p class="muted">
      if mailing.closed_at is not none {
        <b>"Final. "</b>
        "The postage together is the amount to pay."
      } else {
        <b>"Estimate. "</b>
        "This can move until the mailing closes, but together will never cost more than alone."
      }
    </p>
  </div>
  <section class="stack">
    <header>
      <h2>"Area by area"</h2>
      <DownloadButton
        label="Download"
        on.click={download_statement(mailing, statement.customer, statement.lines)}
      />
    </header>
    <LineTable lines={statement.lines}/>
    <OutcomeKey outcomes={statement.lines.map(line => line.outcome)}/>
  </section>
  <section class="stack">
    <h2>"Jobs"</h2>
    <JobTable jobs={statement.jobs}/>
  </section>
}

data LineRow {
  area: Text,
  outcome: Outcome,
  pieces: Int,
  alone: Postage,
  share: Postage,
  together: Postage,
}

LineRow is fields.Fields

fn LineRow.new(line: Line) -> LineRow {
  Line { area, outcome, pieces, alone, share } = line
  LineRow { area, outcome, pieces, alone, share, together: alone - share }
}

view LineTable(lines: List<Line>) {
  live columns = [
    data_table.column("area", "Area"),
    outcome_column(),
    data_table.column("pieces", "Pieces", searchable: false),
    data_table.column("alone", "Alone", searchable: false),
    data_table.column("share", "Share of savings", searchable: false),
    data_table.column("together", "Together", searchable: false),
  ]
  live table = data_table.table(
    lines.map(line => LineRow(line)),
    row => row.area,
    @columns,
    default_sort: "area",
  )

  <Listing table={@table} label="Areas">
    view cell(row, field) {
      match field {
        "area" => <b>{row.area}</b>
        "outcome" => <OutcomeBadge outcome={row.outcome}/>
        "pieces" => "{row.pieces.with_commas()}"
        "alone" => <FineAmount amount={row.alone}/>
        "share" => <span class={if row.share > 0 { "success" } else { "muted" }}>
          <FineAmount amount={row.share}/>
        </span>
        else => <FineAmount amount={row.together}/>
      }
    }
  </Listing>
}
