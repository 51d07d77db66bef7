// What each of a mailing's customers is charged.
import fields
import extra/data_table
import ../../share/postage { Dollars }
import ../../src/mailings { Mailing }
import ../../src/planning { Customer }
import ./listing { Listing }
import ./money { dollars }
import ./spreadsheets { DownloadButton, download_charges }

data CustomerRow {
  id: Text,
  name: Text,
  email: Text,
  pieces: Int,
  alone: Dollars,
  saved: Dollars,
  charge: Dollars,
}

CustomerRow is fields.Fields

fn CustomerRow.new(customer: Customer) -> CustomerRow {
  Customer { id, name, email, figures } = customer
  CustomerRow {
    id,
    name,
    email,
    pieces: figures.pieces,
    alone: figures.alone,
    saved: figures.saved(),
    charge: figures.together,
  }
}

pub view CustomerTable(mailing: Mailing, customers: List<Customer>) {
  live columns = [
    data_table.column("name", "Customer", cell_class: "wrap"),
    data_table.column("email", "Email"),
    data_table.column("pieces", "Pieces", searchable: false),
    data_table.column("alone", "Alone", searchable: false),
    data_table.column("saved", "Saves", searchable: false),
    data_table.column("charge", "Charge", searchable: false),
  ]
  live rows = customers.map(customer => CustomerRow(customer))
  live table = data_table.table(@rows, row => row.id, @columns, default_sort: "name")

  <Listing table={@table} label="Customers">
    view cell(row, field) {
      match field {
        "name" => <a class="row-link" href="/mailings/{mailing.id}/customers/{row.id}">
          {row.name}
        </a>
        "email" => <span class="muted">{row.email}</span>
        "pieces" => "{row.pieces.with_commas()}"
        "alone" => "{dollars(row.alone)}"
        "saved" => <span class={if row.saved > 0 { "success" } else { "muted" }}>
          {dollars(row.saved)}
        </span>
        else => <b>{dollars(row.charge)}</b>
      }
    }
  </Listing>
  <div class="row">
    <DownloadButton label="Download charges" on.click={download_charges(mailing, customers)}/>
    <p class="end">"The charges add up to " <b>{dollars(@rows.sum(row => row.charge))}</b></p>
  </div>
}
