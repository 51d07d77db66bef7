// The files that a mailing's figures can be downloaded as.
import browser
import csv
import icons { Icon }
import ../../src/mailings { Mailing }
import ../../src/planning { Area, Customer }
import ../../src/statements { Line }

pub view DownloadButton(label: Str, on.click) {
  <button class="ghost not-printed" on.click={on.click()}>
    <Icon name={icons.download}/>{label}
  </button>
}

pub fn download_charges(mailing: Mailing, customers: [Customer]) {
  var sheet = csv.Writer.for_people(',', [:words, :words])
  sheet.write_row(["Customer", "Email", "Pieces", "Alone", "Saves", "Charge"])
  for customer in customers {
    Customer { name, email, figures, .. } = customer
    sheet.write_row([
      name,
      email,
      "{figures.pieces}",
      "{figures.alone}",
      "{figures.saved()}",
      "{figures.together}",
    ])
  }

  download(mailing, "charges", sheet)
}

pub fn download_areas(mailing: Mailing, areas: [Area]) {
  var sheet = csv.Writer.for_people(',', [:codes, :words])
  sheet.write_row(["Area", "Rate", "Pieces", "Customers", "Pooling saves", "Postage"])
  for row in areas.sorted_by(it => it.area[..]) {
    Area { area, outcome, pieces, customer_count, saved, postage, .. } = row
    sheet.write_row([area, outcome.label, "{pieces}", "{customer_count}", "{saved}", "{postage}"])
  }

  download(mailing, "areas", sheet)
}

pub fn download_statement(mailing: Mailing, customer: Str, lines: [Line]) {
  var sheet = csv.Writer.for_people(',', [:codes, :words])
  sheet.write_row(["Area", "Rate", "Pieces", "Alone", "Share of savings", "Together"])
  for line in lines.sorted_by(it => it.area[..]) {
    Line { area, outcome, pieces, alone, share } = line
    sheet.write_row([area, outcome.label, "{pieces}", "{alone}", "{share}", "{alone - share}"])
  }

  download(mailing, customer, sheet)
}

// The name says if the figures aren't final, so that nobody invoices from them by mistake.
fn download(mailing: Mailing, subject: Str, take sheet: csv.Writer) {
  stage = if mailing.closed_at is none { " (estimate)" } else { "" }

  // Excel needs the byte-order mark to read the text as UTF-8.
  Files.download(
    File(["\u{feff}{sheet.take_text()}"], "{mailing.details.title} - {subject}{stage}.csv")
  )
}
