// A whole mailing, as its planner sees it.
import fields
import icons { Icon }
import extra/data_table
import widgets/tabs
import ../../share/postage { Dollars }
import ../../src/mailings { Mailing }
import ../../src/planning { Customer, Plan }
import ./jobs_screen { JobTable }
import ./listing { Listing }
import ./mailing_parts { MailingHeader }
import ./money { Comparison, Saving, dollars }
import ./plan_areas { AreaTable, NearMisses }
import ./plan_buttons { PlanButtons }

pub type Tab = areas | customers | jobs

pub view PlanBody(mailing: Mailing, plan: Plan, edit tab: Tab) {
  <MailingHeader mailing={mailing}><PlanButtons mailing={mailing} plan={plan}/></MailingHeader>
  if plan.jobs.is_empty() {
    <div class="empty">
      <Icon name={icons.package_open}/>
      <h2>"No jobs have come in yet"</h2>
      <p>"Send customers this page's address. Their jobs will show here as they're added."</p>
    </div>
  } else {
    <Totals plan={plan}/>
    if mailing.closed_at is none {
      <NearMisses areas={plan.areas} terms={mailing.details.terms}/>
    }
    <Tables mailing={mailing} plan={plan} tab={edit @tab}/>
  }
}

view Totals(plan: Plan) {
  live bulk_pieces = plan.areas.filter(area => area.outcome != :standard).sum(area => area.pieces)

  <div class="card headline">
    <Comparison figures={plan.figures}/>
    <Saving figures={plan.figures} label="Pooling saves"/>
  </div>
  <dl class="stats">
    <div><dt>"Pieces"</dt><dd>{plan.figures.pieces.with_commas()}</dd></div>
    <div><dt>"At the bulk rate"</dt><dd>{@bulk_pieces.with_commas()}</dd></div>
    <div>
      <dt>"Areas that qualify only by pooling"</dt>
      <dd>
        "{plan.areas.count(area => area.outcome is :pooled).with_commas()} of {plan.areas.size.with_commas()}"
      </dd>
    </div>
  </dl>
}

view Tables(mailing: Mailing, plan: Plan, edit tab: Tab) {
  <tabs.Tabs
    id="plan"
    aria-label="Details"
    items={Tab.all}
    selected={@tab}
    on.select={@tab = value}
  >
    view label(shown) {
      match shown {
        :areas => "Areas ({plan.areas.size.with_commas()})"
        :customers => "Customers ({plan.customers.size.with_commas()})"
        :jobs => "Jobs ({plan.jobs.size.with_commas()})"
      }
    }
  </tabs.Tabs>
  <tabs.Panel id="plan" class="stack">
    match @tab {
      :areas => <AreaTable areas={plan.areas} terms={mailing.details.terms}/>
      :customers => <CustomerTable mailing_id={mailing.id} customers={plan.customers}/>
      :jobs => <JobTable
        jobs={plan.jobs}
        detail={data_table.column("customer", "Customer", cell_class: "wrap")}
      />
    }
  </tabs.Panel>
}

data CustomerRow {
  id: Text,
  name: Text,
  pieces: Int,
  alone: Dollars,
  saved: Dollars,
  charge: Dollars,
}

CustomerRow is fields.Fields

fn CustomerRow.new(customer: Customer) -> CustomerRow {
  Customer { id, name, figures } = customer
  CustomerRow {
    id,
    name,
    pieces: figures.pieces,
    alone: figures.alone,
    saved: figures.saved(),
    charge: figures.together,
  }
}

view CustomerTable(mailing_id: Text, customers: List<Customer>) {
  live columns = [
    data_table.column("name", "Customer", cell_class: "wrap"),
    data_table.column("pieces", "Pieces", searchable: false),
    data_table.column("alone", "Alone", searchable: false),
    data_table.column("saved", "Saves", searchable: false),
    data_table.column("charge", "Charge", searchable: false),
  ]
  live rows = customers.map(customer => CustomerRow(customer))
  live table = data_table.table(@rows, row => row.id, @columns, default_sort: "name")

  <Listing table={@table} label="Customers">
    view cell(row, field) {
      match field {
        "name" => <a class="row-link" href="/mailings/{mailing_id}/customers/{row.id}">
          {row.name}
        </a>
        "pieces" => "{row.pieces.with_commas()}"
        "alone" => "{dollars(row.alone)}"
        "saved" => <span class={if row.saved > 0 { "success" } else { "muted" }}>
          {dollars(row.saved)}
        </span>
        else => <b>{dollars(row.charge)}</b>
      }
    }
  </Listing>
  <p class="total">"The charges add up to " <b>{dollars(@rows.sum(row => row.charge))}</b></p>
}
