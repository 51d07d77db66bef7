// A whole mailing, as its planner sees it.
import icons { Icon }
import extra/data_table
import widgets/tabs
import ../../src/mailings { Mailing }
import ../../src/planning { Plan }
import ./jobs_screen { JobTable }
import ./mailing_parts { MailingHeader }
import ./money { Comparison, Saving }
import ./plan_areas { AreaTable, NearMisses }
import ./plan_buttons { PlanButtons }
import ./plan_customers { CustomerTable }

pub type Tab = areas | customers | jobs

pub view PlanBody(mailing: Mailing, plan: Plan, edit tab: Tab) {
  <MailingHeader mailing={mailing}><PlanButtons mailing={mailing} plan={plan}/></MailingHeader>
  if plan.jobs.is_empty() {
    <div class="empty">
      <Icon name={icons.package_open}/>
      <h2>"No jobs have come in yet"</h2>
      <p>"Send customers this page's address. Their jobs will show here as they're added."</p>
    </div>
  } else {
    <Totals plan={plan}/>
    if mailing.closed_at is none {
      <NearMisses areas={plan.areas} terms={mailing.details.terms}/>
    }
    <Tables mailing={mailing} plan={plan} tab={edit @tab}/>
  }
}

view Totals(plan: Plan) {
  live bulk_pieces = plan.areas.filter(area => area.outcome != :standard).sum(area => area.pieces)

  <div class="card headline">
    <Comparison figures={plan.figures}/>
    <Saving figures={plan.figures} label="Pooling saves"/>
  </div>
  <dl class="stats">
    <div><dt>"Pieces"</dt><dd>{plan.figures.pieces.with_commas()}</dd></div>
    <div><dt>"At the bulk rate"</dt><dd>{@bulk_pieces.with_commas()}</dd></div>
    <div>
      <dt>"Areas that qualify only by pooling"</dt>
      <dd>
        "{plan.areas.count(area => area.outcome is :pooled).with_commas()} of {plan.areas.size.with_commas()}"
      </dd>
    </div>
  </dl>
}

view Tables(mailing: Mailing, plan: Plan, edit tab: Tab) {
  <tabs.Tabs
    id="plan"
    aria-label="Details"
    items={Tab.all}
    selected={@tab}
    on.select={@tab = value}
  >
    view label(shown) {
      match shown {
        :areas => "Areas ({plan.areas.size.with_commas()})"
        :customers => "Customers ({plan.customers.size.with_commas()})"
        :jobs => "Jobs ({plan.jobs.size.with_commas()})"
      }
    }
  </tabs.Tabs>
  <tabs.Panel id="plan" class="stack">
    match @tab {
      :areas => <AreaTable mailing={mailing} areas={plan.areas}/>
      :customers => <CustomerTable mailing={mailing} customers={plan.customers}/>
      :jobs => <JobTable
        jobs={plan.jobs}
        detail={data_table.column("customer", "Customer", cell_class: "wrap")}
      />
    }
  </tabs.Panel>
}
