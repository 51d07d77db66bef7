// One mailing. A planner sees all of it, and a customer sees their own statement.
import icons { Icon }
import ../../src/mailings { Mailing }
import ../../src/statements { Statement }
import ./layout { Shell }
import ./mailing_parts { MailingHeader }
import ./plan { PlanBody, Tab }
import ./send_back { SendBackAllButton }
import ./statement { StatementBody }
import ../../src/planning

view MailingScreen(id: Text, edit tab: Tab = :areas) at "/mailings/{id}" in Shell {
  live mailing = await Server.mailings.one(id)
  live plan = await Server.planning.plan(id)
  live statement = await Server.statements.mine(id)

  <title>{@mailing.details.title}</title>
  if @plan is some(plan) {
    <PlanBody mailing={@mailing} plan={plan} tab={edit @tab}/>
  } else {
    <OwnStatement mailing={@mailing} statement={@statement}/>
  }
}

view OwnStatement(mailing: Mailing, statement: Statement) {
  <MailingHeader mailing={mailing}>
    if mailing.closed_at is none {
      <a class="button primary" href="/jobs/new?mailing={mailing.id}">
        <Icon name={icons.plus}/>
        "Add a job"
      </a>
    }
  </MailingHeader>
  if statement.figures is none {
    <div class="empty">
      <Icon name={icons.package_open}/>
      <h2>"You have no mail in this mailing"</h2>
      if mailing.closed_at is none {
        <p>"Add a job to see what it would cost alone, and what it costs together."</p>
      }
    </div>
  }
  <StatementBody statement={statement} mailing={mailing} saving_label="You save"/>
}

// A customer's statement, as a planner sees it.
view CustomerStatement(
  id: Text,
  customer_id: Text,
) at "/mailings/{id}/customers/{customer_id}" in Shell {
  live mailing = await Server.mailings.one(id)
  live statement = await Server.statements.of_customer(id, customer_id)

  <title>"{@statement.customer}, {@mailing.details.title}"</title>
  <MailingHeader mailing={@mailing}>
    <a class="button ghost" href="/mailings/{id}?tab=customers">
      <Icon name={icons.arrow_left}/>"All customers"
    </a>
    <SendBackAllButton mailing={@mailing} customer_id={customer_id} statement={@statement}/>
  </MailingHeader>
  if @statement.figures is none {
    <div class="empty"><h2>"This customer has no mail in this mailing"</h2></div>
  }
  <StatementBody statement={@statement} mailing={@mailing} saving_label="They save"/>
}
