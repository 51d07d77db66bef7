// One mailing, with the user's own statement.
import icons { Icon }
import ../../src/mailings { Mailing }
import ../../src/statements { Statement }
import ./layout { Shell }
import ./mailing_parts { MailingHeader }
import ./statement { StatementBody }

view MailingScreen(id: Text) at "/mailings/{id}" in Shell {
  live mailing = await Server.mailings.one(id)
  live statement = await Server.statements.mine(id)

  <title>{@mailing.details.title}</title>
  <OwnStatement mailing={@mailing} statement={@statement}/>
}

view OwnStatement(mailing: Mailing, statement: Statement) {
  <MailingHeader mailing={mailing}>
    <a class="button primary" href="/jobs/new?mailing={mailing.id}">
      <Icon name={icons.plus}/>
      "Add a job"
    </a>
  </MailingHeader>
  if statement.figures is none {
    <div class="empty">
      <Icon name={icons.package_open}/>
      <h2>"You have no mail in this mailing"</h2>
      <p>"Add a job to see what it would cost alone, and what it costs together."</p>
    </div>
  }
  <StatementBody statement={statement} saving_label="You save"/>
}
