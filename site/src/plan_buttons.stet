// What a planner can do to a mailing.
import calls
import icons { Icon }
import router
import widgets/dialog
import widgets/toasts
import ../../src/closing
import ../../src/mailings { Mailing }
import ../../src/planning { Plan }
import ./money { dollars }

pub view PlanButtons(mailing: Mailing, plan: Plan) {
  if mailing.closed_at is none {
    <a class="button ghost" href="/mailings/{mailing.id}/edit"><Icon name={icons.pencil}/>"Edit"</a>
    if plan.jobs.is_empty() {
      <DeleteButton mailing={mailing}/>
    } else {
      <CloseButton mailing={mailing} plan={plan}/>
    }
  }
}

view CloseButton(mailing: Mailing, plan: Plan) {
  live decision = calls.deciding_on(plan.review)

  action close() {
    skip if running

    jobs = plan.jobs.size.with_noun("job", "jobs")
    customers = plan.customers.size.with_noun("customer", "customers")
    detail = "{jobs} will be locked, and {customers} will be charged {dollars(plan.figures.together)} in all. This can't be undone."
    if await dialog.confirm("Close {mailing.details.title}?", detail, accept: "Close and charge") {
      await Server.closing.close(@decision.seen)
      toasts.show("The mailing is closed, and its charges are final.", kind: :success)
    }
  }

  <button class="primary" on.click={close()}><Icon name={icons.stamp}/>"Close mailing"</button>
}

view DeleteButton(mailing: Mailing) {
  live decision = calls.deciding_on(mailing)

  action delete() {
    skip if running

    if await dialog.confirm(
      "Delete {mailing.details.title}?",
      accept: "Delete mailing",
      is_destructive: true,
    ) {
      await Server.mailings.delete(@decision.seen)
      toasts.show("The mailing has been deleted.")
      router.replace("/")
    }
  }

  <button class="ghost" on.click={delete()}><Icon name={icons.trash_2}/>"Delete"</button>
}
