// What a planner can do to a mailing.
import calls
import icons { Icon }
import widgets/dialog
import widgets/toasts
import ../../src/closing
import ../../src/mailings { Mailing }
import ../../src/planning { Plan }
import ./money { dollars }

pub view PlanButtons(mailing: Mailing, plan: Plan) {
  live decision = calls.deciding_on(plan.review)

  action close() {
    skip if running

    jobs = plan.jobs.size.with_noun("job", "jobs")
    customers = plan.customers.size.with_noun("customer", "customers")
    detail = "{jobs} will be locked, and {customers} will be charged {dollars(plan.figures.together)} in all. This can't be undone."
    if await dialog.confirm("Close {mailing.details.title}?", detail, accept: "Close and charge") {
      await Server.closing.close(@decision.seen)
      toasts.show("The mailing is closed, and its charges are final.", kind: :success)
    }
  }

  if mailing.closed_at is none and not plan.jobs.is_empty() {
    <button class="primary" on.click={close()}><Icon name={icons.stamp}/>"Close mailing"</button>
  }
}
