// Where a planner takes jobs out of a mailing, and tells their customer why.
import calls
import icons { Icon }
import router
import widgets/dialog
import widgets/toasts
import ../../src/jobs { CustomerJobs, Summary }
import ../../src/mailings { Mailing }
import ../../src/statements { Statement }
import ./layout { Field }

pub view SendBackButton(job: Summary, mailing_id: Text) {
  live decision = calls.deciding_on(job.version)
  var is_asking = false

  <button on.click={@is_asking = true}><Icon name={icons.undo_2}/>"Send back"</button>
  if @is_asking {
    <dialog.Dialog aria-label="Send this job back" on.close={@is_asking = false}>
      <form
        on.submit={
          await Server.jobs.send_back(@decision.seen, form)
          toasts.show("The job has gone back to {job.customer}.")
          router.replace("/mailings/{mailing_id}?tab=jobs")
        }
      >
        <h2>"Send {job.title} back?"</h2>
        <p class="muted">
          "It will leave this mailing, and become one of {job.customer}'s drafts."
        </p>
        <Field label="Reason" name="reason" required autofocus autocomplete="off"/>
        <footer>
          <button class="primary">"Send it back"</button>
          <button type="button" on.click={@is_asking = false}>"Cancel"</button>
        </footer>
      </form>
    </dialog.Dialog>
  }
}

// The dialog outlasts the button, so that a planner who is typing a reason is told if the mailing
// closes or the last job goes.
pub view SendBackAllButton(mailing: Mailing, customer_id: Text, statement: Statement) {
  live versions = statement.jobs.map(job => job.version)
  live decision =
    calls.deciding_on(CustomerJobs { mailing_id: mailing.id, customer_id, jobs: @versions })
  var is_asking = false

  if mailing.closed_at is none and not @versions.is_empty() {
    <button on.click={@is_asking = true}><Icon name={icons.undo_2}/>"Send back all jobs"</button>
  }
  if @is_asking {
    <dialog.Dialog aria-label="Send these jobs back" on.close={@is_asking = false}>
      <form
        on.submit={
          await Server.jobs.send_back_all(@decision.seen, form)
          toasts.show("The jobs have gone back to {statement.customer}.")
          router.replace("/mailings/{mailing.id}?tab=customers")
        }
      >
        <h2>"Send back all of {statement.customer}'s jobs?"</h2>
        <p class="muted">
          "{@versions.size.with_noun("job", "jobs")} will leave this mailing, and go to {statement.customer}'s drafts."
        </p>
        <Field label="Reason" name="reason" required autofocus autocomplete="off"/>
        <footer>
          <button class="primary">"Send them back"</button>
          <button type="button" on.click={@is_asking = false}>"Cancel"</button>
        </footer>
      </form>
    </dialog.Dialog>
  }
}
