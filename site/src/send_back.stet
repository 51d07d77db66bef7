// Where a planner takes jobs out of a mailing, and tells their customer why.
import calls
import icons { Icon }
import router
import widgets/dialog
import widgets/toasts
import ../../src/jobs { CustomerJobs, Summary }
import ../../src/mailings { Mailing }
import ../../src/state { Reason }
import ../../src/statements { Statement }
import ./layout { Field }

pub view SendBackButton(job: Summary, mailing_id: Text) {
  live decision = calls.deciding_on(job.version)
  var is_asking = false

  <button on.click={@is_asking = true}><Icon name={icons.undo_2}/>"Send back"</button>
  if @is_asking {
    <ReasonDialog
      label="Send this job back"
      question="Send {job.title} back?"
      detail="It will leave this mailing, and become one of {job.customer}'s drafts."
      accept="Send it back"
      on.send={
        await Server.jobs.send_back(@decision.seen, value)
        toasts.show("The job has gone back to {job.customer}.")
        router.replace("/mailings/{mailing_id}?tab=jobs")
      }
      on.close={@is_asking = false}
    />
  }
}

// The dialog outlasts the button, so that a planner who is typing a reason is told if the mailing
// closes or the last job goes.
pub view SendBackAllButton(mailing: Mailing, customer_id: Text, statement: Statement) {
  live versions = statement.jobs.map(job => job.version)
  live decision =
    calls.deciding_on(CustomerJobs { mailing_id: mailing.id, customer_id, jobs: @versions })
  var is_asking = false

  if mailing.closed_at is none and not @versions.is_empty() {
    <button on.click={@is_asking = true}><Icon name={icons.undo_2}/>"Send back all jobs"</button>
  }
  if @is_asking {
    <ReasonDialog
      label="Send these jobs back"
      question="Send back all of {statement.customer}'s jobs?"
      detail="{@versions.size.with_noun("job", "jobs")} will leave this mailing, and go to {statement.customer}'s drafts."
      accept="Send them back"
      on.send={
        await Server.jobs.send_back_all(@decision.seen, value)
        toasts.show("The jobs have gone back to {statement.customer}.")
        router.replace("/mailings/{mailing.id}?tab=customers")
      }
      on.close={@is_asking = false}
    />
  }
}

view ReasonDialog(label: Str, question: Str, detail: Str, accept: Str, on.send: Reason, on.close) {
  // `form` reads each parameter from the field that has its name, and a handler's value has none.
  fn send(reason: Reason) { await on.send(reason) }

  <dialog.Dialog aria-label={label} on.close={on.close()}>
    <form on.submit={await send(form)}>
      <h2>{question}</h2>
      <p class="muted">{detail}</p>
      <Field label="Reason" name="reason" required autofocus autocomplete="off"/>
      <footer>
        <button class="primary">{accept}</button>
        <button type="button" on.click={on.close()}>"Cancel"</button>
      </footer>
    </form>
  </dialog.Dialog>
}
