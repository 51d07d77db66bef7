// Where a planner takes a job out of a mailing, and tells its customer why.
import calls
import icons { Icon }
import router
import widgets/dialog
import widgets/toasts
import ../../src/jobs { Summary }
import ./layout { Field }

pub view SendBackButton(job: Summary, mailing_id: Text) {
  live decision = calls.deciding_on(job.version)
  var is_asking = false

  <button on.click={@is_asking = true}><Icon name={icons.undo_2}/>"Send back"</button>
  if @is_asking {
    <dialog.Dialog aria-label="Send this job back" on.close={@is_asking = false}>
      <form
        on.submit={
          await Server.jobs.send_back(@decision.seen, form)
          toasts.show("The job has gone back to {job.customer}.")
          router.replace("/mailings/{mailing_id}?tab=jobs")
        }
      >
        <h2>"Send {job.title} back?"</h2>
        <p class="muted">
          "It will leave this mailing, and become one of {job.customer}'s drafts."
        </p>
        <Field label="Reason" name="reason" required autofocus autocomplete="off"/>
        <footer>
          <button class="primary">"Send it back"</button>
          <button type="button" on.click={@is_asking = false}>"Cancel"</button>
        </footer>
      </form>
    </dialog.Dialog>
  }
}
