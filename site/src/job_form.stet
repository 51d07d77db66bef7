// Where a customer enters how many pieces they have for each area.
import drafts
import editing { Draft }
import locale
import router
import ../../src/jobs { Details, Job, Row }
import ../../src/mailings { Mailing }
import ./area_rows { AreaRows }
import ./layout { Field, Shell }
import ./mailing_parts { TermsAndNote }

// A draft has to be declared in its form's own view, so a new job and an edit each have a form.
// They share JobFields and JobFooter.

// A link from a mailing gives its id, so that it starts out chosen.
view NewJob(mailing: Text? = none) at "/jobs/new" in Shell {
  live all = await Server.mailings.list()

  <NewJobForm mailings={@all} chosen={mailing} original={none}/>
}

// For mail that goes to the same list each time.
view CopyJob(id: Text) at "/jobs/{id}/copy" in Shell {
  live all = await Server.mailings.list()
  live job = await Server.jobs.one(id)

  <NewJobForm mailings={@all} chosen={none} original={@job.details}/>
}

view NewJobForm(mailings: List<Mailing>, chosen: Text?, original: Details?) {
  var draft = Draft<Details>.blank().preset((edit new) => {
    if original is some(details) { new.set(details) } else { new.rows.add().id.set(0) }
    new.mailing_id.set(chosen)
  })

  <title>"New job"</title>
  <h1>"New job"</h1>
  <form
    class="wide-form"
    edits={edit @draft}
    key={1}  // Stet wants a key for the record, and a new job has no id, so any constant does.
    on.submit={
      if not has_name(@draft) { return }
      id = await Server.jobs.add(form)
      show_saved(id, @draft.mailing_id.text())
    }
  >
    <JobFields job={edit @draft} mailings={mailings}/>
    <drafts.Autosave name="new job"/>
    <JobFooter job={edit @draft}/>
  </form>
}

view EditJob(id: Text) at "/jobs/{id}/edit" in Shell {
  live all = await Server.mailings.list()
  live job = await Server.jobs.one(id)
  var draft = Draft.of(@job.details)

  <title>"Edit {@job.summary.title}"</title>
  <h1>"Edit job"</h1>
  if @job.why_locked is some(reason) { <p class="alert warning">{reason}</p> }
  <form
    class="wide-form"
    edits={edit @draft}
    key={id}
    on.submit={
      if not has_name(@draft) { return }
      await Server.jobs.update(id, form)
      show_saved(id, @draft.mailing_id.text())
    }
  >
    <JobFields job={edit @draft} mailings={@all}/>
    <drafts.Autosave name="job"/>
    <JobFooter job={edit @draft} saved={@job}/>
  </form>
}

// `saved` is the job that's being edited, if it isn't a new one.
view JobFooter(edit job: Draft<Details>, saved: Job? = none) {
  <footer>
    // Enter in the job's name presses this too, so every save goes through it.
    <button
      class="primary"
      disabled={saved?.why_locked is not none}
      on.click.prevent={
        if has_name(@job) { drop_blank_rows(edit @job.rows) }
        await next_draw()  // A mistake is marked by its row's place on the screen.
        form.submit()
      }
    >
      "Save job"
    </button>
    <button
      type="button"
      on.click={
        form.reset()
        if saved?.summary.version.id is some(id) {
          router.push("/jobs/{id}")
        } else {
          router.push("/jobs")
        }
      }
    >
      "Cancel"
    </button>
  </footer>
}

// With no name, a press only shows the message of the name's `required`. So each `on.submit` tests
// this first, since Stet marks every field that's wrong if the handler begins by sending the form.
// Spaces count as a name here, as they do for `required`.
fn has_name(job: Draft<Details>) -> Bool { not job.title.text().is_empty() }

// Enter leaves an empty row at the end, which shouldn't stop the form from being saved.
fn drop_blank_rows(edit rows: Draft<List<Row>>) {
  if rows.size > 1 {
    rows.retain(row => not (row.area.text().is_blank() and row.pieces.text().is_blank()))
  }
}

// What a customer wants to know next is what the job costs, and a mailing's screen has that.
fn show_saved(job_id: Str, mailing_id: Str) {
  if mailing_id.is_empty() {
    router.push("/jobs/{job_id}")
  } else {
    router.push("/mailings/{mailing_id}")
  }
}

view JobFields(edit job: Draft<Details>, mailings: List<Mailing>) {
  live chosen = mailings.first_where(mailing => mailing.id == @job.mailing_id.text())

  // A mailing that closes while it's chosen stays in the list, so that the form can say so.
  live offered = mailings.filter(mailing => mailing.closed_at is none or mailing.id == @chosen?.id)

  <div class="job-form">
    <div class="card stack">
      <Field label="Job name" value={edit @job.title} required autofocus/>
      <label>
        "Mailing"
        <select value={edit @job.mailing_id}>
          <option value="">"None yet (keep as a draft)"</option>
          for mailing in @offered {
            <option value={mailing.id}>
              when = if mailing.closed_at is none {
                locale.date(mailing.details.mails_on)
              } else {
                "closed"
              }
              "{mailing.details.title} ({when})"
            </option>
          }
        </select>
      </label>
      if @chosen is some(mailing) { <TermsAndNote mailing={mailing}/> }
    </div>
    <AreaRows rows={edit @job.rows} kind={@chosen?.details.terms.area_kind}/>
  </div>
}
