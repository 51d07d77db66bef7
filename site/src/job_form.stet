// Where a customer enters how many pieces they have for each area.
import drafts
import editing { Draft }
import icons { Icon }
import locale
import router
import ../../src/jobs { Details, Row }
import ../../src/mailings { Mailing }
import ./layout { Field, Shell }
import ./mailing_parts { TermsList }

// A link from a mailing gives its id, so that it starts out chosen.
view NewJob(mailing: Text? = none) at "/jobs/new" in Shell {
  live open = await Server.mailings.list()
  var draft = Draft<Details>.blank().preset((edit new) => {
    new.mailing_id.set(mailing)
    new.rows.add().id.set(0)
  })

  <title>"New job"</title>
  <h1>"New job"</h1>
  <form
    edits={edit @draft}
    key={1}
    on.submit={
      id = await Server.jobs.add(form)
      router.push("/jobs/{id}")
    }
  >
    <JobFields job={edit @draft} open={@open}/>
    <drafts.Autosave name="new job"/>
    <footer>
      <button class="primary">"Save job"</button>
      <button
        type="button"
        on.click={
          form.reset()
          router.push("/jobs")
        }
      >
        "Cancel"
      </button>
    </footer>
  </form>
}

view EditJob(id: Text) at "/jobs/{id}/edit" in Shell {
  live open = await Server.mailings.list()
  live job = await Server.jobs.one(id)
  var draft = Draft.of(@job.details)

  <title>"Edit {@job.summary.title}"</title>
  <h1>"Edit job"</h1>
  <form
    edits={edit @draft}
    key={id}
    on.submit={
      await Server.jobs.update(id, form)
      router.push("/jobs/{id}")
    }
  >
    <JobFields job={edit @draft} open={@open}/>
    <drafts.Autosave name="job"/>
    <footer>
      <button class="primary">"Save job"</button>
      <button
        type="button"
        on.click={
          form.reset()
          router.push("/jobs/{id}")
        }
      >
        "Cancel"
      </button>
    </footer>
  </form>
}

view JobFields(edit job: Draft<Details>, open: List<Mailing>) {
  live chosen = open.first_where(mailing => mailing.id == @job.mailing_id.text())

  <div class="job-form">
    <div class="card stack">
      <Field label="Job name" value={edit @job.title} required autofocus/>
      <label>
        "Mailing"
        <select value={edit @job.mailing_id}>
          <option value="">"None yet (keep as a draft)"</option>
          for mailing in open {
            <option value={mailing.id}>
              "{mailing.details.title} ({locale.date(mailing.details.mails_on)})"
            </option>
          }
        </select>
      </label>
      if @chosen is some(mailing) {
        <TermsList terms={mailing.details.terms}/>
        if not mailing.details.note.is_blank() { <p class="note">{mailing.details.note}</p> }
      }
    </div>
    <AreaRows rows={edit @job.rows}/>
  </div>
}

view AreaRows(edit rows: Draft<List<Row>>) {
  live pieces = @rows.sum(row => row.pieces.value() else 0)

  fn add_row() {
    @rows.add().id.set(Random.below(1 << 50))
    Window.focus("area-{@rows.size}")
  }

  <div class="card stack">
    <h2>"Pieces for each area"</h2>
    <div class="area-rows">
      <div class="area-row muted" aria-hidden="true">
        <span>"Postal area"</span><span>"Pieces"</span>
      </div>
      for i, row in @rows {
        <div class="area-row">
          <div>
            <input
              id="area-{i + 1}"
              aria-label="Area {i + 1}"
              autocomplete="off"
              value={edit @rows[i].area}
            />
          </div>
          <div>
            <input
              aria-label="Pieces {i + 1}"
              inputmode="numeric"
              autocomplete="off"
              value={edit @rows[i].pieces}
            />
          </div>
          <button
            type="button"
            class="ghost icon"
            aria-label="Remove row {i + 1}"
            on.click={_ = @rows.remove(i)}
          >
            <Icon name={icons.x}/>
          </button>
        </div>
      }
    </div>
    <div class="row">
      <button type="button" on.click={add_row()}><Icon name={icons.plus}/>"Add an area"</button>
      <output class="end">
        "{@pieces.with_noun("piece", "pieces")} in {@rows.size.with_noun("area", "areas")}"
      </output>
    </div>
  </div>
}
