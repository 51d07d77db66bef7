// One job, for its customer or a planner to read.
import calls
import fields
import icons { Icon }
import router
import extra/data_table
import widgets/dialog
import widgets/toasts
import ../../src/jobs { Job }
import ./layout { Shell }
import ./listing { Listing }
import ./send_back { SendBackButton }

view JobScreen(id: Text) at "/jobs/{id}" in Shell {
  live job = await Server.jobs.one(id)
  live summary = @job.summary

  <title>{@summary.title}</title>
  <header>
    <hgroup>
      <h1>{@summary.title}</h1>
      <p>
        "{@summary.customer} · "
        if @job.details.mailing_id is some(mailing_id) {
          "In "
          <a href="/mailings/{mailing_id}">{@summary.mailing_title else ""}</a>
        } else {
          "A draft, which isn't in a mailing yet"
        }
      </p>
    </hgroup>
    <JobButtons job={@job}/>
  </header>
  if @summary.sent_back_because is some(reason) {
    <p class="alert warning">"A planner sent this job back: {reason}"</p>
  }
  <div class="columns">
    <div class="wide"><CountTable job={@job}/></div>
    <JobFacts job={@job}/>
  </div>
}

view JobFacts(job: Job) {
  <div class="card stack job-facts">
    <dl class="terms">
      <div><dt>"Pieces"</dt><dd>{job.summary.pieces.with_commas()}</dd></div>
      <div><dt>"Areas"</dt><dd>{job.summary.area_count.with_commas()}</dd></div>
    </dl>
    if job.why_locked is some(reason) { <p class="muted">{reason}</p> }
    if job.details.mailing_id is some(mailing_id) {
      <a href="/mailings/{mailing_id}">"See the postage, alone and together"</a>
    } else {
      <p class="muted">"To see its postage, edit it and choose a mailing."</p>
    }
  </div>
}

view JobButtons(job: Job) {
  live id = job.summary.version.id
  live decision = calls.deciding_on(job.summary.version)

  action delete() {
    skip if running

    question = "Delete {job.summary.title}?"
    if await dialog.confirm(
      question,
      "This can't be undone.",
      accept: "Delete job",
      is_destructive: true,
    ) {
      await Server.jobs.delete(@decision.seen)
      toasts.show("The job has been deleted.")
      router.replace("/jobs")
    }
  }

  <div class="row">
    if job.may_send_back and job.details.mailing_id is some(mailing_id) {
      <SendBackButton job={job.summary} mailing_id={mailing_id}/>
    }
    if job.is_own {
      <a class="button ghost" href="/jobs/{@id}/copy">
        <Icon name={icons.copy_plus}/>"Copy to a new job"
      </a>
    }
    if job.why_locked is none {
      <button class="ghost" on.click={delete()}><Icon name={icons.trash_2}/>"Delete"</button>
      <a class="button primary" href="/jobs/{@id}/edit"><Icon name={icons.pencil}/>"Edit"</a>
    }
  </div>
}

data CountRow { area: Text, pieces: Int }

CountRow is fields.Fields

view CountTable(job: Job) {
  live rows = job.details.rows.map(row => CountRow { area: row.area, pieces: row.pieces })
  live most = @rows.map(row => row.pieces).max() else 1
  live columns = [
    data_table.column("area", "Area"),
    data_table.column("bar", "Compared with the largest", has_data: false),
    data_table.column("pieces", "Pieces", searchable: false),
  ]
  live table = data_table.table(@rows, row => row.area, @columns)

  <Listing table={@table} label="Areas" cards={false}>
    view cell(row, field) {
      match field {
        "area" => <b>{row.area}</b>
        "bar" => <div class="count-bar"><div style.width="{row.pieces * 100 / @most}%"></div></div>
        else => "{row.pieces.with_commas()}"
      }
    }
  </Listing>
}
