// The user's own jobs.
import fields
import icons { Icon }
import extra/data_table
import ../../src/jobs { Summary }
import ./layout { Shell }
import ./listing { Listing }

data JobRow {
  id: Text,
  title: Text,
  customer: Text,
  mailing: Text,
  area_count: Int,
  pieces: Int,
  is_sent_back: Bool,
}

JobRow is fields.Fields

pub fn JobRow.new(job: Summary) -> JobRow {
  Summary { title, customer, area_count, pieces, .. } = job
  JobRow {
    id: job.version.id,
    title,
    customer,
    mailing: job.mailing_title else "",
    area_count,
    pieces,
    is_sent_back: job.sent_back_because is not none,
  }
}

view MyJobs() at "/jobs" in Shell {
  live mine = await Server.jobs.mine()

  <title>"My jobs"</title>
  <header>
    <hgroup><h1>"My jobs"</h1><p>"No other customer can open these."</p></hgroup>
    <a class="button primary" href="/jobs/new"><Icon name={icons.plus}/>"New job"</a>
  </header>
  if @mine.is_empty() {
    <div class="empty">
      <Icon name={icons.package_open}/>
      <h2>"You have no jobs yet"</h2>
      <p>"A job is one batch of your mail, with the number of pieces for each postal area."</p>
    </div>
  } else {
    <JobTable jobs={@mine} detail={data_table.column("mailing", "Mailing", cell_class: "wrap")}/>
  }
}

// `detail` is a column that follows each job's name.
pub view JobTable(jobs: List<Summary>, detail: data_table.Column? = none) {
  live columns = [
    some(data_table.column("title", "Job", cell_class: "wrap")),
    detail,
    some(data_table.column("area_count", "Areas")),
    some(data_table.column("pieces", "Pieces")),
  ].filter_map(column => column)
  live table = data_table.table(jobs.map(job => JobRow(job)), job => job.id, @columns)

  <Listing table={@table} label="Jobs">
    view cell(job, field) {
      match field {
        "title" => <a class="row-link" href="/jobs/{job.id}">{job.title}</a>
        "mailing" if job.is_sent_back => <span class="badge warning">"Sent back"</span>
        "mailing" if job.mailing.is_empty() => <span class="badge">"Draft"</span>
        "area_count" => "{job.area_count.with_commas()}"
        "pieces" => "{job.pieces.with_commas()}"
        else => "{@table.cell_text(job, field)}"
      }
    }
  </Listing>
}
