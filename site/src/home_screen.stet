// The first screen, which has the open mailings and then the closed ones.
import icons { Icon }
import locale
import time
import ../../src/account
import ../../src/jobs
import ../../src/overview { Listed }
import ./closed_mailings { ClosedMailings }
import ./layout { Shell }
import ./mailing_parts { TermsList }
import ./money { Comparison, dollars }

view Home() at "/" in Shell {
  live is_planner = await Server.account.is_planner()
  live mailings = await Server.overview.list()
  live my_jobs = await Server.jobs.mine()

  <title>"Mailings"</title>
  <header>
    <hgroup>
      <h1>"Mailings"</h1>
      if @is_planner {
        <p>"Customers add their jobs to a mailing until you close it."</p>
      } else {
        <p>
          "Add your mail to one, and share what's saved. You'll never pay more than you would alone."
        </p>
      }
    </hgroup>
    if @is_planner {
      <a class="button primary" href="/mailings/new"><Icon name={icons.plus}/>"New mailing"</a>
    }
  </header>
  for job in @my_jobs key job.version.id {
    reason = job.sent_back_because else continue
    <p class="alert warning">
      <span><a href="/jobs/{job.version.id}">{job.title}</a>" was sent back: {reason}"</span>
    </p>
  }
  if @mailings.open.is_empty() {
    <div class="empty">
      <Icon name={icons.mailbox}/>
      <h2>"No mailing is open"</h2>
      if @is_planner {
        <p>"Open one with its date, its threshold and the two rates."</p>
      } else {
        <p>
          "Until there's one, you can " <a href="/jobs/new">"get a job ready as a draft"</a> "."
        </p>
      }
    </div>
  } else {
    <div class="envelopes">
      for listed in @mailings.open key listed.mailing.id {
        <Envelope listed={listed} is_planner={@is_planner}/>
      }
    </div>
  }
  if not @mailings.closed.is_empty() { <ClosedMailings closed={@mailings.closed}/> }
}

view Envelope(listed: Listed, is_planner: Bool) {
  live id = listed.mailing.id
  live details = listed.mailing.details

  <article class="envelope">
    <header>
      <div class="stack">
        <h2><a href="/mailings/{@id}">{@details.title}</a></h2>
        <TermsList terms={@details.terms}/>
      </div>
      <Postmark day={@details.mails_on}/>
    </header>
    if listed.figures is some(figures) { <Comparison figures={figures}/> }
    <footer>
      if listed.figures is some(figures) {
        <p>
          <b class.success={figures.saved() > 0}>
            "{if is_planner { "Pooling saves" } else { "You save" }} {dollars(figures.saved())}"
          </b>
          " so far, on {figures.pieces.with_noun("piece", "pieces")}"
        </p>
      } else {
        <p class="muted">
          if is_planner { "No jobs have come in yet." } else { "You have no mail in this one." }
        </p>
      }
      if not is_planner {
        <a class="button" href="/jobs/new?mailing={@id}" aria-label="Add a job to {@details.title}">
          <Icon name={icons.plus}/>
          "Add a job"
        </a>
      }
    </footer>
  </article>
}

view Postmark(day: time.Date) {
  var today = locale.local_date(Clock.now())
  live days_left = time.days_between(@today else day, day)

  <p class="postmark" class.overdue={@days_left < 0}>
    <small>"Mails"</small>
    <b>{locale.date(day)}</b>
    <small>
      match @days_left {
        0 => "today"
        1 => "tomorrow"
        _ if @days_left < 0 => "overdue"
        else => "in {@days_left} days"
      }
    </small>
  </p>
}
