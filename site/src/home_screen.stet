// The first screen, which has the mailings.
import icons { Icon }
import locale
import ../../src/account
import ../../src/mailings { Mailing }
import ./layout { Shell }
import ./mailing_parts { TermsList }

view Home() at "/" in Shell {
  live is_planner = await Server.account.is_staff()
  live all = await Server.mailings.list()
  live open = @all.filter(mailing => mailing.closed_at is none)

  <title>"Mailings"</title>
  <header>
    <h1>"Mailings"</h1>
    if @is_planner {
      <a class="button primary" href="/mailings/new"><Icon name={icons.plus}/>"New mailing"</a>
    }
  </header>
  if @open.is_empty() {
    <div class="empty"><Icon name={icons.mailbox}/><h2>"No mailing is open"</h2></div>
  }
  <div class="envelopes">
    for mailing in @open { <Envelope mailing={mailing}/> }
  </div>
}

view Envelope(mailing: Mailing) {
  <article class="envelope">
    <hgroup>
      <h2><a href="/mailings/{mailing.id}">{mailing.details.title}</a></h2>
      <p>"Mails {locale.date(mailing.details.mails_on)}"</p>
    </hgroup>
    <TermsList terms={mailing.details.terms}/>
  </article>
}
