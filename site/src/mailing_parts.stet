// The ways that a mailing is shown on several screens.
import locale
import extra/data_table
import ../../share/outcome { Outcome }
import ../../share/postage { Terms }
import ../../src/mailings { Mailing }
import ./money { to_a_tenth }

// `children` are the screen's buttons.
pub view MailingHeader(mailing: Mailing, children: view()) {
  <header>
    <hgroup>
      <h1>{mailing.details.title}</h1>
      <p class="row">
        if mailing.closed_at is some(moment) {
          <span class="badge">"Closed {locale.date_time(moment)}"</span>
        } else {
          <span class="badge success">"Open"</span>
        }
        "Mailing date {locale.date(mailing.details.mails_on)}"
      </p>
    </hgroup>
    <div class="row not-printed">children()</div>
  </header>
  <TermsAndNote mailing={mailing}/>
}

pub view TermsAndNote(mailing: Mailing) {
  <div class="terms-and-note">
    <TermsList terms={mailing.details.terms}/>
    if not mailing.details.note.is_blank() { <p class="note">{mailing.details.note}</p> }
  </div>
}

pub view TermsList(terms: Terms) {
  <dl class="terms">
    <div><dt>"Bulk from"</dt><dd>{terms.threshold.with_noun("piece", "pieces")}</dd></div>
    <div><dt>"Standard rate"</dt><dd>{to_a_tenth(terms.standard_rate)}</dd></div>
    <div><dt>"Bulk rate"</dt><dd>{to_a_tenth(terms.bulk_rate)}</dd></div>
    <div><dt>"Areas"</dt><dd>{terms.area_kind.label}</dd></div>
    if terms.tops_up_near_misses { <div><dt>"Top up near misses"</dt><dd>"On"</dd></div> }
  </dl>
}

pub view OutcomeBadge(outcome: Outcome) {
  <span class="badge outcome-{outcome.name}">{outcome.label}</span>
}

// Explains the badges that a table of areas has.
pub view OutcomeKey(outcomes: List<Outcome>) {
  <dl class="outcome-key">
    for outcome in Outcome.all key outcome {
      if not outcomes.has(outcome) { continue }
      <dt><OutcomeBadge outcome={outcome}/></dt>
      <dd>{outcome.meaning}</dd>
    }
  </dl>
  <p class="footnote">
    "The raised digits are tenths of a cent. Totals are rounded to whole cents."
  </p>
}

pub fn outcome_column() -> data_table.Column {
  options = Outcome.all.map(it => data_table.FilterOption { value: it.name, label: it.label })
  data_table.column("outcome", "Rate", options: options, cell_class: "card-top")
}
