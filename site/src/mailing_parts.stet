// The ways that a mailing is shown on several screens.
import locale
import ../../share/postage { Postage, Terms }

pub view TermsList(terms: Terms) {
  <dl class="terms">
    <div><dt>"Bulk from"</dt><dd>{terms.threshold.with_noun("piece", "pieces")}</dd></div>
    <div><dt>"Standard rate"</dt><dd>{rate(terms.standard_rate)}</dd></div>
    <div><dt>"Bulk rate"</dt><dd>{rate(terms.bulk_rate)}</dd></div>
  </dl>
}

fn rate(amount: Postage) -> Text { locale.money(amount, "USD", decimals: 3) }
