// How amounts are shown.
import locale
import ../../share/figures { Figures }
import ../../share/postage { Dollars, Postage }

pub fn dollars(amount: Dollars) -> Text { locale.money(amount, "USD") }

pub fn whole_cents(amount: Postage) -> Dollars { Dollars.units(amount.units / 10) }

pub fn to_a_tenth(amount: Postage) -> Text { locale.money(amount, "USD", decimals: 3) }

// The tenths of a cent are small and raised, as on a gas pump, so the cents are easy to find.
pub view FineAmount(amount: Postage) {
  <span class="fine-amount">
    {dollars(whole_cents(amount))}
    <sup class.zero={amount.units % 10 == 0}>"{amount.units % 10}"</sup>
  </span>
}

// Two bars on one scale. The saving is the part of the second that's missing.
pub view Comparison(figures: Figures) {
  <div class="comparison">
    <span>"Alone"</span>
    <div class="bar" aria-hidden="true"><div class="alone" style.width="100%"></div></div>
    <b>{dollars(figures.alone)}</b>
    <span>"Together"</span>
    <div class="bar" aria-hidden="true">
      <div class="together" style.width="{100.0 - percent_saved(figures)}%"></div>
    </div>
    <b>{dollars(figures.together)}</b>
  </div>
}

pub view Saving(figures: Figures, label: Str) {
  <div class="saving" class.nothing={figures.saved() == 0}>
    <span>{label}</span>
    <strong>{dollars(figures.saved())}</strong>
    <small>"{percent_saved(figures).to_fixed(1)}% less"</small>
  </div>
}

fn percent_saved(figures: Figures) -> F64 {
  if figures.alone == 0 { 0.0 } else { 100.0 * F64(figures.saved()) / F64(figures.alone) }
}
