@import "stet/look";

/* The build works out the page's colors from this one. */
@palette { color: #1f4a9e; gray: warm }

:root {
  --font-heading: "Iowan Old Style", Charter, Georgia, "Liberation Serif", serif;
  --airmail-red: light-dark(#c93a32, #d9655e);
  --airmail-blue: light-dark(#1f4a9e, #6f97e3);
  --airmail: repeating-linear-gradient(-45deg,
    var(--airmail-red) 0 12px, transparent 12px 20px,
    var(--airmail-blue) 20px 32px, transparent 32px 40px);
}

/* The frame */
.brand { font-family: var(--font-heading); font-size: 1.15rem }
.account { display: flex; align-items: center; gap: .5rem; color: inherit; text-decoration: none }
h1 { font-size: 2rem; overflow-wrap: anywhere }
h2 { font-family: var(--font-heading); font-size: 1.3rem }
.flow > :is(.card, .stats, .near-misses, .envelopes, .columns, [role=tablist]) { margin-top: 1.5rem }
.flow > .alert { max-width: none; overflow-wrap: anywhere }
td.wrap { overflow-wrap: anywhere }

/* Forms */
.short-form { max-width: 44rem }
.wide-form { max-width: none }
.field { display: grid; gap: .25rem; align-content: start }
.fields { display: grid; gap: 1rem; grid-template-columns: repeat(auto-fit, minmax(11rem, 1fr)) }

.job-form { display: grid; gap: 1.5rem; align-items: start; grid-template-columns: repeat(auto-fit, minmax(min(22rem, 100%), 1fr)) }
.job-form .alert, .file-name { overflow-wrap: anywhere }
.area-rows { max-height: 55vh; overflow-y: auto; padding: 4px; margin: -4px }
.area-row { display: grid; grid-template-columns: 1fr 1fr 2.5rem; gap: .5rem; align-items: start; padding-block: .25rem }
.area-row input { width: 100% }
.count-list { min-height: 12rem; max-height: 40vh; font-family: ui-monospace, monospace }
.count-bar { width: min(32rem, 38vw) }
.count-bar div { height: .75rem; min-width: 2px; border-radius: 2px; background: var(--airmail-blue) }
.job-facts { align-self: start }
.note { white-space: pre-line; overflow-wrap: anywhere; padding-inline-start: .75rem; border-inline-start: 3px solid var(--airmail-red) }

/* A mailing, drawn as an airmail envelope */
.envelopes { display: grid; gap: 1.5rem; grid-template-columns: repeat(auto-fill, minmax(min(26rem, 100%), 1fr)) }
.envelope {
  display: flex; flex-direction: column; gap: 1.25rem; padding: 1.25rem 1.5rem;
  border: 6px solid transparent; border-radius: 6px;
  background: linear-gradient(var(--card) 0 0) padding-box, var(--airmail) border-box, var(--card);
  box-shadow: 0 0 0 1px var(--border), 0 4px 14px -6px #0003;
}
.envelope > header, .envelope > footer { display: flex; justify-content: space-between; flex-wrap: nowrap; align-items: start; gap: 1rem }
.envelope > footer { flex-wrap: wrap; align-items: center; margin-top: auto }
.envelope p, .envelope > header { margin: 0 }
.envelope h2 { font-size: 1.4rem; overflow-wrap: anywhere }
.envelopes .envelope:hover { box-shadow: 0 0 0 1px var(--ring), 0 6px 18px -6px #0004 }

/* The title's link covers the whole envelope, apart from its button. */
.envelope, .envelope .button { position: relative }
.envelope h2 a { color: inherit; text-decoration: none }
.envelope h2 a::after { content: ""; position: absolute; inset: 0 }

.postmark {
  flex: none; display: grid; place-content: center; text-align: center; width: 6.5rem; height: 6.5rem;
  border: 4px double; border-radius: 50%; rotate: -9deg; color: var(--primary-text); font-size: .8rem; line-height: 1.5;
  pointer-events: none;
}
.postmark small { color: inherit; font-size: .68rem; text-transform: uppercase; letter-spacing: .06em }
.postmark.overdue { color: var(--destructive) }
.terms { display: flex; flex-wrap: wrap; gap: .5rem 2rem; margin: 0 }
.terms-and-note { display: flex; flex-wrap: wrap; align-items: center; gap: 1rem 3rem }
.terms dt { color: var(--muted-foreground); font-size: .85em }
.terms dd { margin: 0; font-weight: 600; font-variant-numeric: tabular-nums }

/* Postage, alone and together */
.headline { display: flex; flex-wrap: wrap; align-items: center; gap: 1.5rem 3rem }
.headline > p { flex: 100%; max-width: none }
.headline h2 { flex: 100%; display: flex; justify-content: space-between; align-items: baseline; gap: 1rem; overflow-wrap: anywhere }
.headline h2 small { font: 1rem var(--font-sans); color: var(--muted-foreground); white-space: nowrap }
.headline .comparison { flex: 999 1 16rem }
.comparison { display: grid; grid-template-columns: auto 1fr auto; align-items: center; gap: .6rem 1rem }
.comparison > span { color: var(--muted-foreground) }
.comparison b { text-align: end; font-variant-numeric: tabular-nums }
.headline .comparison b { font-size: 1.35rem }
.bar { height: .9rem; border-radius: 3px; overflow: hidden; background: repeating-linear-gradient(-45deg, var(--success-mark) 0 2px, var(--success-soft) 2px 6px) }
.headline .bar { height: 1.6rem }
.bar > div { height: 100% }
.bar .alone { background: light-dark(#c9c4bb, #5b5852) }
.bar .together { background: var(--airmail-blue) }
.saving { flex: 1 0 auto; display: grid; justify-items: center; padding: .9rem 1.5rem; color: var(--success); background: var(--success-soft); border: 2px dashed var(--success-mark); border-radius: 4px }
.saving strong { font: 700 2rem/1.15 var(--font-heading) }
.saving.nothing { color: var(--muted-foreground); background: var(--muted); border-color: var(--border) }
.fine-amount sup { font-size: .7em; opacity: .8; margin-inline-start: 1px; line-height: 0 }
.fine-amount .zero { opacity: 0 }
.footnote { color: var(--muted-foreground); font-size: .85em; max-width: none }
.footnote + .footnote { margin-top: -.75rem }

/* How an area came out */
.outcome-pooled { color: var(--success); background: var(--success-soft); --mark: var(--success-mark) }
.outcome-shared { color: var(--primary-text); background: var(--selected); --mark: var(--airmail-blue) }
.outcome-bulk { color: var(--foreground); background: var(--accent); --mark: var(--input) }
.outcome-topped_up { color: light-dark(#6b3fa0, #cdb2f2); background: light-dark(#f1eafa, #352a47); --mark: light-dark(#8657c0, #a985dc) }
.outcome-standard { color: var(--warning); background: var(--warning-soft); --mark: var(--warning-mark) }
.outcome-key { display: grid; grid-template-columns: auto 1fr; align-items: baseline; gap: .35rem .75rem; margin: 0; font-size: .9em }
.outcome-key dd { margin: 0; color: var(--muted-foreground) }
.gauge { display: block; width: 12.5rem; background: none }
.gauge .track { fill: var(--muted) }
.gauge .everyone { fill: var(--mark); opacity: .4 }
.gauge .largest { fill: var(--mark) }
.gauge line { stroke: var(--foreground); stroke-width: 1.5 }
.near-misses { padding: 1rem 1.25rem; border-radius: var(--radius); background: var(--warning-soft) }
.near-misses h2 { display: flex; align-items: center; gap: .5rem; font-size: 1.15rem; color: var(--warning) }
.near-misses ul { display: grid; grid-template-columns: repeat(auto-fill, minmax(min(22rem, 100%), 1fr)); gap: .25rem 2rem; margin: .5rem 0 0; padding: 0; list-style: none }

@media print {
  .not-printed, .shell > header > .row { display: none }
  .bar, .gauge { print-color-adjust: exact }
}

/* Signing in */
.welcome {
  display: grid; grid-template-columns: repeat(auto-fit, minmax(min(22rem, 100%), 1fr)); align-items: center; align-content: center;
  gap: 2.5rem 4rem; max-width: 66rem; min-height: 100dvh; margin-inline: auto; padding: 2rem 1.25rem;
}
.welcome h1 { font-size: clamp(2rem, 5vw, 2.8rem); line-height: 1.1 }
.welcome figure { margin: .75rem 0 }
.pitch { font-size: 1.15rem }
.sign-in { width: 100%; max-width: 24rem; margin-inline: auto }
.signed-out { visibility: hidden }
.sign-in-again { width: 26rem; border: 0; background: none; box-shadow: none }
.sign-in-again[open] { display: grid; gap: 1rem }
.sign-in-again > .row { order: -1 }
.sign-in-again::backdrop { background: var(--background) }
fieldset[name=code] { display: contents }
