// Where a planner enters a mailing's date, threshold and rates.
import editing { Draft }
import router
import ../../src/mailings { Details }
import ./layout { Field, Shell }

view NewMailing() at "/mailings/new" in Shell {
  var draft = Draft<Details>.blank()

  <title>"New mailing"</title>
  <h1>"New mailing"</h1>
  <form
    class="card short-form"
    edits={edit @draft}
    key={1}
    on.submit={
      id = await Server.mailings.add(form)
      router.push("/mailings/{id}")
    }
  >
    <MailingFields mailing={edit @draft}/>
    <footer>
      <button class="primary">"Open the mailing"</button>
      <button type="button" on.click={router.push("/")}>"Cancel"</button>
    </footer>
  </form>
}

view MailingFields(edit mailing: Draft<Details>) {
  <div class="fields">
    <Field label="Name" value={edit @mailing.title} required autofocus/>
    <Field label="Mailing date" type="date" value={edit @mailing.mails_on} required/>
  </div>
  <div class="fields">
    <Field
      label="Threshold"
      hint="Pieces to one area"
      inputmode="numeric"
      value={edit @mailing.terms.threshold}
      required
    />
    <Field
      label="Standard rate"
      hint="Dollars a piece, as in 0.78"
      inputmode="decimal"
      value={edit @mailing.terms.standard_rate}
      required
    />
    <Field
      label="Bulk rate"
      hint="Dollars a piece, as in 0.593"
      inputmode="decimal"
      value={edit @mailing.terms.bulk_rate}
      required
    />
  </div>
  <label>
    "Note to customers"
    <textarea
      value={edit @mailing.note}
      placeholder="Say how to write an area, such as the first three digits of the ZIP code."
    ></textarea>
  </label>
}
