// Where a planner enters a mailing's name, date, terms and note.
import editing { Draft }
import router
import ../../share/areas { AreaKind }
import ../../src/account
import ../../src/mailings { Details }
import ./layout { Field, Shell }

// The server would refuse a customer's form, so this tells them before they fill it in.
view PlannersOnly(children: view()) in Shell {
  live is_planner = await Server.account.is_planner()

  if @is_planner { children() } else { <h1>"Only a planner can open or edit a mailing."</h1> }
}

view NewMailing() at "/mailings/new" in PlannersOnly {
  var draft = Draft<Details>.blank()

  <title>"New mailing"</title>
  <h1>"New mailing"</h1>
  <form
    class="card short-form"
    edits={edit @draft}
    key={1}  // Stet wants a key for the record, and a new mailing has no id, so any constant does.
    on.submit={
      id = await Server.mailings.add(form)
      router.push("/mailings/{id}")
    }
  >
    <MailingFields mailing={edit @draft}/>
    <footer>
      <button class="primary">"Open the mailing"</button>
      <button type="button" on.click={router.push("/")}>"Cancel"</button>
    </footer>
  </form>
}

view EditMailing(id: Text) at "/mailings/{id}/edit" in PlannersOnly {
  live mailing = await Server.mailings.one(id)
  var draft = Draft.of(@mailing.details)

  <title>"Edit {@mailing.details.title}"</title>
  <hgroup>
    <h1>"Edit mailing"</h1>
    <p>
      "Changing the threshold, a rate, the areas or topping up moves every customer's estimate at once."
    </p>
  </hgroup>
  <form
    class="card short-form"
    edits={edit @draft}
    key={id}
    on.submit={
      await Server.mailings.update(id, form)
      router.push("/mailings/{id}")
    }
  >
    <MailingFields mailing={edit @draft}/>
    <footer>
      <button class="primary">"Save"</button>
      <button type="button" on.click={router.push("/mailings/{id}")}>"Cancel"</button>
    </footer>
  </form>
}

view MailingFields(edit mailing: Draft<Details>) {
  <div class="fields">
    <Field label="Name" value={edit @mailing.title} required autofocus/>
    <Field label="Mailing date" type="date" value={edit @mailing.mails_on} required/>
  </div>
  <div class="fields">
    <Field
      label="Threshold"
      hint="Pieces to one area"
      inputmode="numeric"
      value={edit @mailing.terms.threshold}
      required
    />
    <Field
      label="Standard rate"
      hint="Dollars a piece, as in 0.78"
      inputmode="decimal"
      value={edit @mailing.terms.standard_rate}
      required
    />
    <Field
      label="Bulk rate"
      hint="Dollars a piece, as in 0.593"
      inputmode="decimal"
      value={edit @mailing.terms.bulk_rate}
      required
    />
  </div>
  <div class="field">
    <label>
      "Areas"
      <select value={edit @mailing.terms.area_kind}>
        for kind in AreaKind.all {
          <option value={kind.name}>{kind.label}</option>
        }
      </select>
    </label>
    <small class="muted">
      "A ZIP mailing takes only ZIP codes, and pools them by their first three or five digits."
    </small>
  </div>
  <div class="field">
    <label>
      <input type="checkbox" checked={edit @mailing.terms.tops_up_near_misses}/>
      "Top up near misses"
    </label>
    <small class="muted">
      "Where an area is short of the threshold by a quarter or less, pay for the missing pieces to get the bulk rate, unless that would cost more."
    </small>
  </div>
  <label>
    "Note to customers"
    <textarea
      value={edit @mailing.note}
      placeholder="If areas are taken as written, say how to write one."
    ></textarea>
  </label>
}
