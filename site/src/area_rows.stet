// The part of a job's form that has a row for each area.
import editing { Draft }
import icons { Icon }
import ../../share/areas { AreaKind, AreaText }
import ../../src/jobs { Row }
import ./address_dialog { AddressDialog, Counted, TallyNotes }
import ./address_list { Tally }
import ./count_list { CountList }
import ./import_dialog { ImportDialog }
import ./lists { Headings }

// `kind` is that of the mailing that's chosen, if one is.
pub view AreaRows(edit rows: Draft<List<Row>>, kind: AreaKind?) {
  var is_importing = false
  var is_counting = false
  var headings: Headings? = none  // that the last import left out
  var totals_left_out = 0         // by the last import
  var tally: Tally? = none        // if the last import was of addresses
  live area_count = @rows.count(row => not row.area.text().is_blank())
  live pieces = @rows.sum(row => row.pieces.value() else 0)

  fn add_row() {
    @rows.add().id.set(new_row_id())
    Window.focus("area-{@rows.size}")
  }

  // Enter moves on to the next field, since someone typing a long list doesn't mean to save yet.
  fn move_past_row(index: Int) {
    if index + 1 < @rows.size { Window.focus("area-{index + 2}") } else { add_row() }
  }

  fn replace_rows(list: CountList) {
    @rows.set(list.counts.map((area, count) => Row {
      id: new_row_id(),
      area: AreaText(area),
      pieces: count,
    }))

    @headings = list.headings
    @totals_left_out = list.totals_left_out
    @tally = none
    @is_importing = false
  }

  fn use_addresses(counted: Counted) {
    replace_rows(CountList {
      counts: counted.tally.counts,
      headings: counted.headings,
      totals_left_out: 0,
    })

    @tally = counted.tally
    @is_counting = false
  }

  <div class="card stack">
    <h2>"Pieces for each area"</h2>
    <div class="row">
      <button type="button" class="ghost" on.click={@is_importing = true}>
        <Icon name={icons.clipboard_paste}/>
        "Paste or import"
      </button>
      <button type="button" class="ghost" on.click={@is_counting = true}>
        <Icon name={icons.book_user}/>
        "Count an address list"
      </button>
    </div>
    if @is_importing {
      <ImportDialog on.read={replace_rows(value)} on.close={@is_importing = false}/>
    }
    if @is_counting {
      <AddressDialog kind={kind} on.count={use_addresses(value)} on.close={@is_counting = false}/>
    }
    if @headings is some(skipped) {
      <p class="alert" role="status">
        "Line {skipped.line_number}, “{skipped.excerpt}”, was left out as headings."
      </p>
    }
    if @totals_left_out > 0 {
      <p class="alert" role="status">
        "{@totals_left_out.with_noun("line of totals was", "lines of totals were")} left out."
      </p>
    }
    if @tally is some(tally) { <TallyNotes tally={tally}/> }
    <div class="area-rows">
      <div class="area-row muted" aria-hidden="true">
        <span>"Postal area"</span><span>"Pieces"</span>
      </div>
      for i, row in @rows {
        <div class="area-row">
          <div>
            <input
              id="area-{i + 1}"
              aria-label="Area {i + 1}"
              autocomplete="off"
              value={edit @rows[i].area}
              on.keydown.enter.prevent={Window.focus("pieces-{i + 1}")}
            />
          </div>
          <div>
            <input
              id="pieces-{i + 1}"
              aria-label="Pieces {i + 1}"
              inputmode="numeric"
              autocomplete="off"
              value={edit @rows[i].pieces}
              on.keydown.enter.prevent={move_past_row(i)}
            />
          </div>
          <button
            type="button"
            class="ghost icon"
            aria-label="Remove row {i + 1}"
            on.click={_ = @rows.remove(i)}
          >
            <Icon name={icons.x}/>
          </button>
        </div>
      }
    </div>
    <div class="row">
      <button type="button" on.click={add_row()}><Icon name={icons.plus}/>"Add an area"</button>
      <output class="end">
        "{@pieces.with_noun("piece", "pieces")} in {@area_count.with_noun("area", "areas")}"
      </output>
    </div>
  </div>
}

// Enter leaves an empty row at the end, which shouldn't stop the form from being saved. Await
// `next_draw()` before sending it, since a mistake is marked by its row's place on the screen.
pub fn drop_blank_rows(edit rows: Draft<List<Row>>) {
  if rows.size > 1 {
    rows.retain(row => not (row.area.text().is_blank() and row.pieces.text().is_blank()))
  }
}

fn new_row_id() -> Int { Random.below(1 << 50) }
