// The part of a job's form that has a row for each area.
import editing { Draft }
import icons { Icon }
import ../../share/areas { AreaKind, AreaText, Pieces }
import ../../src/jobs { Row }
import ./list_buttons { ListButtons }

// `kind` is that of the mailing that's chosen, if one is.
pub view AreaRows(edit rows: Draft<List<Row>>, kind: AreaKind?) {
  live area_count = @rows.count(row => not row.area.text().is_blank())
  live pieces = @rows.sum(row => row.pieces.value() else 0)

  fn add_row() {
    @rows.add().id.set(new_row_id())
    Window.focus("area-{@rows.size}")
  }

  // Enter moves on to the next field, since someone typing a long list doesn't mean to save yet.
  fn move_past_row(index: Int) {
    if index + 1 < @rows.size { Window.focus("area-{index + 2}") } else { add_row() }
  }

  fn replace_rows(counts: Map<Text, Pieces>) {
    @rows.set(counts.map((area, count) => Row {
      id: new_row_id(),
      area: AreaText(area),
      pieces: count,
    }))
  }

  <div class="card stack">
    <h2>"Pieces for each area"</h2>
    <ListButtons kind={kind} on.counts={replace_rows(value)}/>
    <div class="area-rows">
      <div class="area-row muted" aria-hidden="true">
        <span>"Postal area"</span><span>"Pieces"</span>
      </div>
      for i, row in @rows {
        <div class="area-row">
          <div>
            <input
              id="area-{i + 1}"
              aria-label="Area {i + 1}"
              autocomplete="off"
              value={edit @rows[i].area}
              on.keydown.enter.prevent={Window.focus("pieces-{i + 1}")}
            />
          </div>
          <div>
            <input
              id="pieces-{i + 1}"
              aria-label="Pieces {i + 1}"
              inputmode="numeric"
              autocomplete="off"
              value={edit @rows[i].pieces}
              on.keydown.enter.prevent={move_past_row(i)}
            />
          </div>
          <button
            type="button"
            class="ghost icon"
            aria-label="Remove row {i + 1}"
            on.click={_ = @rows.remove(i)}
          >
            <Icon name={icons.x}/>
          </button>
        </div>
      }
    </div>
    <div class="row">
      <button type="button" on.click={add_row()}><Icon name={icons.plus}/>"Add an area"</button>
      <output class="end">
        "{@pieces.with_noun("piece", "pieces")} in {@area_count.with_noun("area", "areas")}"
      </output>
    </div>
  </div>
}

// Two edits of one job are merged by their rows' ids, so a new row's has to differ from any that
// another tab has made. This range is wide enough that random ones won't clash, and is within the
// 2^53 that a JavaScript number holds exactly.
fn new_row_id() -> Int { Random.below(1 << 50) }
