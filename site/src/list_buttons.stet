// The two ways to fill a job's form from a list, and the notes on the last list that was taken.
import icons { Icon }
import ../../share/areas { AreaKind, Pieces }
import ./address_dialog { AddressDialog, Counted }
import ./address_list { Tally }
import ./count_list { CountList }
import ./import_dialog { ImportDialog }
import ./lists { Headings }

type ListKind = counts | addresses
type TakenList = counts(CountList) | addresses(Counted)

// `kind` is that of the mailing that's chosen, if one is.
pub view ListButtons(kind: AreaKind?, on.counts: Map<Text, Pieces>) {
  var asking_for: ListKind? = none
  var last_list: TakenList? = none

  fn use_list(list: TakenList) {
    match list {
      :counts(read) => on.counts(read.counts)
      :addresses(counted) => on.counts(counted.tally.counts)
    }

    @last_list = list
    @asking_for = none
  }

  <div class="row">
    <button type="button" class="ghost" on.click={@asking_for = :counts}>
      <Icon name={icons.clipboard_paste}/>
      "Paste or import"
    </button>
    <button type="button" class="ghost" on.click={@asking_for = :addresses}>
      <Icon name={icons.book_user}/>
      "Count an address list"
    </button>
  </div>
  if @asking_for is some(:counts) {
    <ImportDialog on.read={use_list(:counts(value))} on.close={@asking_for = none}/>
  }
  if @asking_for is some(:addresses) {
    <AddressDialog
      kind={kind}
      on.count={use_list(:addresses(value))}
      on.close={@asking_for = none}
    />
  }
  if @last_list is some(list) { <ListNotes list={list}/> }
}

view ListNotes(list: TakenList) {
  match list {
    :counts(read) => {
      if read.headings is some(headings) { <HeadingsNote headings={headings}/> }
      if read.totals_left_out > 0 {
        <p class="alert" role="status">
          "{read.totals_left_out.with_noun("line of totals was", "lines of totals were")} left out."
        </p>
      }
    }
    :addresses(counted) => {
      <HeadingsNote headings={counted.headings}/>
      <TallyNotes tally={counted.tally}/>
    }
  }
}

view HeadingsNote(headings: Headings) {
  <p class="alert" role="status">
    "Line {headings.line_number}, “{headings.excerpt}”, was left out as headings."
  </p>
}

const most_rows_named = 10

view TallyNotes(tally: Tally) {
  Tally { counted, given_a_zero, left_out, .. } = tally

  <p class="alert" role="status">
    "{counted.with_noun("address was", "addresses were")} counted, and {given_a_zero.with_commas()} got a leading zero."
  </p>
  if left_out.is_empty() {
    <p class="alert" role="status">"0 rows were left out."</p>
  } else {
    numbers = left_out[..min(left_out.size, most_rows_named)].map(it => "{it}").join(", ")
    which = if left_out.size > most_rows_named { ", starting with" } else { ":" }
    <p class="alert warning" role="status">
      "{left_out.size.with_noun("row was", "rows were")} left out{which} {numbers}. A row needs a ZIP code, and one cell for each heading."
    </p>
  }
}
