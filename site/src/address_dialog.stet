// Where a customer pastes their addresses, or opens a file of them, to have them counted.
import ../../share/areas { AreaKind }
import ./address_list { AddressList, Tally }
import ./list_dialog { ListDialog, TextFile }
import ./lists { Headings, Problem, excerpt_of }

pub data Counted { headings: Headings, tally: Tally }

// `kind` is that of the mailing that's chosen in the form. The names and streets are only ever in
// this view's vars. ListDialog tells Stet not to keep them, and the fields tell the browser.
pub view AddressDialog(kind: AreaKind?, on.count: Counted, on.close) {
  var text = ""
  var file_name: Text? = none  // A file's text isn't shown, since a long one takes seconds to draw.
  var columns: List<Text> = []
  var zip_column: Int? = none
  var problem = ""

  // Mending a row keeps the column that was picked, but new headings don't.
  fn set_text(new_text: Str) {
    @text = new_text
    @problem = ""
    list: AddressList? = address_list.read(new_text) catch _ { none }  // `count` will say why.
    new_columns = list?.columns else []
    if new_columns != @columns {
      @columns = new_columns
      @zip_column = list?.likely_column()
    }
  }

  fn clear() {
    @file_name = none
    set_text("")
  }

  fn use_file(file: TextFile) {
    @file_name = file.name
    set_text(file.text)
  }

  fn count() {
    {
      list = address_list.read(@text)
      column = @zip_column else fail Problem { message: "Pick the column that has the ZIP codes." }
      on.count(Counted { headings: list.headings, tally: list.count(column, kind) })
    } catch e {
      @problem = e.message
    }
  }

  <ListDialog
    label="Address list"
    accept="Count addresses"
    too_many_files="Open one file at a time."
    problem={edit @problem}
    on.choose_file={clear()}
    on.read_file={if value is some(file) { use_file(file) }}
    on.accept={count()}
    on.close={on.close()}
  >
    <h2>"Count an address list"</h2>
    <p class="muted">
      "Begin with a row of headings. Each address is one piece, and the counts will replace the areas in the form. Names and streets aren't sent or saved."
    </p>
    if @file_name is some(name) {
      <div class="row">
        <b class="file-name">{name}</b>
        <button type="button" class="ghost end" on.click={clear()}>"Remove file"</button>
      </div>
    } else {
      <textarea
        class="count-list"
        aria-label="Addresses"
        placeholder="Name,Street,ZIP\nAnn Lee,1 Main St,94107"
        value={@text}
        on.input={set_text(value)}
        autocomplete="off"
        spellcheck="false"
        autofocus
      ></textarea>
    }
    if not @columns.is_empty() {
      <label>
        "ZIP column"
        <select value={edit @zip_column} autocomplete="off" on.change={@problem = ""}>
          <option value="">"Pick a column"</option>
          for i, heading in @columns key i {
            <option value="{i}">
              {if heading.is_blank() { "Column {i + 1}" } else { excerpt_of(heading) }}
            </option>
          }
        </select>
      </label>
    }
  </ListDialog>
}
