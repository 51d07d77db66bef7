// Where a customer pastes their addresses, or opens a file of them, to have them counted.
import browser
import uploads
import widgets/dialog
import ../../share/areas { AreaKind }
import ./address_list { AddressList, Tally }
import ./lists { Headings, Problem, excerpt_of }

pub data Counted { headings: Headings, tally: Tally }

// `kind` is that of the mailing that's chosen in the form. The names and streets are only ever in
// this view's vars, and its fields tell both Stet and the browser not to keep them.
pub view AddressDialog(kind: AreaKind?, on.count: Counted, on.close) {
  var text = ""
  var file_name: Text? = none  // A file's text isn't shown, since a long one takes seconds to draw.
  var columns: List<Text> = []
  var zip_column: Int? = none
  var problem = ""

  // Mending a row keeps the column that was picked, but new headings don't.
  fn set_text(new_text: Str) {
    @text = new_text
    @problem = ""
    list: AddressList? = address_list.read(new_text) catch _ { none }  // `count` will say why.
    new_columns = list?.columns else []
    if new_columns != @columns {
      @columns = new_columns
      @zip_column = list?.likely_column()
    }
  }

  fn clear() {
    @file_name = none
    set_text("")
  }

  action open_file(files: List<File>) {
    restart if running

    file = files.first() else return
    if files.size > 1 {
      @problem = "Open one file at a time."
      return
    }

    clear()
    if await Files.read_text(file) is some(contents) {
      @file_name = file.name
      set_text(contents)
    } else {
      @problem = "That isn't a text file. Save it as CSV (UTF-8), and try again."
    }
  }

  fn count() {
    {
      list = address_list.read(@text)
      column = @zip_column else fail Problem { message: "Pick the column that has the ZIP codes." }
      on.count(Counted { headings: list.headings, tally: list.count(column, kind) })
    } catch e {
      @problem = e.message
    }
  }

  <dialog.Dialog aria-label="Address list" on.close={on.close()}>
    <uploads.DropZone class="stack" data-never-store="" on.files={open_file(value)}>
      <h2>"Count an address list"</h2>
      <p class="muted">
        "Begin with a row of headings. Each address is one piece, and the counts will replace the areas in the form. Names and streets aren't sent or saved."
      </p>
      if @file_name is some(name) {
        <div class="row">
          <b class="file-name">{name}</b>
          <button type="button" class="ghost end" on.click={clear()}>"Remove file"</button>
        </div>
      } else {
        <textarea
          class="count-list"
          aria-label="Addresses"
          placeholder="Name,Street,ZIP\nAnn Lee,1 Main St,94107"
          value={@text}
          on.input={set_text(value)}
          autocomplete="off"
          spellcheck="false"
          autofocus
        ></textarea>
      }
      if not @columns.is_empty() {
        <label>
          "ZIP column"
          <select value={edit @zip_column} autocomplete="off" on.change={@problem = ""}>
            <option value="">"Pick a column"</option>
            for i, heading in @columns key i {
              <option value="{i}">
                {if heading.is_blank() { "Column {i + 1}" } else { excerpt_of(heading) }}
              </option>
            }
          </select>
        </label>
      }
      if not @problem.is_empty() { <p class="alert danger" role="alert">{@problem}</p> }
      <div class="row">
        <uploads.FileButton accept=".csv,.tsv,.txt" multiple={false} on.files={open_file(value)}>
          "Open a CSV file"
        </uploads.FileButton>
        <button type="button" class="end" on.click={on.close()}>"Cancel"</button>
        <button type="button" class="primary" on.click={count()}>"Count addresses"</button>
      </div>
    </uploads.DropZone>
  </dialog.Dialog>
}
