// Where a customer pastes their counts, or opens a file of them, in place of typing each one.
import ./count_list { CountList }
import ./list_dialog { ListDialog }

pub view ImportDialog(on.read: CountList, on.close) {
  var text = ""
  var problem = ""

  fn use_text() {
    list = count_list.read(@text) catch e {
      @problem = e.message
      return
    }

    on.read(list)
  }

  <ListDialog
    label="Paste or import counts"
    accept="Use these counts"
    too_many_files="Open one file at a time. To use several, paste their lines together."
    problem={edit @problem}
    on.read_file={@text = value?.text else ""}
    on.accept={use_text()}
    on.close={on.close()}
  >
    <h2>"Paste or import counts"</h2>
    <p class="muted">
      "Give each line an area and then its pieces, as in two columns of a spreadsheet. These will replace the areas in the form."
    </p>
    <textarea
      class="count-list"
      aria-label="Areas and pieces"
      placeholder="941, 120\n100, 85"
      value={edit @text}
      autofocus
    ></textarea>
  </ListDialog>
}
