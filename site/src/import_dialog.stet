// Where a customer pastes their counts, or opens a file of them, in place of typing each one.
import uploads
import widgets/dialog
import ./count_list { CountList }

pub view ImportDialog(on.read: CountList, on.close) {
  var text = ""
  var problem = ""

  action open_file(files: List<File>) {
    restart if running

    file = files.first() else return
    if files.size > 1 {
      @problem = "Open one file at a time. To use several, paste their lines together."
      return
    }

    contents = await Files.read_text(file)
    @problem = if contents is none {
      "That isn't a text file. Save it as CSV (UTF-8), and try again."
    } else {
      ""
    }

    @text = contents else ""
  }

  fn use_text() {
    list = count_list.read(@text) catch e {
      @problem = e.message
      return
    }

    on.read(list)
  }

  <dialog.Dialog aria-label="Paste or import counts" on.close={on.close()}>
    <uploads.DropZone class="stack" on.files={open_file(value)}>
      <h2>"Paste or import counts"</h2>
      <p class="muted">
        "Give each line an area and then its pieces, as in two columns of a spreadsheet. These will replace the areas in the form."
      </p>
      <textarea
        class="count-list"
        aria-label="Areas and pieces"
        placeholder="941, 120\n100, 85"
        value={edit @text}
        data-never-store=""
        autofocus
      ></textarea>
      if not @problem.is_empty() { <p class="alert danger" role="alert">{@problem}</p> }
      <div class="row">
        <uploads.FileButton accept=".csv,.tsv,.txt" multiple={false} on.files={open_file(value)}>
          "Open a CSV file"
        </uploads.FileButton>
        <button type="button" class="end" on.click={on.close()}>"Cancel"</button>
        <button type="button" class="primary" on.click={use_text()}>"Use these counts"</button>
      </div>
    </uploads.DropZone>
  </dialog.Dialog>
}
