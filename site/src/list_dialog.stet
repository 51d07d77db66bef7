// The dialog round either kind of list, with its buttons. It also opens the list's file.
import browser
import uploads
import widgets/dialog

pub data TextFile { name: Text, text: Text }

// `on.choose_file` comes before the file is read, and `on.read_file` after, with none if it wasn't
// text. A list may have names and streets, so nothing in here is kept on the device.
pub view ListDialog(
  label: Str,
  accept: Str,
  too_many_files: Str,
  edit problem: Text,
  children: view(),
  on.choose_file,
  on.read_file: TextFile?,
  on.accept,
  on.close,
) {
  action open_file(files: List<File>) {
    restart if running

    file = files.first() else return
    if files.size > 1 {
      @problem = too_many_files
      return
    }

    on.choose_file()
    if await Files.read_text(file) is some(text) {
      @problem = ""
      await on.read_file(TextFile { name: file.name, text })
    } else {
      @problem = "That isn't a text file. Save it as CSV (UTF-8), and try again."
      await on.read_file(none)
    }
  }

  <dialog.Dialog aria-label={label} on.close={on.close()}>
    <uploads.DropZone class="stack" data-never-store="" on.files={open_file(value)}>
      children()
      if not @problem.is_empty() { <p class="alert danger" role="alert">{@problem}</p> }
      <div class="row">
        <uploads.FileButton accept=".csv,.tsv,.txt" multiple={false} on.files={open_file(value)}>
          "Open a CSV file"
        </uploads.FileButton>
        <button type="button" class="end" on.click={on.close()}>"Cancel"</button>
        <button type="button" class="primary" on.click={on.accept()}>{accept}</button>
      </div>
    </uploads.DropZone>
  </dialog.Dialog>
}
