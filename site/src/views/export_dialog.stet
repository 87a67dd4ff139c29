// Where an export is pasted or opened, and checked before it's added.
import browser
import icons { Icon }
import uploads
import widgets/dialog
import ../cooperative
import ../explain
import ../reading/layout { Layout }
import ../reading/sheet { Column, Sheet, Unreadable }
import ../reading/stamp { DateOrder }
import ../roof { Source }
import ../rules/roof_size
import ../wording

type Preview = readable(Sheet) | unreadable(Unreadable)

fn preview_of(layout: Layout?, column: Int?, order: DateOrder) -> Preview {
  found = layout else return :unreadable(:no_stamps)
  Preview.readable(Sheet.read(found, column: column, order: order)) catch problem {
    Preview.unreadable(problem)
  }
}

fn saved_column(saved: Source) -> Column? {
  index = try saved.column
  sheet.number_columns(try Layout.find(saved.text)).first_where(column => column.index == index)
}

// Inverters' own programs often write UTF-16, and Excel on Windows writes its code page.
fn decode(bytes: [u8]) -> Text {
  if bytes.starts_with([0xff, 0xfe]) { return TextDecoder("utf-16le").decode(bytes) }
  bytes.utf8() else TextDecoder("windows-1252").decode(bytes)
}

// `id` is that of the roof to edit, or none for a new one.
pub view ExportDialog(id: Text?, saved: Source, on.close) {
  var name = saved.name
  var size = saved.size.map(wording.roof_size) else ""
  var text = saved.text
  var chosen = saved_column(saved)
  var is_from_other_file = false
  var order = saved.order else DateOrder.day_first
  var problem = ""

  live layout = Layout.find(@text)
  live flaw = if @layout is some(found) { sheet.flaw_in(found) } else { none }
  live numbered = @layout.map(found => sheet.number_columns(found)) else []

  // A choice goes by its heading. Failing that, it keeps its place, since she may be retyping it.
  live column = if @chosen is some(chosen) and @layout is some(found) {
    sheet.same_column(found, chosen)
      else @numbered.first_where(it => it.index == chosen.index and not @is_from_other_file)
  } else {
    none
  }

  live blank = if @column is some(it) and not @numbered.has(it) { [it].list() } else { [] }
  live columns = @numbered + @blank
  live likeliest_order = @layout?.date_order()
  live is_order_open = @layout is not none and @likeliest_order is none
  live chosen_order = if @is_order_open { some(@order) } else { none }
  live preview = if @blank is [it] {
    Preview.unreadable(:blank_column(it.heading))
  } else if @flaw is some(found) {
    Preview.unreadable(found)
  } else {
    preview_of(@layout, @column?.index, @likeliest_order else @order)
  }

  action open(files: List<File>) {
    restart if running

    [file] = files else {
      @problem = "Add one roof's file at a time."
      return
    }

    bytes = await Files.read_bytes(file) else {
      @problem = "That file couldn't be read."
      return
    }

    (@text, @is_from_other_file, @problem) = (decode(bytes), true, "")
    if @name.is_blank() { @name = Files.name(file).cut_last('.').0 }
  }

  fn choose(index: Int) {
    (@chosen, @is_from_other_file) = (@columns.first_where(it => it.index == index), false)
  }

  fn save() {
    source = Source {
      ..saved,
      name: @name.trim(),
      text: @text,
      column: @column?.index,
      order: @chosen_order,
      size: roof_size.parse(@size),
    }

    if @preview is not :readable(_) {
      @problem = if @text.is_blank() { "Paste the roof's readings first." } else { "" }
    } else if source.name.is_empty() {
      @problem = "Give the roof a name."
    } else if source.size is none and not @size.is_blank() {
      @problem = "Give the size as a number above zero, such as 9.8, or leave it blank."
    } else if cooperative.is_name_taken(source.name, id) {
      @problem = "The table already has a column called “{source.name}”."
    } else {
      if id is some(known) { cooperative.replace(known, source) } else { cooperative.add(source) }
      on.close()
    }
  }

  <dialog.AlertDialog class="export" aria-label="A roof's export" on.close={on.close()}>
    <form on.submit={save()} on.input={@problem = ""}>
      <h2>
        if id is none { "Add a roof" } else { "Edit {saved.name}" }
      </h2>
      <label>"Name" <input autofocus autocomplete="off" maxlength="60" value={edit @name}/></label>
      <label>
        "Size in kW"
        <input
          inputmode="decimal"
          autocomplete="off"
          placeholder="Optional. It catches error codes."
          value={edit @size}
        />
      </label>
      <label>
        "Readings"
        <textarea
          wrap="off"
          spellcheck="false"
          placeholder={sample}
          value={edit @text}
          on.drop={if not event.files.is_empty() { open(event.files) }}
        ></textarea>
      </label>
      <uploads.DropZone class="drop" on.files={open(value)}>
        <uploads.FileButton accept=".csv,.tsv,.txt" multiple={false} on.files={open(value)}>
          <Icon name={icons.folder_open}/>"Open a file"
        </uploads.FileButton>
        <span class="muted">"or drop one here. It stays on this device."</span>
      </uploads.DropZone>
      if @columns.size > 1 {
        <label>
          "Column to use"
          <select value={(@column else @columns[0]).index} on.change={choose(value)}>
            for choice in @columns { <option value={choice.index}>{choice.heading}</option> }
          </select>
        </label>
      }
      if @is_order_open {
        <label>
          "These dates can be read two ways"
          <select value={edit @order}>
            <option value="day_first">"Day, then month"</option>
            <option value="month_first">"Month, then day"</option>
          </select>
        </label>
      }
      <div role="status">
        if not @text.is_blank() { <Summary preview={@preview}/> }
      </div>
      if not @problem.is_empty() { <p class="danger" role="alert">{@problem}</p> }
      <footer>
        <button type="button" on.click={on.close()}>"Cancel"</button>
        <button class="primary">
          if id is none { "Add roof" } else { "Save" }
        </button>
      </footer>
    </form>
  </dialog.AlertDialog>
}

const sample = "Time,Power (W)\n2026-10-25 13:00,2140\n2026-10-25 13:15,1980"

view Summary(preview: Preview) {
  match preview {
    :readable(sheet) => <p class="alert success">
      {explain.contents(sheet)}
      if not sheet.skipped_lines.is_empty() { " {explain.skipped_lines(sheet.skipped_lines)}" }
    </p>
    :unreadable(problem) => <p class="alert danger">{explain.unreadable(problem)}</p>
  }
}

// One of the example's exports, which can be read and copied but not changed.
pub view ExampleDialog(source: Source, on.close) {
  <dialog.Dialog class="export" aria-label="An example export" on.close={on.close()}>
    <form on.submit={on.close()}>
      <h2>"What {source.name} exported"</h2>
      <textarea aria-label="Readings" readonly wrap="off" value={source.text}></textarea>
      <footer><button autofocus>"Close"</button></footer>
    </form>
  </dialog.Dialog>
}
