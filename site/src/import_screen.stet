// Importing employees: choose a file, check what it would change, and then apply it.
import browser
import calls
import icons { Icon }
import router
import uploads
import extra/data_table { DataTable, column }
import widgets/toasts
import ../../share/sample
import ../../src/imports { Change, ChangeKind, Preview }
import ./layout { TwoLines }
import ./shell { Shell }

data Chosen { name: Text, text: Text }

const max_file_bytes = 3_000_000

view ImportScreen() at "/employees/import" in Shell {
  var chosen: Chosen? = none

  <title>"Import employees"</title>
  <main class="flow">
    <header>
      <hgroup>
        <h1>"Import employees"</h1>
        <p>
          "People are matched by email address. Nothing changes until you've checked the preview."
        </p>
      </hgroup>
    </header>
    if @chosen is some(file) {
      <ImportPreview file={file} on.discard={@chosen = none}/>
    } else {
      <FileChooser on.choose={@chosen = value}/>
    }
  </main>
}

view FileChooser(on.choose: Chosen) {
  action open(files: List<File>) {
    skip if running

    file = copy (files.first() else return)
    if Files.size(file) > max_file_bytes {
      fail calls.invalid("That file is over 3 MB. Import it in parts.")
    }

    text = await Files.read_text(file)
      else fail calls.invalid("That file couldn't be read. Save it as “CSV UTF-8”.")
    await on.choose(Chosen { name: Files.name(file), text })
  }

  <uploads.DropZone class="empty" on.files={open(value)}>
    <Icon name={icons.file_spreadsheet}/>
    <p>"Drop a CSV file here"</p>
    <uploads.FileButton
      class="primary"
      accept=".csv,text/csv"
      multiple={false}
      on.files={open(value)}
    >
      "Choose a file"
    </uploads.FileButton>
  </uploads.DropZone>
  <section>
    <h2>"What the file needs"</h2>
    <p class="muted">
      "A row for each person, under these headings. Put semicolons between systems. The manager is an email address, and is optional."
    </p>
    <p class="muted">
      "If any systems cell has a semicolon, commas are part of the names throughout the file, as in “Payroll, read only”. Otherwise commas separate systems. Line breaks always do."
    </p>
    <pre>{sample.company_csv().lines()[..4].join("\n")}</pre>
    <div class="row">
      <button
        on.click={on.choose(Chosen { name: "The sample company", text: sample.company_csv() })}
      >
        "Preview a sample company"
      </button>
      <button class="ghost" on.click={Files.download(File([sample.company_csv()], "sample.csv"))}>
        <Icon name={icons.download}/>"Download the sample"
      </button>
    </div>
  </section>
}

view ImportPreview(file: Chosen, on.discard) {
  var is_everyone = false
  live preview = Server.imports.preview(file.text, @is_everyone)

  <div class="row">
    <h2>{file.name}</h2>
    <button class="link" on.click={on.discard()}>"Choose another file"</button>
  </div>
  <label>
    <input type="checkbox" checked={edit @is_everyone}/>
    "Mark anyone who isn't in this file as having left, and disable their account"
  </label>
  match @preview {
    none => <p class="muted" role="status">"Reading the file…"</p>
    some(found) if found.problems.is_empty() => <Changes
      text={file.text}
      is_everyone={@is_everyone}
      preview={found}
    />
    some(found) => <Problems problems={found.problems}/>
  }
}

view Problems(problems: [Text]) {
  <p class="alert danger">
    "Correct {problems.size.with_noun("problem", "problems")}, and choose the file again."
  </p>
  <ul class="list">
    for i, problem in problems key i { <li>{problem}</li> }
  </ul>
}

view Changes(text: Text, is_everyone: Bool, preview: Preview) {
  live decision = calls.deciding_on(preview.digest)
  live columns = [
    column("name", "Employee", also_shows: ["email"]),
    column("kind", "Change"),
    column("summary", "Details", sortable: false, cell_class: "wrap"),
  ]
  live table =
    data_table.table(preview.changes, change => change.email, @columns, default_sort: "kind,name")

  <dl class="stats">
    for kind in ChangeKind.all.reversed() {
      <div>
        <dt>{kind_label(kind)}</dt><dd>"{preview.changes.count(it => it.kind == kind)}"</dd>
      </div>
    }
    <div><dt>"Unchanged"</dt><dd>"{preview.unchanged}"</dd></div>
  </dl>
  <DataTable table={@table} label="Changes" empty="The directory already matches this file.">
    view cell(change, field) { <ChangeCell change={change} field={field}/> }
    view buttons() {
      <button
        class="primary"
        disabled={preview.changes.is_empty()}
        on.click={
          await Server.imports.apply(text, is_everyone, @decision.seen)
          toasts.show("The directory has been updated.", kind: :success)
          router.push("/employees")
        }
      >
        "Apply {preview.changes.size.with_noun("change", "changes")}"
      </button>
    }
  </DataTable>
}

view ChangeCell(change: Change, field: Str) {
  match field {
    "name" => <TwoLines detail={change.email}>{change.name}</TwoLines>
    "kind" => <span
      class="badge"
      class.success={change.kind is :added}
      class.danger={change.kind is :left}
    >
      {kind_label(change.kind)}
    </span>
    else => "{change.summary}"
  }
}

table kind_label(kind: ChangeKind) -> Str {
  :added   => "New"
  :changed => "Changed"
  :left    => "Left"
}
