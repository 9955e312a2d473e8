// The screens that add an employee and edit one.
import editing { Draft }
import router
import text_search
import widgets/combobox { Option }
import ../../src/details { Details }
import ../../src/employees { ListedEmployee }
import ../../src/records { Name }
import ./layout { Field, person_label }
import ./shell { Shell }

view NewEmployee() at "/employees/new" in Shell {
  live everyone = await Server.employees.list()
  var draft = Draft<Details>.blank()

  <title>"Add an employee"</title>
  <main class="flow narrow">
    <h1>"Add an employee"</h1>
    <form
      edits={edit @draft}
      key={1}
      on.submit={
        id = await Server.employees.add(form)
        router.push("/employees/{id}")
      }
    >
      <DetailsFields draft={edit @draft} everyone={@everyone} own_id=""/>
      <footer>
        <button type="button" on.click={router.push("/employees")}>"Cancel"</button>
        <button class="primary">"Save"</button>
      </footer>
    </form>
  </main>
}

view EditEmployee(id: Text) at "/employees/{id}/edit" in Shell {
  live everyone = await Server.employees.list()
  live profile = await Server.employees.one(id)
  var draft = Draft.of(@profile.details)

  <title>"Edit {@profile.details.name}"</title>
  <main class="flow narrow">
    <h1>"Edit {@profile.details.name}"</h1>
    <form
      edits={edit @draft}
      key={id}
      on.submit={
        await Server.employees.update(id, form)
        router.push("/employees/{id}")
      }
    >
      <DetailsFields draft={edit @draft} everyone={@everyone} own_id={id}/>
      <footer>
        <button type="button" on.click={router.push("/employees/{id}")}>"Cancel"</button>
        <button class="primary">"Save"</button>
      </footer>
    </form>
  </main>
}

view DetailsFields(edit draft: Draft<Details>, everyone: [ListedEmployee], own_id: Str) {
  <div class="columns">
    <Field label="Name" value={edit @draft.name} required autocomplete="off"/>
    <Field label="Email" type="email" value={edit @draft.email} required autocomplete="off"/>
  </div>
  <div class="columns">
    <NameField
      label="Department"
      name={edit @draft.department}
      known={Set.of(everyone.map(it => it.department))}
    />
    <NameField
      label="Job title"
      name={edit @draft.title}
      known={Set.of(everyone.map(it => it.title))}
    />
  </div>
  <ManagerField
    manager_id={edit @draft.manager_id}
    others={everyone.filter(it => it.id != own_id)}
  />
  <SystemsField draft={edit @draft} known={Set.of(everyone.flat_map(it => it.systems))}/>
}

const most_suggestions = 8

fn suggestions(known: Set<Text>, typed: Str, except: [Text] = []) -> List<Text> {
  var matches = List<Text>()
  for name in known {
    if text_search.contains(name, typed) and not except.has(name) { matches.push(name) }
  }

  matches.sort()
  matches.truncate(most_suggestions)
  matches
}

// This suggests the names in use, since a misspelled one would start a peer group of its own.
view NameField(label: Str, edit name: Draft<Name>, known: Set<Text>) {
  <div>
    <label>
      {label}
      <combobox.Combobox
        aria-label={label}
        text={@name.text()}
        options={suggestions(known, @name.text())}
        no_options=""
        form-part={edit @name}
        on.input={editing.enter(edit @name, value)}
        on.pick={editing.enter(edit @name, value)}
      >
        view row(option) { {option} }
      </combobox.Combobox>
    </label>
  </div>
}

view ManagerField(edit manager_id: Draft<Text?>, others: [ListedEmployee]) {
  var typed = ""
  live saved = others.first_where(it => it.id == @manager_id.text()).map(as_option)
  live matches = others
    .filter(it => not it.has_left)
    .map(as_option)
    .filter(it => text_search.contains(it.label, @typed))

  <div>
    <label>
      "Manager"
      <combobox.SelectField
        aria-label="Manager"
        value={edit @manager_id}
        saved={@saved}
        options={@matches[..min(@matches.size, most_suggestions)]}
        on.search={@typed = value}
      />
      <small>
        "A review asks them about this person's flags. With no manager, the security team is asked."
      </small>
    </label>
  </div>
}

fn as_option(employee: ListedEmployee) -> Option {
  Option { value: employee.id, label: person_label(employee.name, employee.email) }
}

view SystemsField(edit draft: Draft<Details>, known: Set<Text>) {
  var typed = ""
  live chosen: List<Text> = @draft.systems.map(system => Text(system.text()))
  live offered = suggestions(known, @typed, except: @chosen)

  fn choose(options: List<Option>) {
    @draft.systems.clear()
    for system in Set.of(options.map(option => option.label)) {
      if not system.is_empty() { editing.enter(edit @draft.systems.add(), system) }
    }
  }

  <div class="field">
    <label for="systems">"Systems"</label>
    <combobox.MultiSelect
      id="systems"
      allows_custom={true}
      chosen={@chosen.map(plain_option)}
      options={system_options(@typed, @offered)}
      on.search={@typed = value}
      on.change={choose(value)}
    >
      view row(option) {
        if not option.value.is_empty() {
          {option.label}
        } else if option.label.is_empty() {
          <span class="muted">"Type a system, or pick one below"</span>
        } else {
          "Add “{option.label}”"
        }
      }
    </combobox.MultiSelect>
    <small class="muted">"Pick from the list, or type a new system and press Enter."</small>
  </div>
}

// Enter takes a MultiSelect's first option, so that has to be what was typed. It has no value,
// since the list would leave it out if it were already chosen.
fn system_options(typed: Str, offered: [Text]) -> List<Option> {
  if offered.is_empty() { return [] }
  [Option { value: "", label: typed.trim() }] + offered.map(plain_option)
}

fn plain_option(text: Text) -> Option { Option { value: text, label: text } }
