import editing { Draft }
import widgets/combobox
import ../../src/zones

// A field for a time zone, which suggests zones as a city's name is typed.
pub view ZoneField(label: Str, edit zone: Draft<Text>) {
  // This is none until the search for the text as it now stands has been answered.
  live found = Server.zones.search(@zone.text())
  live list = combobox.choices(
    @found else [],
    mode: if @zone.text().is_blank() { :suggest } else { :auto_highlight },
    on.pick: @zone.set(value),
  )

  // An Enter that comes too soon is ignored. A `Combobox` would close its list and send the form.
  fn press(key: KeyEvent) {
    if key.key == "Enter" and @found is none { key.prevent_default() } else { _ = @list.press(key) }
  }

  <div class="stack labeled">
    <label for="zone">{label}</label>
    <input
      id="zone"
      type="text"
      role="combobox"
      autocomplete="off"
      aria-autocomplete="list"
      aria-expanded={@list.is_showing}
      aria-controls={@list.id}
      aria-activedescendant={@list.active_id}
      placeholder="Search for a city"
      required
      value={@zone.text()}
      on.input={
        @zone.set(value)
        @list.start_over()
      }
      on.click={@list.open()}
      on.keydown={press(event)}
      on.blur={@list.close()}
    />
    <combobox.Listbox
      list={@list}
      no_options={
        if @found is none { "Searching…" } else { "Try the name of a large city nearby." }
      }
    >
      view row(name) { {name} }
    </combobox.Listbox>
  </div>
}
