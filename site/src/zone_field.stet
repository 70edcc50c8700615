import calls
import editing { Draft }
import widgets/combobox
import ../../src/zones

// A field for a time zone, which suggests zones as a city's name is typed.
pub view ZoneField(label: Str, edit zone: Draft<Text>) {
  live found = Server.zones.search(@zone.text())
  live options = calls.keep_previous(@found)

  <div class="stack labeled">
    <label for="zone">{label}</label>
    <combobox.Combobox
      id="zone"
      text={@zone.text()}
      options={@options.value else []}
      mode={:auto_highlight}
      no_options="Try the name of a large city nearby."
      placeholder="Search for a city"
      required
      on.input={@zone.set(value)}
      on.pick={@zone.set(value)}
    >
      view row(name) { {name} }
    </combobox.Combobox>
  </div>
}
