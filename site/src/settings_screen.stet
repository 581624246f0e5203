// Where a coordinator names the co-op and sets its clock.
import editing { Draft }
import text_search
import widgets/combobox { Option }
import widgets/toasts
import ../../src/coop
import ./layout { Field, Shell }

view SettingsScreen() at "/settings" in Shell {
  live details = await Server.coop.details()
  live zones = await Server.coop.zones()
  var draft = Draft.of(@details)
  var search = ""
  live matches = @zones.map(zone_option).filter(it => text_search.contains(it.label, @search))

  <title>"Settings"</title>
  <h1>"Settings"</h1>
  <form
    class="card form-card"
    edits={edit @draft}
    key={1}
    on.submit={
      await Server.coop.update(form)
      toasts.show("The settings are saved.", kind: :success)
    }
  >
    <Field label="The co-op's name" value={edit @draft.name} required/>
    <div class="picker">
      <label for="zone">"Time zone"</label>
      <combobox.SelectField
        id="zone"
        value={edit @draft.zone}
        options={@matches}
        saved={@details.zone.map(zone_option)}
        on.search={@search = value}
        required
      />
      <small class="muted">
        "Shifts are posted in this zone, and deadlines end at its midnight."
      </small>
    </div>
    <footer><button class="primary">"Save"</button></footer>
  </form>
}

fn zone_option(zone: Text) -> Option { Option { value: zone, label: zone.replace("_", " ") } }
