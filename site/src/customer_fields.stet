import editing { Draft }
import widgets/combobox
import ../../share/customer { Customer }
import ../../src/zones
import ./layout { Field }
import ./times { zone_text }

pub view CustomerFields(edit customer: Draft<Customer>, saved_zone: Text? = none) {
  var search = ""
  live found = Server.zones.matching(@search)

  <Field label="Customer" value={edit @customer.name} required autocomplete="off"/>
  <div>
    <label>
      "Their time zone"
      <combobox.SelectField
        value={edit @customer.zone}
        options={@found.map(names => names.map(name => zone_option(name)))}
        saved={saved_zone.map(name => zone_option(name))}
        mode={:auto_highlight}
        placeholder="Same as yours, or type a city"
        on.search={@search = value}
      />
    </label>
  </div>
  <div>
    <label>
      "Note for the lawyer"
      <textarea value={edit @customer.note} placeholder="What's the call about?"></textarea>
    </label>
  </div>
}

fn zone_option(name: Str) -> combobox.Option {
  combobox.Option { value: name, label: zone_text(name) }
}
