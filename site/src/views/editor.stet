// The dialog in which a place or a shipment is added, changed or deleted.
import text_search
import time
import unicode
import widgets/combobox
import widgets/dialog
import widgets/toasts
import ../changes { Change, shipments_of, unused_id }
import ../clearing { clearing_forms }
import ../entries { read_clearing, read_head, read_herd, read_stay }
import ../records { Kind, Place, Shipment, as_seen, refuse }
import ../workspace

// An open form holds its row as it was when the dialog opened, or none for a new row. A place comes
// with the shipments that it had then. If the last form was saved, `saved_as` is its name or ID.
type State = place(Place?, List<Shipment>) | shipment(Shipment?) | closed(saved_as: Text?)

var state = State.closed(none)
var problem = ""

pub fn edit_place(name: Str?) {
  found = workspace.records.places.first_where(place => place.name == name)
  @state = :place(found, found.map(place => shipments_of(workspace.records, place)) else [])
}

pub fn edit_shipment(id: Str?) {
  @state = :shipment(workspace.records.shipments.first_where(shipment => shipment.id == id))
}

// Waits for the open form to close, and gives its row's name or ID if it was saved.
pub fn wait_for_save() -> Text? {
  await until @state is :closed(_)
  if @state is :closed(saved_as) { saved_as } else { none }
}

fn close(saved_as: Text? = none) {
  @state = :closed(saved_as)
  @problem = ""
}

fn save_row(change: Change, name: Str) {
  workspace.apply(change)
  toasts.show("Saved {name}.")
  close(saved_as: name)
}

fn delete_rows(change: Change, what: Str) {
  workspace.apply(change)
  toasts.show("Deleted {what}.")
  close()
}

// A count of cattle may have only ASCII spaces round it, though spaces of any kind make a blank.
fn trim_count(typed: Str) -> Str {
  if typed.is_blank() { "" } else { typed.trim() }
}

pub view Editor() {
  match @state {
    :place(place, shipments) => <PlaceForm original={place} shipments={shipments}/>
    :shipment(shipment) => <ShipmentForm original={shipment}/>
    :closed(_) => {}
  }
}

view PlaceForm(original: Place?, shipments: [Shipment]) {
  var name: Text = original?.name else ""
  var kind = original?.kind else Kind.ranch
  var own_herd = (original?.own_herd).map(herd => "{herd}") else ""
  var cleared_on = (original?.cleared_on).map(date => "{date}") else ""
  var shortest_stay = (original?.shortest_stay).map(days => "{days}") else ""
  var longest_stay = (original?.longest_stay).map(days => "{days}") else ""

  fn save() {
    var place = Place { name: unicode.trim(@name), kind: @kind }
    if @kind == :ranch {
      place.cleared_on = read_clearing(unicode.trim(@cleared_on))
      place.own_herd = read_herd(trim_count(@own_herd))
      place.shortest_stay = read_stay("shortest", unicode.trim(@shortest_stay))
      place.longest_stay = read_stay("longest", unicode.trim(@longest_stay))
    }

    save_row(:put_place(place, original), place.name)
  }

  fn delete() {
    place = original else return
    delete_rows(
      :remove_place(place, shipments),
      "{place.name} and {shipments.size.with_noun("shipment", "shipments")}",
    )
  }

  <FormDialog
    title={original.map(place => "Edit {place.name}") else "New place"}
    can_delete={original is not none}
    on.save={save() catch e { @problem = e.reason }}
    on.delete={delete() catch e { @problem = e.reason }}
  >
    <label>"Name" <input value={edit @name}/></label>
    <label>
      "Kind of place"
      <select value={edit @kind}>
        <option value="ranch">"Ranch"</option>
        <option value="plant">"Meatpacking plant"</option>
      </select>
    </label>
    if @kind == :ranch {
      <label>
        "Own herd" <input id="own-herd" inputmode="numeric" value={edit @own_herd}/>
        <small>
          "The cattle that were there at the start, plus all those born since. Leave it blank if nobody knows."
        </small>
      </label>
      <label>
        "Cleared on" <input id="cleared-on" value={edit @cleared_on}/>
        <small>
          "A day, a month or a year, such as {clearing_forms}. Leave it blank if no forest was cleared."
        </small>
      </label>
      <div class="stays">
        <label>
          "Shortest stay"
          <input inputmode="numeric" aria-describedby="stay-hint" value={edit @shortest_stay}/>
        </label>
        <label>
          "Longest stay"
          <input inputmode="numeric" aria-describedby="stay-hint" value={edit @longest_stay}/>
        </label>
        <small id="stay-hint" class="muted">
          "The days from an animal's arrival until it's shipped on. A blank means no limit."
        </small>
      </div>
    }
  </FormDialog>
}

view ShipmentForm(original: Shipment?) {
  var id: Text = original?.id else unused_id(workspace.records)
  var date: time.Date? = original?.date
  var from: Text = original?.from else ""
  var to: Text = original?.to else ""
  var head = original.map(shipment => "{shipment.head}") else ""

  fn save() {
    shipment = Shipment {
      id: unicode.trim(@id),
      date: @date else refuse("A shipment needs a date."),
      from: @from,
      to: @to,
      head: read_head(trim_count(@head)),
    }

    save_row(:put_shipment(shipment, original), shipment.id)
  }

  fn delete() {
    shipment = original else return
    delete_rows(:remove_shipment(shipment), shipment.id)
  }

  <FormDialog
    title={original.map(shipment => "Edit {shipment.id}") else "New shipment"}
    can_delete={original is not none}
    on.save={save() catch e { @problem = e.reason }}
    on.delete={delete() catch e { @problem = e.reason }}
  >
    <label>"Shipment ID" <input value={edit @id}/></label>
    <label>"Shipped on" <input type="date" value={edit @date}/></label>
    <PlacePicker label="Sent from" name={edit @from} kinds={[Kind.ranch]}/>
    <PlacePicker label="Sent to" name={edit @to} kinds={Kind.all}/>
    <label>"Head count" <input inputmode="numeric" value={edit @head}/></label>
  </FormDialog>
}

view PlacePicker(label: Str, edit name: Text, kinds: [Kind]) {
  live matches = workspace.records.places
    .filter(
      place => kinds.has(place.kind) and text_search.contains(as_seen(place.name), as_seen(@name))
    )
    .map(place => place.name)

  <label>
    {label}
    <combobox.Combobox
      aria-label={label}
      text={@name}
      options={@matches}
      on.input={@name = value}
      on.pick={@name = value}
    >
      view row(option) { {option} }
    </combobox.Combobox>
  </label>
}

view FormDialog(title: Str, can_delete: Bool, on.save, on.delete, children: view()) {
  <dialog.AlertDialog aria-label={title} on.close={close()}>
    <form on.submit={on.save()}>
      <h2>{title}</h2>
      children()
      if not @problem.is_empty() { <p class="alert danger" role="alert">{@problem}</p> }
      <footer>
        if can_delete {
          <button type="button" class="danger apart" on.click={on.delete()}>"Delete"</button>
        }
        <button type="button" on.click={close()}>"Cancel"</button>
        <button class="primary">"Save"</button>
      </footer>
    </form>
  </dialog.AlertDialog>
}
