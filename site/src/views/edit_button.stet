// The button that opens a table row's form, and gets the focus back once that's saved.
import browser { document }
import icons { Icon }
import ./editor { wait_for_save }

pub view EditButton(what: Str, ...button) {
  <button class="ghost icon small" aria-label={edit_label(what)} data-tip={edit_label(what)} ...>
    <Icon name={icons.pencil}/>
  </button>
}

// The dialog can't give the focus back by itself, since the button that opened it may have gone. A
// renamed row is a new one, and a save takes the shipments away while their bounds are worked out.
pub fn refocus_after_save(is_table_ready: fn() -> Bool) {
  saved_as = await wait_for_save() else return
  await next_draw()
  left_at = document.active_element
  await until is_table_ready()
  if document.active_element == left_at { await focus_edit_button(saved_as) }
}

// Does nothing if no table shows that row. Window.focus won't act for a button that has gone.
fn focus_edit_button(what: Str) {
  await next_draw()
  for button in document.query_selector_all("tbody button") {
    if button.get_attribute("aria-label") == edit_label(what) { button.focus() }
  }
}

fn edit_label(what: Str) -> Text { "Edit {what}" }
