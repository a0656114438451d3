// The forms that this person has built with their own hands. Visiting a castle discovers nothing.
import json { Json }
import storage
import widgets/toasts
import ../rules/forms { Form }
import ../rules/guide { chapters, lore }

data Discoveries { names: List<Text> = [] }
Discoveries is Json

live saved = storage.slot("discoveries", Discoveries {})

pub live found = chapters.filter(form => @saved.value.names.has(form.name))
pub live next = chapters.first_where(form => not @found.has(form))

pub fn record(made: [Form]) {
  for form in chapters.filter(it => made.has(it) and not @found.has(it)) {
    @saved.change(it => it.names.push(form.name))
    toasts.show("{form.title} discovered! {lore(form)}", kind: :success)
  }
}
