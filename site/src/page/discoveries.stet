// The forms that this person has built with their own hands. Visiting a castle discovers nothing.
import storage
import widgets/toasts
import ../rules/forms { Form }
import ../rules/guide { chapters, lore }

live saved = storage.slot("discoveries", List<Text>())

pub live found = chapters.filter(form => @saved.value.has(form.name))
pub live next = chapters.first_where(form => not @found.has(form))

pub fn record(made: [Form]) {
  for form in chapters.filter(it => made.has(it) and not @found.has(it)) {
    @saved.change(names => names.push(form.name))
    toasts.show("{form.title} discovered! {lore(form)}", kind: :success)
  }
}
