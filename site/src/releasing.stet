// The question before someone loses every place that they have yet to start.
import widgets/dialog
import ../../src/people

// Asks only if they'd lose a place. Returns how many, or none if the organizer thinks better of it.
pub fn confirm_release(id: Text, question: Str, verb: Str) -> Int? {
  count = await Server.people.places_at_stake(id)
  detail = "{count.with_noun("place", "places")} will be released. This can't be undone."
  is_agreed =
    count == 0 or await dialog.confirm(question, detail: detail, accept: verb, is_destructive: true)
  if is_agreed { count } else { none }
}
