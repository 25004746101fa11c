// Where an organizer finds someone for an open place.
import text_search
import ../../share/shift { Shift }
import ../../src/helpers { Helper }
import ../../src/places
import ./layout { Field }
import ./shares_table { time_text }

const most_listed = 6

pub view BookSomeone(shift: Shift) {
  var search = ""
  live free = Server.helpers.free_for(shift)
  live found = (@free else []).filter(helper => text_search.contains(helper.name, @search))

  <h3>"Who's free"</h3>
  if (@free?.size else 0) > most_listed {
    <input
      type="search"
      aria-label="Find someone"
      placeholder="Find someone"
      data-never-store=""
      value={edit @search}
    />
  }
  if @free is not none and @found.is_empty() { <p class="muted">"Nobody who's on the list."</p> }
  <ul class="list free">
    for helper in @found[..min(@found.size, most_listed)] {
      <HelperRow helper={helper} shift={shift}/>
    }
  </ul>
  if @found.size > most_listed {
    <p class="muted">"Search to find the other {@found.size - most_listed}."</p>
  }
  <form
    class="row inline-form"
    on.submit={
      await Server.helpers.book_new_guest(shift, form)
      form.reset()
    }
  >
    <Field
      label="Or someone without a phone"
      name="name"
      placeholder="Their name"
      required
      autocomplete="off"
    />
    <button>"Add"</button>
  </form>
}

view HelperRow(helper: Helper, shift: Shift) {
  <li>
    <div>
      <span>{helper.name}</span>
      <small>
        if helper.booked_minutes == 0 {
          "Nothing booked"
        } else {
          "{time_text(helper.booked_minutes)} booked"
        }
      </small>
    </div>
    if Href.tel(helper.phone else "") is some(number) {
      <a class="button" href={number} aria-label="Call {helper.name}">"Call"</a>
    }
    <button aria-label="Book {helper.name}" on.click={await Server.places.book(helper.id, shift)}>
      "Book"
    </button>
  </li>
}
