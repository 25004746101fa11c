// Where an organizer finds someone for an open place.
import text_search
import ../../share/shift { Shift }
import ../../src/helpers { Helper }
import ../../src/model/guests { GuestName }
import ../../src/places
import ./layout { Field }
import ./shares_table { time_text }

const most_listed = 6

pub view BookSomeone(shift: Shift) {
  live free = Server.helpers.free_for(shift)

  <WhosFree
    free={@free}
    verb="Book"
    add_label="Add"
    on.choose={await Server.places.book(value, shift)}
    on.add={await Server.helpers.book_new_guest(shift, value)}
  />
}

// `on.choose` is given the id of someone on the list.
pub view WhosFree(
  free: List<Helper>?,
  verb: Str,
  add_label: Str,
  on.choose: Text,
  on.add: GuestName,
) {
  var search = ""
  live found = (free else []).filter(helper => text_search.contains(helper.name, @search))

  fn add(name: GuestName) { await on.add(name) }

  <h3>"Who's free"</h3>
  if (free?.size else 0) > most_listed {
    <input
      type="search"
      aria-label="Find someone"
      placeholder="Find someone"
      data-never-store=""
      value={edit @search}
    />
  }
  if free is not none and @found.is_empty() { <p class="muted">"Nobody who's on the list."</p> }
  <ul class="list free">
    for helper in @found[..min(@found.size, most_listed)] {
      <HelperRow helper={helper} verb={verb} on.choose={await on.choose(helper.id)}/>
    }
  </ul>
  if @found.size > most_listed {
    <p class="muted">"Search to find the other {@found.size - most_listed}."</p>
  }
  <form
    class="row inline-form"
    on.submit={
      await add(form)
      form.reset()
    }
  >
    <Field
      label="Or someone without a phone"
      name="name"
      placeholder="Their name"
      required
      autocomplete="off"
    />
    <button>{add_label}</button>
  </form>
}

view HelperRow(helper: Helper, verb: Str, on.choose) {
  <li>
    <div>
      <span>{helper.name}</span>
      <PhoneNumber helper={helper}/>
      <small>
        if helper.booked_minutes == 0 {
          "Nothing booked"
        } else {
          "{time_text(helper.booked_minutes)} booked"
        }
      </small>
    </div>
    <CallButton helper={helper}/>
    <button aria-label="{verb} {helper.name}" on.click={await on.choose()}>{verb}</button>
  </li>
}

// A number is shown as it was typed, since not every one gets a Call button.
pub view PhoneNumber(helper: Helper) {
  if helper.phone is some(phone) { <p class="phone">{phone}</p> }
}

pub view CallButton(helper: Helper) {
  if Href.tel(helper.phone else "") is some(number) {
    <a class="button" href={number} aria-label="Call {helper.name}">"Call"</a>
  }
}
