// Where an organizer finds someone for an open place.
import text_search
import ../../share/shift { Shift }
import ../../src/helpers { Candidate }
import ../../src/model/guests { GuestName }
import ../../src/places
import ./layout { Field }
import ./shares_table { time_text }

const most_listed = 6

pub view BookSomeone(shift: Shift) {
  live free = Server.helpers.free_for(shift)

  <WhosFree
    free={@free}
    verb="Book"
    add_label="Add"
    on.choose={await Server.places.book(value, shift)}
    on.add={await Server.helpers.book_new_guest(shift, value)}
  />
}

// `on.choose` is given the id of someone on the list.
pub view WhosFree(
  free: List<Candidate>?,
  verb: Str,
  add_label: Str,
  on.choose: Text,
  on.add: GuestName,
) {
  var search = ""
  live found = (free else []).filter(candidate => text_search.contains(candidate.name, @search))

  fn add(name: GuestName) { await on.add(name) }

  <h3>"Who's free"</h3>
  if (free?.size else 0) > most_listed {
    <input
      type="search"
      aria-label="Find someone"
      placeholder="Find someone"
      data-never-store=""
      value={edit @search}
    />
  }
  if free is not none and @found.is_empty() { <p class="muted">"Nobody who's on the list."</p> }
  <ul class="list free">
    for candidate in @found[..min(@found.size, most_listed)] {
      <CandidateRow candidate={candidate} verb={verb} on.choose={await on.choose(candidate.id)}/>
    }
  </ul>
  if @found.size > most_listed {
    <p class="muted">"Search to find the other {@found.size - most_listed}."</p>
  }
  <form
    class="row inline-form"
    on.submit={
      await add(form)
      form.reset()
    }
  >
    <Field
      label="Or someone without a phone"
      name="name"
      placeholder="Their name"
      required
      autocomplete="off"
    />
    <button>{add_label}</button>
  </form>
}

view CandidateRow(candidate: Candidate, verb: Str, on.choose) {
  <li>
    <div>
      <span>{candidate.name}</span>
      <PhoneNumber candidate={candidate}/>
      <small>
        if candidate.booked_minutes == 0 {
          "Nothing booked"
        } else {
          "{time_text(candidate.booked_minutes)} booked"
        }
      </small>
    </div>
    <CallButton candidate={candidate}/>
    <button aria-label="{verb} {candidate.name}" on.click={await on.choose()}>{verb}</button>
  </li>
}

// A number is shown as it was typed, since not every one gets a Call button.
pub view PhoneNumber(candidate: Candidate) {
  if candidate.phone is some(phone) { <p class="phone">{phone}</p> }
}

pub view CallButton(candidate: Candidate) {
  if Href.tel(candidate.phone else "") is some(number) {
    <a class="button" href={number} aria-label="Call {candidate.name}">"Call"</a>
  }
}
