// A guest is someone who has no account. An organizer does everything for them, and they share in
// the jars.
import unicode
import ./boil { Boil }
import ./refusal { Refusal }

pub const max_guests = 200

pub type GuestName = Text
  where not it.is_blank() and it.char_count() <= 100, "Enter a name of up to 100 characters."

// A second guest of the same name is refused, since that would split one person's time in two.
pub fn add(edit boil: Boil, id: Str, name: GuestName) {
  if boil.guests.size >= max_guests { fail Refusal.too_many_guests }
  if boil.guests.any((_, other) => unicode.name_key(other) == unicode.name_key(name)) {
    fail Refusal.guest_name_is_taken
  }

  boil.guests[id] = name
}
