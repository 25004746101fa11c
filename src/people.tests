import calls { Seen }
import tasks
import test_tabs { css, open_tab }
import server/scenarios { TestClient, anonymous, checkpoint }
import ../share/shift { Job, Shift }
import ./cast {
  all_covered, at, at_dusk, board_of, book, confirm_paddle, count_copper, id_named, invited, joined,
  kettle_of, kettle_page, mailed_code, names_on, news_for, planned, sheet_of, signed_in, slot_at,
  wait_until,
}
import ./duty
import ./jars
import ./kettles
import ./main { play }
import ./people
import ./places
import ./reset

test "an admin invites someone as staff, demotes them, and disables them"
    with scenarios, test_tabs {
  play(() => {
    (office, since) = (signed_in("admin").open_tab("/account"), checkpoint())
    office.click("People")
    office.type("Their name", "ann")
    office.type("Their email", "ann@example.com")
    office.type("Their role", "organizer")
    office.click("Invite")
    anonymous().send(Server.reset.set_password(mailed_code("ann", since), "a-password"))

    ann = signed_in("ann")
    expect ann.send(Server.people.list()).size == 2
    office.click("Make ann@example.com volunteer")
    expect ann.send(Server.people.list()) fails e and e.kind is :forbidden
    office.click("Disable ann@example.com")
    expect ann.send(Server.people.list()) fails e and e.kind is :signed_out
  })
}

test "staff can't give a role, or change their equals or an admin" with scenarios {
  play(() => {
    ((ann, _), _) = (invited("ann", :staff), invited("bo", :staff))
    inviting = Server.people.invite("cy", "cy@example.com", :staff)
    expect ann.send(inviting) fails e and e.kind is :forbidden
    for person in ann.send(Server.people.list()) {
      expect ann.send(Server.people.set_disabled(person.id, true)) fails e and e.kind is :forbidden
    }
  })
}

test "an admin can disable another, even the first, but not themselves" with scenarios {
  play(() => {
    ((ann, ann_id), first) = (invited("ann", :admin), signed_in("admin"))
    ann.send(Server.people.set_disabled(id_named(ann, "Admin"), true))
    expect first.send(Server.people.list()) fails e and e.kind is :signed_out
    expect ann.send(Server.people.set_disabled(ann_id, true)) fails e and e.kind is :forbidden
  })
}

test "disabling someone, or deleting their invitation, releases their places once that's confirmed"
    with scenarios, test_tabs {
  play(() => {
    (organizer, ann) = all_covered()
    organizer.send(Server.people.invite("Eve", "eve@example.com", :member))
    organizer.send(
      Server.places.book(id_named(organizer, "Eve"), slot_at(ann, :fire, at(11)).shift)
    )
    wait_until(at(9, 30))
    office = organizer.open_tab("/people")
    office.click("Disable Bo@example.com")
    expect office.is_visible("3 places will be released. This can't be undone.")
    office.click("Cancel")
    expect kettle_of(signed_in("Bo")).outlook.headline == "All covered"
    office.click("Disable Bo@example.com")
    office.click(css("dialog button", text: "Disable"))
    expect ann.open_tab("/").texts(css(".headline")) == ["10:20–10:40"]

    (bo, turn) = (id_named(organizer, "Bo"), slot_at(ann, :stirring, at(10, 20)).shift)
    for booking in [Server.places.book(bo, turn), Server.places.switch(bo, turn, [])] {
      expect organizer.send(booking) fails e
        and e.message == "That person's account is disabled, so they can't be booked."
    }

    office.click("Enable Bo@example.com")
    expect news_for(signed_in("Bo"))
      == ["10:20–10:40 am", "11:00–11:20 am", "11:40 am–12:00 pm"].map(span => {
        "An organizer has released your place. You're no longer stirring at Copper, {span}."
      })

    office.click("Delete eve@example.com")
    expect office.is_visible("1 place will be released. This can't be undone.")
    office.click(css("dialog button", text: "Delete"))
    tab = ann.open_tab(kettle_page(ann))
    expect tab.texts(css(".stirring .who")) == ["You", "Open", "You", "Open", "You", "Open"]
    expect tab.texts(css(".fire .who")) == ["2 open", "2 open"]
  })
}

test "a stirrer who is disabled keeps that turn and its time, and is on duty until relieved"
    with scenarios, test_tabs {
  play(() => {
    (organizer, ann) = all_covered()
    confirm_paddle(organizer, at(10))
    confirm_paddle(organizer, at(10, 20))
    wait_until(at(10, 25))
    office = organizer.open_tab("/people")
    office.click("Disable Bo@example.com")
    expect office.is_visible("2 places will be released. This can't be undone.")
    office.click(css("dialog button", text: "Disable"))
    office.visit("/")
    expect office.texts(css(".paddle p"))[0] == "Bo has the paddle since 10:20 am"
    expect office.texts(css(".ribbon li")) == ["Ann", "Bo", "Ann", "Open", "Ann", "Open"]
    office.close()

    confirm_paddle(organizer, at(10, 40))
    expect sheet_of(ann).lines.map(line => "{line.name} {line.minutes}") == ["Ann 20", "Bo 20"]
  })
}

test "a turn that was missed, or that the paddle has passed, isn't released" with scenarios {
  play(() => {
    (organizer, _) = all_covered()
    if each(true, false) {
      confirm_paddle(organizer, at(10, 20), early: 5m)
    } else {
      wait_until(at(10, 20))
    }

    organizer.send(Server.people.set_disabled(id_named(organizer, "Ann"), true, 2))
    expect held_places(organizer).map(it => it.name) == ["Ann", "Bo", "Bo", "Bo"]
  })
}

test "no place goes that the organizer wasn't told of, or if she may not disable its holder"
    with scenarios, test_tabs {
  play(() => {
    ((organizer, ann), (deputy, _)) = (all_covered(), invited("di", :staff))
    office = organizer.open_tab("/people")
    office.click("Disable Ann@example.com")
    _ = (book(ann, :filling, at(12)), book(organizer, :filling, at(12)))
    office.click(css("dialog button", text: "Disable"))
    expect office.is_visible("Their places have just changed. Try again.")
    expect deputy.send(Server.people.set_disabled(id_named(deputy, "Admin"), true, 1)) fails e
      and e.kind is :forbidden
    expect held_places(ann).size == 8
  })
}

test "someone who is booked just as they're disabled ends up one or the other" with scenarios {
  play(() => {
    (organizer, (_, bo)) = (planned(), invited("bo"))
    racing = [
      organizer.new_call(Server.places.book(bo, slot_at(organizer, :stirring, at(10)).shift)),
      organizer.new_call(Server.people.set_disabled(bo, true)),
    ]
    simulate(only: [], () => {
      is_done = tasks.map_index(2, i => racing[i].send().status() == 200)
      is_booked = names_on(organizer, :stirring, at(10)) == ["bo"]
      is_disabled = organizer.send(Server.people.list()).any(it => it.is_disabled)
      expect is_booked != is_disabled and is_done == [is_booked, is_disabled]
    })
  })
}

test "disabling someone leaves a boil that's shared out as it was" with scenarios, test_tabs {
  play(() => {
    (organizer, ann) = at_dusk()
    _ = book(ann, :filling, at(10, 40))
    count_copper(organizer, 19)
    organizer.send(Server.jars.share_out(Seen.of(19)))
    before = (board_of(organizer), sheet_of(organizer))
    organizer.open_tab("/people").click("Disable Ann@example.com")
    expect board_of(ann) fails e and e.kind is :signed_out
    expect (board_of(organizer), sheet_of(organizer)) == before
  })
}

test "a filler who is disabled once the filling's hours have gone by moves with the crew"
    with scenarios, test_tabs {
  play(() => {
    organizer = planned()
    _ = book(joined("Di"), :filling, at(12))
    wait_until(at(13, 1))
    tab = organizer.open_tab("/people")
    tab.click("Disable Di@example.com")
    expect tab.is_visible("Enable Di@example.com")
    expect names_on(organizer, :filling, at(12)) == ["Di"]

    wait_until(at(13, 5))
    tab.visit("/")
    tab.click("Take off Copper")
    tab.click("Yes, just now")
    expect names_on(organizer, :filling, at(13, 5)) == ["Di"]
  })
}

type Volunteer = ed | flo
type Event = start(Volunteer) | extend | take_off
type Morning = List<(Event, u8)> where it.size <= 8

// Ed and Flo haven't opened their invitations, so the organizer acts for them. Returns her.
fn after_a_morning(steps: Morning) -> TestClient {
  organizer = planned()
  for it in Volunteer.all {
    name = UserName.of(it.name) else panic("that's a short name")
    organizer.send(Server.people.invite(name, "{name}@example.com", :member))
  }

  (ed, flo) = (id_named(organizer, "ed"), id_named(organizer, "flo"))
  for (person, job, starts) in [
    (copy ed, Job.stirring, at(10)),
    (copy flo, Job.stirring, at(10, 20)),
    (copy ed, Job.stirring, at(10, 40)),
    (copy ed, Job.fire, at(11)),
    (copy flo, Job.fire, at(11)),
    (copy ed, Job.filling, at(12)),
    (copy flo, Job.filling, at(12)),
  ] {
    organizer.send(Server.places.book(person, slot_at(organizer, job, starts).shift))
  }

  var now = at(10)
  for (step, pause) in steps {
    now += 1m * (1 + pause % 30)
    wait_until(now)
    copper = kettle_of(organizer)
    match step {
      :start(who) => for slot in copper.slots {
        holder = slot.holders.first_where(it => it.name == who.name and it.may_start) else continue
        organizer.send(
          if slot.shift.job is :stirring {
            Server.duty.take_paddle(holder.id, slot.shift)
          } else {
            Server.duty.check_in(holder.id, slot.shift)
          }
        )
      }
      :extend => _ = organizer.post_call(Server.kettles.extend(copper.id, Seen.of(copper.ends), 1))
      :take_off =>
        _ = organizer.post_call(Server.kettles.take_off(copper.id, Seen.of(copper.ends), false))
    }
  }

  organizer
}

data Held { shift: Shift, name: Text, has_arrived: Bool, is_over: Bool }

fn held_places(reader: TestClient) -> List<Held> {
  kettle_of(reader).slots.flat_map(slot => slot.holders.map(it => Held {
    shift: slot.shift,
    name: it.name,
    has_arrived: it.has_arrived,
    is_over: slot.when is :over,
  }))
}

test "whenever someone leaves, they lose just the places that they've yet to start" (
  steps: Morning,
  is_deleted: Bool,
) with scenarios {
  play(() => {
    organizer = after_a_morning(steps)
    (held, on_duty, lines) =
      (held_places(organizer), kettle_of(organizer).on_duty, sheet_of(organizer).lines)
    kept = held.filter(it => it.name != "ed" or it.has_arrived or it.is_over)
    ed = id_named(organizer, "ed")
    lost = held.size - kept.size
    expect organizer.send(Server.people.places_at_stake(ed)) == lost
    organizer.send(
      if is_deleted {
        Server.people.withdraw(ed, lost)
      } else {
        Server.people.set_disabled(ed, true, lost)
      }
    )
    expect held_places(organizer) == kept
    expect kettle_of(organizer).on_duty == on_duty and sheet_of(organizer).lines == lines

    for slot in kettle_of(organizer).slots {
      expect organizer.send(Server.places.book(ed, slot.shift)) fails _
    }
  })
}
