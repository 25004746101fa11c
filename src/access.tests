import calls { Edit, Seen }
import server/access_test { Customer }
import server/scenarios { TestClient, anonymous }
import server/two_worlds
import ./cast {
  add_kettle, as_seen, at, book, id_named, id_of, invited, joined, kettle_of, planned, signed_in,
  slot_at,
}
import ./main { play }
import ./model/kettle { JarCount, KettleName }
import ./model/swapping { Swap }
import ./people
import ./profile { Details }
import ./swaps
import ./duty
import ./places
import ./messages
import ./kettles
import ./jars
import ./sample
import ./helpers

// This fails if a user can see or change what's another's, or use what's only for staff. It finds
// each export by itself. What the app is meant to share is listed here.
test "each route keeps users apart" with scenarios {
  set_time_limit(5m)
  access_test.run(play_with_a_boil, set_up_users, [
    :shared("/_calls/account/join"),
    :shared("/_calls/reset/*"),
    :shared_reply("/_calls/board/today"),
    :shared_reply("/_calls/jars/sheet"),
    :shared_table("boils"),
    :untested("POST /_calls/jars/share_out"),  // It would close the boil. jars.tests has it.

    // Anyone may work at any kettle, and ask anyone to swap.
    :shared_input("/*", "kettle_id"),
    :shared_input("POST /_calls/swaps/ask", "partner"),
  ])
}

// The test above lets a `:shared` route send anything. This one plays a scene twice, changing only
// a secret, and fails if any route then sends an outsider something different.
test "only staff can tell what a member's email address is" with scenarios {
  set_time_limit(5m)
  two_worlds.run(play, worlds => {
    (admin, (bo, _)) = (planned(), invited("bo"))
    _ = worlds.secretly_either(
      owner: admin,
      outsiders: [bo, anonymous()],
      () => admin.post_call(Server.people.invite("Ann", "ann@example.com", :member)),
      () => admin.post_call(Server.people.invite("Ann", "amy@example.com", :member)),
    )

    // Once she's on the roster, replies and refusals have a reason to name her.
    wanted = slot_at(admin, :stirring, at(10)).shift
    ann = id_named(admin, "Ann")
    admin.send(Server.places.book(ann, wanted))
    pry(bo, Swap { asker: id_of(bo), offered: book(bo, :stirring, at(11)), partner: ann, wanted })

    put_back_another(admin)
  })
}

test "only an organizer can tell what someone's phone number is" with scenarios {
  set_time_limit(5m)
  two_worlds.run(play, worlds => {
    (_, ann, bo) = (planned(), joined("ann"), joined("bo"))
    (anns, bos) = (book(ann, :stirring, at(10)), book(bo, :stirring, at(11)))
    ann_id = id_of(ann)
    change =
      Edit.of(Details { name: "ann", phone: none }, Details { name: "ann", phone: "555 0142" })
    _ = worlds.secretly(
      owner: ann,
      outsiders: [bo, anonymous()],
      () => ann.post_call(Server.profile.update(change)),
    )

    pry(bo, Swap { asker: id_of(bo), offered: bos, partner: ann_id, wanted: anns })
  })
}

test "nobody else can tell that a swap has been asked for, not even an organizer" with scenarios {
  set_time_limit(5m)
  two_worlds.run(play, worlds => {
    (organizer, ann, bo, cy) = (planned(), joined("ann"), joined("bo"), joined("cy"))
    (offered, wanted) = (book(ann, :stirring, at(10)), book(bo, :stirring, at(11)))
    swap = Swap { asker: id_of(ann), offered, partner: id_of(bo), wanted }
    cys = book(cy, :stirring, at(11, 40))
    asking = Server.swaps.ask(offered, swap.partner, wanted)
    _ = worlds.secretly(
      owner: ann,
      outsiders: [cy, organizer, anonymous()],
      () => ann.post_call(asking),
    )

    // Cy guesses the swap itself, and then asks for each of its places.
    pry(cy, swap)
    pry(cy, Swap { ..swap, asker: id_of(cy), offered: cys })
    pry(cy, Swap { asker: id_of(cy), offered: cys, partner: swap.asker, wanted: offered })

    // The organizer tries the writes that are hers alone.
    _ = organizer.post_call(Server.kettles.extend(offered.kettle_id, Seen.of(at(12)), 1))
    put_back_another(organizer)
    _ = organizer.post_call(Server.duty.took_paddle_on_time(swap.asker, offered))
    _ = organizer.post_call(Server.helpers.step_in_new_guest(offered, "Flo"))
    _ = organizer.post_call(Server.people.release_late(swap.asker, offered, 1))
    _ = organizer.post_call(Server.jars.vouch(swap.asker, offered))
    _ = organizer.post_call(Server.jars.share_out(Seen.of(0)))
    _ = organizer.post_call(Server.sample.load("UTC"))
  })
}

// Makes the calls whose arguments have to agree, which two_worlds can't find by itself. It compares
// the replies, whether they're refusals or not.
fn pry(outsider: TestClient, swap: Swap) {
  _ = outsider.post_call(Server.swaps.ask(swap.offered, swap.partner, swap.wanted))
  _ = outsider.post_call(Server.swaps.accept(swap))
  _ = outsider.post_call(Server.swaps.decline(swap))
  _ = outsider.post_call(Server.swaps.withdraw(swap))
  _ = outsider.post_call(Server.places.switch(id_of(outsider), swap.wanted, [swap.offered]))
  for person in [id_of(outsider), copy swap.partner] {
    _ = outsider.post_call(Server.duty.take_paddle(person, swap.wanted))
    _ = outsider.post_call(Server.duty.step_in(person, swap.wanted))
    _ = outsider.post_call(Server.duty.check_in(person, swap.wanted))
  }
}

// two_worlds can't make up a list of kettles. This leaves Copper, and any swap there, as it is.
fn put_back_another(organizer: TestClient) {
  add_kettle(organizer, "Iron", 10)
  organizer.send(Server.kettles.put_back([as_seen(organizer, name: "Iron")], 15))
}

// List what a lower role may use after `except`, so that a route that's added later is refused too.
const only_for_admins = """
  /_calls/people/* except /_calls/people/list /_calls/people/invite /_calls/people/withdraw
  /_calls/people/set_disabled /_calls/people/places_at_stake /_calls/people/release_late
  """

fn play_with_a_boil(scene: fn()) {
  play(() => {
    _ = planned(names: [])
    scene()
  })
}

// This is called for each of two users, on one server. If the test can't make an export work, it
// prints a line to add here, and a release waits for that.
fn set_up_users(name: Str) -> Customer {
  (user, signed_out, admin) = (joined(name), joined("old-{name}"), signed_in("admin"))
  expect signed_out.post("/_calls/sign_out", "").status() == 204
  ((clerk, _), (leaver, leaver_id)) =
    (invited("clerk-{name}", :staff), invited("left-{name}", :staff))
  (friend, spare) = (joined("friend-{name}"), joined("spare-{name}"))
  work_a_kettle(admin, user, friend, KettleName.of(name) else panic("that's a short name"))
  relieve_a_kettle(admin, spare, KettleName.of("late {name}") else panic("that's a short name"))
  finish_a_kettle(admin, KettleName.of("small {name}") else panic("that's a short name"))
  Customer {
    people: [user, friend, spare],
    staff: [copy admin, copy clerk],  // They may see every user's data.
    staff_only: [
      "/_calls/people/*",
      "/_calls/boils/* except /_calls/boils/earlier",
      "/_calls/duty/took_paddle_on_time",
      "/_calls/kettles/*",
      "/_calls/helpers/*",
      "/_calls/jars/* except /_calls/jars/sheet",
      "/_calls/sample/*",
    ],
    refused: [(signed_out, "/_calls/account/my_name"), (clerk, only_for_admins)],
    leavers: [(leaver, admin.new_call(Server.people.set_disabled(leaver_id, true)))],
  }
}

// Makes each call that a volunteer can, since the test can't guess a shift or a swap.
fn work_a_kettle(admin: TestClient, user: TestClient, friend: TestClient, kettle: KettleName) {
  add_kettle(admin, kettle, 9)
  (me, other) = (id_of(user), id_of(friend))
  user.send(Server.duty.take_paddle(me, book(user, :stirring, at(9), kettle: kettle)))
  friend.send(Server.duty.check_in(other, book(friend, :fire, at(9), kettle: kettle)))

  user.send(Server.places.give_up(me, book(user, :fire, at(10), kettle: kettle)))
  spare = book(user, :stirring, at(10), kettle: kettle)
  offered = slot_at(user, :stirring, at(10, 20), kettle: kettle).shift
  user.send(Server.places.switch(me, offered, [spare]))
  user.send(Server.places.give_up(me, book(user, :filling, at(11), kettle: kettle)))

  wanted = book(friend, :stirring, at(10, 40), kettle: kettle)
  swap = Swap { asker: me, offered, partner: other, wanted }
  asking = Server.swaps.ask(offered, other, wanted)
  user.send(asking)
  user.send(Server.swaps.withdraw(swap))
  user.send(asking)
  friend.send(Server.swaps.decline(swap))
  user.send(Server.messages.dismiss(me, :swap_declined(other, offered)))
  user.send(asking)
  friend.send(Server.swaps.accept(swap))
}

// Nobody has stirred this one since it started, an hour ago.
fn relieve_a_kettle(admin: TestClient, spare: TestClient, kettle: KettleName) {
  add_kettle(admin, kettle, 8)
  spare.send(
    Server.duty.step_in(id_of(spare), slot_at(spare, :stirring, at(9), kettle: kettle).shift)
  )
}

fn finish_a_kettle(admin: TestClient, name: KettleName) {
  add_kettle(admin, name, 8)
  id = kettle_of(admin, name: name).id
  admin.send(Server.kettles.put_back([as_seen(admin, name: name)], 60))
  admin.send(Server.kettles.extend(id, Seen.of(at(11)), 1))
  admin.send(Server.kettles.take_off(id, Seen.of(at(11, 20)), false))
  _ = admin.send(Server.jars.count(id, Edit<JarCount?>.of(none, 12)))
}
