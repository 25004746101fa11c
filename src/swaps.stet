// Asking for a swap, and answering one. Not even an organizer can do either for someone else.
import server/backend { Tx, User }
import ../share/shift { Shift }
import ./access
import ./model/refusal { Refusal }
import ./model/swapping { Swap }
import ./state { State }
import ./wording { Words }

// A swap as one of its two people is shown it.
pub data Request { key swap: Swap, is_mine: Bool, other: Text, giving: Text, getting: Text }

pub fn shown(swap: Swap, words: Words) -> Request {
  is_mine = swap.asker == words.reader
  (offered, wanted) = (words.shift(swap.offered), words.shift(swap.wanted))
  if is_mine {
    Request { swap, is_mine, other: words.name(swap.partner), giving: offered, getting: wanted }
  } else {
    Request { swap, is_mine, other: words.name(swap.asker), giving: wanted, getting: offered }
  }
}

export mutation ask(
  user: User,
  edit db: State,
  edit tx: Tx,
  offered: Shift,
  partner: Text,
  wanted: Shift,
) {
  swap = Swap { asker: user.id, offered, partner, wanted }
  access.change_boil(edit db, user, tx, (edit boil, now) => swapping.ask(edit boil, swap, now))
}

export mutation accept(user: User, edit db: State, edit tx: Tx, swap: Swap) {
  claim if succeeds { user.id == swap.partner }

  access.check_is(user, swap.partner)
  access.change_boil(edit db, user, tx, (edit boil, now) => {
    // Someone who left under an earlier release may still have a place on offer.
    if access.has_left(tx, swap.asker) { fail Refusal.swap_has_lapsed }
    swapping.accept(edit boil, swap, now)
  })
}

export mutation decline(user: User, edit db: State, edit tx: Tx, swap: Swap) {
  access.check_is(user, swap.partner)
  access.change_boil(edit db, user, tx, (edit boil, _) => swapping.decline(edit boil, swap))
}

export mutation withdraw(user: User, edit db: State, edit tx: Tx, swap: Swap) {
  access.check_is(user, swap.asker)
  access.change_boil(edit db, user, tx, (edit boil, _) => swapping.withdraw(edit boil, swap))
}
