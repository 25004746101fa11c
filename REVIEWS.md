# Reviews

## 2027-01-09, of 40c388b
I read the server, the page and the claims, and played scenes against the real page: two kettles that share people, a second put back, people who have left, stale screens, double taps, lost replies, odd jar counts, old time zone names, and long names on a phone. Against the built server I tried a stranger, 12 put backs at once, dates in the years 1 and 9999, and the largest boil. I also played 226 random boils, nearly all of them shared out, reopened and shared again, with a restart in one of four. Nothing panicked, and the shares added up and stayed the same. I didn't try data from an earlier release.

Each case starts afresh with Copper, from 10:00 to 12:00 in turns of 20 minutes. Iron, where it's named, has the same hours.

### Bugs, worst first
**1. After a put back, a kettle counts on someone who is disabled or deleted.**
- Input: Ann holds the turns at 10:00, 10:40 and 11:20, and Bo the other three. The cider is late. At 10:22 the organizer disables Ann, which releases her last two turns, and Cy books those. The organizer then puts Copper back by 45 minutes.
- Right: the first turn, 10:45–11:05, needs a stirrer, and the headline says so. Ann can't sign in. NOTES.md has disabling release her places that are still to come, and says that she can't be booked. Its one exception for a place that moves is a filling.
- Seen: Ann holds 10:45–11:05. Copper says "Every turn is taken", "All covered" and "Next: Ann at 10:45 am", and the organizer isn't warned. If Ann's invitation is deleted at 10:22 instead, and Copper is put back by 30 minutes, it says "Next: Ann at 10:30 am", though she has no account.

**2. A put back wipes unread news of a booking, a release or a swap.**
- Input: Ann holds only a place on the filling. The organizer books her for the 10:00 turn, and puts Copper back by 15 minutes before Ann looks.
- Right: Ann is still told that she has been given a turn, now at 10:15. NOTES.md says that people are told when an organizer books or releases them, or their swap is answered.
- Seen: "An organizer has put you down" has gone. Her one notice is "Copper has been put back. It now starts at 10:15 am. Your places there have moved with it." She expects to fill jars after noon, and holds the first turn.
- The same happens to "Bo has swapped with you" and "Bo would rather not swap". Her request has gone either way, and no notice says how it ended. And if she holds 10:00 and 11:00, is released from 11:00, and Copper is put back by 60 minutes, "An organizer has released your place" goes too.

**3. After a second put back, the notice of a lost place is wrong.** Bo holds Copper's turns at 10:00 and 11:00, and Iron's at 11:40. Copper is put back by 30 minutes. He rightly loses the second, and is told "You're no longer stirring at Copper, 11:30–11:50 am". He doesn't dismiss that.
- Input: Copper is put back by another 60 minutes, which costs Bo his first turn too.
- Right: he's told that both turns have gone. NOTES.md says that the notice gives "any places that they lost".
- Seen: he still has one notice, which names one turn, 11:30–11:50, and ends "Any other places there have moved with the kettle." He has no place at Copper, and would think that he still has one.
- Input: the same, but Bo never held 10:00. After the second put back he books the turn that he lost, which is now 12:30–12:50.
- Right: he's no longer asked to choose again. NOTES.md says that lasts "until they dismiss the notice or book that place again".
- Seen: his notice still says "Please choose again", and the organizer still has him under "Asked to choose again".
- Input: the second put back is by 30 minutes.
- Right: the notice names a turn that Copper has. The one that he lost is now 12:00–12:20.
- Seen: it says "It now starts at 11:00 am. You're no longer stirring at Copper, 11:30–11:50 am", and there's no such turn. Beside it, a second notice says "Your places there have moved with it."

**4. "Got it" can dismiss a put back that its reader was never shown.**
- Input: Ann holds the 10:00 turn, and her screen says "It now starts at 10:15 am". She taps "Got it" on a connection that takes 5 seconds. Meanwhile Copper is put back by another 60 minutes.
- Right: she has a notice that gives 11:15. The ticket says that each person whose place has moved gets one.
- Seen: she has no notice. The ribbon does show the new time.

### For the owner to decide
I saw each of these. They follow NOTES.md or the ticket, or neither settles them, but they could hurt someone.
- **Putting two kettles back by the same time costs people places.** Late cider holds up every kettle, and they're put back one at a time. Bo holds Copper at 10:00 and Iron at 10:40. Copper goes back 30 minutes and he loses that turn, though it fits again once Iron has gone back 30 too. This bears on the open question in NOTES.md: refusing the put back would block her here as well.
- **A put back can leave a stirrer with no rest.** Ann holds Iron at 10:00 and Copper at 10:40, and isn't relieved at Iron until 10:55. Copper is then put back by 15 minutes, and she's down to stir it from 10:55. She couldn't have booked that turn.
- **Lighting the fire rules out a put back.** Once a fire tender has checked in, as one would to find that the wood is wet, it isn't offered. The ticket asks for that. But if he checks in at 9:55 and gives up the place at 9:57, the kettle can be put back again, though NOTES.md says that checking in early counts as working.
- **A question that's left open goes by the clock time.** Bo holds 10:00 and 11:00, and is being asked whether to give up 11:00 when Copper is put back by 60 minutes. "Give it up" then takes his first turn, and leaves him the one that he meant to drop.
- **A disabled filler can move with the crew.** Di is disabled at 1:01 pm with Copper still on. It's taken off, and she holds a place on the filling from 1:01.
- **Disabling someone doesn't stop a fire shift that they've checked in to.** A stranger who joins and checks in from home at 10:50, and is disabled at once, keeps the 11:00 place and earns its whole hour unless an organizer also releases it.
- **A kettle that overruns never calls for relief.** Ann took the paddle at 10:00 and still has it at 12:40. Copper says "Is it thick?", and nobody can step in until it's extended.
