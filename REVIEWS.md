# Reviews

## 2027-01-09, of 40c388b
I read the server, the page and the claims, and played scenes against the real page: two kettles that share people, a second put back, people who have left, stale screens, double taps, lost replies, odd jar counts, old time zone names, and long names on a phone. Against the built server I tried a stranger, 12 put backs at once, dates in the years 1 and 9999, and the largest boil. I also played 226 random boils, nearly all of them shared out, reopened and shared again, with a restart in one of four. Nothing panicked, and the shares added up and stayed the same. I didn't try data from an earlier release.

Each case starts afresh with Copper, from 10:00 to 12:00 in turns of 20 minutes. Iron, where it's named, has the same hours.

### Bugs, worst first
**1. After a put back, a kettle counts on someone who is disabled or deleted.**
- Input: Ann holds the turns at 10:00, 10:40 and 11:20, and Bo the other three. The cider is late. At 10:22 the organizer disables Ann, which releases her last two turns, and Cy books those. The organizer then puts Copper back by 45 minutes.
- Right: the first turn, 10:45–11:05, needs a stirrer, and the headline says so. Ann can't sign in. NOTES.md has disabling release her places that are still to come, and says that she can't be booked. Its one exception for a place that moves is a filling.
- Seen: Ann holds 10:45–11:05. Copper says "Every turn is taken", "All covered" and "Next: Ann at 10:45 am", and the organizer isn't warned. If Ann's invitation is deleted at 10:22 instead, and Copper is put back by 30 minutes, it says "Next: Ann at 10:30 am", though she has no account.

**2. A put back wipes unread news of a booking, a release or a swap.**
- Input: Ann holds only a place on the filling. The organizer books her for the 10:00 turn, and puts Copper back by 15 minutes before Ann looks.
- Right: Ann is still told that she has been given a turn, now at 10:15. NOTES.md says that people are told when an organizer books or releases them, or their swap is answered.
- Seen: "An organizer has put you down" has gone. Her one notice is "Copper has been put back. It now starts at 10:15 am. Your places there have moved with it." She expects to fill jars after noon, and holds the first turn.
- The same happens to "Bo has swapped with you" and "Bo would rather not swap". Her request has gone either way, and no notice says how it ended. And if she holds 10:00 and 11:00, is released from 11:00, and Copper is put back by 60 minutes, "An organizer has released your place" goes too.

**3. After a second put back, the notice of a lost place is wrong.** Bo holds Copper's turns at 10:00 and 11:00, and Iron's at 11:40. Copper is put back by 30 minutes. He rightly loses the second, and is told "You're no longer stirring at Copper, 11:30–11:50 am". He doesn't dismiss that.
- Input: Copper is put back by another 60 minutes, which costs Bo his first turn too.
- Right: he's told that both turns have gone. NOTES.md says that the notice gives "any places that they lost".
- Seen: he still has one notice, which names one turn, 11:30–11:50, and ends "Any other places there have moved with the kettle." He has no place at Copper, and would think that he still has one.
- Input: the same, but Bo never held 10:00. After the second put back he books the turn that he lost, which is now 12:30–12:50.
- Right: he's no longer asked to choose again. NOTES.md says that lasts "until they dismiss the notice or book that place again".
- Seen: his notice still says "Please choose again", and the organizer still has him under "Asked to choose again".
- Input: the second put back is by 30 minutes.
- Right: the notice names a turn that Copper has. The one that he lost is now 12:00–12:20.
- Seen: it says "It now starts at 11:00 am. You're no longer stirring at Copper, 11:30–11:50 am", and there's no such turn. Beside it, a second notice says "Your places there have moved with it."

**4. "Got it" can dismiss a put back that its reader was never shown.**
- Input: Ann holds the 10:00 turn, and her screen says "It now starts at 10:15 am". She taps "Got it" on a connection that takes 5 seconds. Meanwhile Copper is put back by another 60 minutes.
- Right: she has a notice that gives 11:15. The ticket says that each person whose place has moved gets one.
- Seen: she has no notice. The ribbon does show the new time.

### For the owner to decide
I saw each of these. They follow NOTES.md or the ticket, or neither settles them, but they could hurt someone.
- **Putting two kettles back by the same time costs people places.** Late cider holds up every kettle, and they're put back one at a time. Bo holds Copper at 10:00 and Iron at 10:40. Copper goes back 30 minutes and he loses that turn, though it fits again once Iron has gone back 30 too. This bears on the open question in NOTES.md: refusing the put back would block her here as well.
- **A put back can leave a stirrer with no rest.** Ann holds Iron at 10:00 and Copper at 10:40, and isn't relieved at Iron until 10:55. Copper is then put back by 15 minutes, and she's down to stir it from 10:55. She couldn't have booked that turn.
- **Lighting the fire rules out a put back.** Once a fire tender has checked in, as one would to find that the wood is wet, it isn't offered. The ticket asks for that. But if he checks in at 9:55 and gives up the place at 9:57, the kettle can be put back again, though NOTES.md says that checking in early counts as working.
- **A question that's left open goes by the clock time.** Bo holds 10:00 and 11:00, and is being asked whether to give up 11:00 when Copper is put back by 60 minutes. "Give it up" then takes his first turn, and leaves him the one that he meant to drop.
- **A disabled filler can move with the crew.** Di is disabled at 1:01 pm with Copper still on. It's taken off, and she holds a place on the filling from 1:01.
- **Disabling someone doesn't stop a fire shift that they've checked in to.** A stranger who joins and checks in from home at 10:50, and is disabled at once, keeps the 11:00 place and earns its whole hour unless an organizer also releases it.
- **A kettle that overruns never calls for relief.** Ann took the paddle at 10:00 and still has it at 12:40. Copper says "Is it thick?", and nobody can step in until it's extended.

## 2027-01-09, second review, of ab801f8
The program is the same as at 40c388b, so the four bugs above still stand. I looked away from putting back, and played scenes against the real page: finding someone, phone numbers, invitations, taking a kettle off early and late, corrections, a count that changes during a share-out, a removed kettle that's added again, a phone that's offline or asleep, the Back button, the night that the clocks change, six screens at 320 and 390 pixels, and random clicks on the sample.

The built server lost nothing and didn't panic. Boils that 618bae4 and 3ae64cf saved partway through showed the same places, paddles and time, and could be put back and shared out. Those two releases then refused the data, as README.md says. I killed the server 12 times under four callers and repeated every call, and each correction counted exactly once. It refused to start on a log that was cut short, changed or missing, and started on a folder reached through a link. I didn't try a backup or a real mail relay.

Each case starts afresh with Copper, from 10:00 to 12:00 in turns of 20 minutes, with two places at the fire and its filling from 12:00 to 1:00. Iron, where it's named, has the same hours.

### Bugs, worst first
**1. "Who's free" can say that nobody is, when six people are.**
- Input: seven people are free, counting the organizer. At 10:06 nobody is stirring. She opens "Find someone" and types "Gus" in its search box. Gus then takes a place at the 10:00 fire.
- Right: she can see the other six, or clear her search. NOTES.md says that "Find someone" lists those who could step in.
- Seen: the search box has gone, and the list says "Nobody who's on the list." Nothing shows that a search is still in force. The six come back if she closes the sheet and opens it again.
- She can also cause it alone. With seven free, she opens the 10:00 fire shift, searches for Gus and books him. One place is still open, and the list says the same.

**2. A phone number can be saved that no organizer can see or ring.**
- Input: Ann holds the 10:00 turn, and saves her number as "555-010-0199 (cell)". At 10:06 she hasn't come, and the organizer opens "Find someone".
- Right: the organizer can ring her or read the number, or else Ann is told to write it another way. Ann's screen says "Only organizers see your number. They may ring it when a kettle needs a stirrer."
- Seen: Ann is told "Your details are saved." The organizer gets "Ann is late" with no Call button and no number, as if she had given none. People doesn't show it either.
- "030/1234567", "555-010-0199 x12" and "555-0199, 555-0123" are also saved and get no Call button. "555-0199 555-0123" gets one that dials 55501995550123.

**3. A shift's sheet opens by itself after Back.** This one is small.
- Input: Ann goes from Jars to Kettles, taps the 10:00 turn, and leaves by the browser's Back. Ten minutes later she taps "My day".
- Right: she sees her day.
- Seen: the sheet for the 10:00 turn opens over it, and offers "Take this place".

### For the owner to decide
I saw each of these. They follow NOTES.md, or it doesn't settle them, but they could hurt someone.
- **A phone with no signal goes on saying "All covered".** Every turn is booked, and the organizer's signal goes at 10:10. She dismisses "This page couldn't be brought up to date" at 10:15. Bo never comes. At 10:45 her screen still says "All covered" and "Next: Bo at 10:20 am", and the warning hasn't come back.
- **A turn that's over can cost someone a whole filling.** Di holds Copper's filling and Iron's 11:00 turn, and is relieved at 11:11. Copper comes off at 11:18, and she loses the filling for overlapping that turn by two minutes. After 11:20 she's still asked to choose again, but "Fill jars after all" has gone. Both filling places are open, and she's refused with "You're already stirring at Iron, 11:00–11:20 am."
- **Forgetting to check in can earn more jars.** Copper comes off at 12:14, which is the first minute that fillers can check in. Di does, and Bo forgets, so the organizer counts his shift. Of 30 jars, Bo gets 17 for 60 minutes and Di gets 13 for 46.
- **The same hour can be taken off twice.** Bo took the paddle at 11:40, and at 1:00 the organizer sees that he has 80 minutes and takes 60 away. She then says that Copper came off on time. He has none, and she isn't warned.
- **A helper can be given a volunteer's name.** Ann has stirred since 10:00. At 10:26 the organizer types "Ann" under "Or someone without a phone", and it goes through. The call for relief ends, and the shares list two Anns. A second helper of the same name is refused for that very reason.
- **Some notices outlast what they say.** Copper is removed and added again, which is the way to change its plan, and Ann is booked on it again. She's still told "Copper has been called off. Your places there have gone". Di is released from the filling, and booked on it again after an extension, and still reads "You're no longer filling jars at Copper, 12:00–1:00 pm".
- **"Asked to choose again" keeps someone who has been disabled.** They can't sign in to answer, and the organizer has no button to clear it.
- **An overdue kettle says "Filling: done".** Copper is still on the fire at 1:05 pm, and no jar has been filled.
- **The night that the clocks go back has turns that read alike.** In New York on 7 November 2027, a kettle from 12:30 am with 30-minute turns has two at "1:00–1:30 am", and one at "1:30–1:00 am".
