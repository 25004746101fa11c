# Notes

## Open questions
There are none.

## Rules that always hold
Who may see and do what:
- A visitor sees only the sign-in form.
- A volunteer sees the roster, everyone's time and everyone's share. They take, give up, swap and turn up for their own places, and nobody else's, except that stepping in takes the running turn from whoever held it.
- An organizer is a volunteer who also plans the boil, extends kettles, puts them back and takes them off the fire, books and confirms for others, corrects time, and counts and shares the jars.
- An admin is an organizer who also gives out roles.
- Only organizers see someone else's email address or phone number.
- Only the two people in a swap see that it was asked for.

The roster:
- Nobody holds two places that overlap, even at different kettles, or two stirring turns with less than 15 minutes' rest between them.
- No shift has more places than the cap that its kettle was planned with, and a stirring turn has one place.
- A kettle's turns run from its start to its end, with no hole and no overlap.
- A stirrer stays on duty until the next person, or an organizer for them, confirms taking the paddle, or the kettle comes off the fire. Until then, neither the kettle nor the boil can be deleted.
- Nobody holds two paddles, and nobody takes a paddle from themselves, even through an organizer.
- Stepping in takes no place but the running turn, and only while that kettle needs relief. One that's refused changes nothing.
- A kettle that needs relief never looks calm.
- Within three minutes of a screen's losing touch, every kettle on it that isn't off the fire says "Out of date", in place of its headline and under the time at the kettles when it was last heard. That looks urgent, can't be dismissed, and goes once the screen has caught up. A phone that wakes from a longer sleep says it if the server hasn't answered in 5 seconds. A screen that's in touch never does, whatever the phone's clock says.
- A swap needs both people. One that's declined or refused leaves both people's places alone.
- Extending a kettle opens new stirring turns and moves its filling crew later by as much. Only those who then have a clash lose a place, and each is asked to choose again.
- A kettle's start never comes forward, and never moves once someone has worked at it.
- A put back never costs anyone unread news of a booking, a release or a swap.
- The kettles of one put back all move by the same time, and nobody loses a place to a clash between them. It changes nobody's time worked, and no hours or places at any other kettle. If it's refused, nothing changes and nobody is told.

People who have left, which means that they're disabled or their invitation is deleted:
- Someone's leaving never takes a stirrer off duty, changes anyone's time or touches anyone else's place.
- A put back leaves open every place of theirs at that kettle, even one that was over.

The jars:
- The shares add up to the jars filled, and each is less than one jar from the exact share for the time worked.
- Nobody gets fewer jars than someone who worked less, and nobody gets a jar for no work.
- No minute of anyone's time counts twice. Corrections aside, each minute that a paddle is held counts for exactly one stirrer.
- Once the jars are shared, nothing about the boil changes until an organizer reopens it.
- Reopening a boil and sharing it again, with nothing changed, gives everyone the same minutes and jars, however much later it's done. README.md has the limit for older boils.

## Other rules that people will notice
Joining:
- Anyone may join, with a confirmed email address. They then see the names on the roster, and can book any open place and earn time by checking in, wherever they are. share/joining.stet can make it by invitation only.

Planning:
- There's one boil at a time. The next can be planned once this one is shared out or deleted, and the last 20 boils' shares can be looked up.
- A boil can be planned for today, or up to 730 days later.
- Times are shown in the time zone of the device that planned the boil, and are counted in whole minutes.
- A boil has up to 8 kettles. Each is planned for 1 to 12 hours, in turns of 15, 20 or 30 minutes, and can be extended to 18 hours by up to 6 turns at a time.
- Fire shifts last an hour, or less at the end of an extension. A fire shift or a filling crew has 1 to 8 places, and filling lasts 30 to 180 minutes.
- A kettle can be removed or put back until someone has worked at it or it's off the fire. Taking the paddle or checking in early counts as working. Its plan can't otherwise be edited.
- An organizer can delete a boil even once people have worked, and everyone's time goes with it.

Putting a kettle back:
- An organizer can put a kettle back by 15, 30, 45 or 60 minutes, before or after it was due to start, and more than once. Its start, end, turns, fire shifts and filling all move by that much, with their lengths, caps and people.
- Each refusal gives its reason. A kettle that nobody has worked at is still refused if its start would be after the boil's day in the boil's time zone, or its hours have changed since she opened "Put back", which refuses one press. Its end may pass midnight.
- She can tick any other kettles that could be put back too. None is ticked at first, and a ticked one stays listed until she unticks it, even once it can't move. If she has chosen several, a refusal names the kettle that it's about.
- Someone whose moved place would overlap a place of theirs at a kettle that stays, or leave less than 15 minutes between their turns, loses just the moved place. Organizers see them as asked to choose again, until they dismiss the notice or book that place again.
- Everyone who had a place there and hasn't left gets one notice for each kettle, even the organizer who did it, which gives the kettle's start and any places that they lost. It goes when the next one replaces it or they have no place left there, unless it names a place that they lost. That stays until it's dismissed, and always gives the latest start.
- Every request to swap one of its places lapses, even if both people now hold other places at the same times.

Places:
- A shift can be taken until it's over. A place can be given up until then, or later if its holder never turned up.
- Real stirring counts toward the rest too: nobody can book a turn that they'd start within 15 minutes of having a paddle. Someone who still has one is taken to have it until their turn ends, even if they've given that up.
- Rest binds only booking and stepping in. Someone who was relieved late can take the paddle for their next turn with little or no rest, so that the kettle isn't left unstirred.
- When an extension makes a clash, it's the filling place that goes, so that no paddle or fire is left alone. The person can take it back in place of the other.
- A place can be swapped until its shift begins or its holder starts, and is on offer to one person at a time. A request lapses without a notice if either place changes or begins.
- An organizer can add up to 200 guests, who have no account. The page calls one "someone without a phone". She acts for them and gets their notices, and they can't be asked to swap.

Notices:
- People are told, on the page only, when an organizer books or releases them, their filling moves, their kettle is removed, or their swap is answered.
- When a place moves, with its kettle or its filling, any notice that names it stays and gives its new time. If the move costs someone a place that a booking or a swap's answer told them of, that notice says so, and stays until they dismiss it or book the place again.
- When a kettle comes off, everyone whose turn or fire shift is cut short or dropped is told once that it finished early, whether or not they had turned up.

People who have left:
- Leaving releases each of their places that isn't over and that they haven't started. If there are any, the organizer is first told how many and asked to confirm, and has to try again if that number changes meanwhile.
- They keep their other places, their name and their time, which can still be corrected. They can't be booked or stepped in, and a swap that they asked for can't be accepted.
- Enabling them brings no place back. They then read that each was released, whether by their leaving or by a put back, and aren't asked to choose again.
- A filling is over once its hours have gone by, even if its kettle is still on the fire, so someone who leaves just then keeps that place. A filling that moves by itself, when its kettle is extended or taken off, takes them along.

On the day:
- Time worked is real time, and a booking alone earns nothing. A stirrer's runs from one confirmed handover to the next. A fire tender's or a filler's runs from checking in until the shift ends.
- An organizer who confirms a handover for the running turn's holder, even herself, can say that it was on time. It then counts from the turn's start, where the earlier stirrer's time ends and their rest begins. That's refused if anyone has already had the paddle for this turn, or the holder has had another paddle since it began. Volunteers can't do it, and it never applies to stepping in.
- The paddle can be taken, or a crew place checked in to, from 10 minutes before the shift until it ends. Once a later turn has the paddle, an earlier one is over: it can't be booked, isn't a gap, and can't take the paddle back.
- Fillers can check in only once their kettle is off the fire.
- Taking a kettle off ends the last stirrer's duty, and can't be undone. Its remaining turns and fire shifts are dropped, and if it's 15 minutes or more from its time, the filling moves to start then.
- An organizer who is late to record that can say that it came off on time, which ends the last stirrer's time then.
- A kettle that came off at or before its start shows no hours, ribbon or hour marks. A job whose shifts have all been dropped isn't listed on the kettle's page.

Relief:
- A kettle needs relief from 5 minutes after the end of the turn that its stirrer took the paddle for, or 5 minutes after its start if nobody has taken it, until the next handover. One that's off or has reached its planned end doesn't, so one that overruns must be extended first.
- The running turn is the one whose hours include this minute. If relief is needed, someone is stirring and that turn is held, the headline is "Relief is late", under how long they've had the paddle. The stirrer reads that as "You have stirred for 25 minutes".
- While a kettle needs relief, anyone who has no paddle and could book the running turn if it were open can step in. Once they confirm, they have that turn and the paddle from that minute. Whoever held the turn loses just that place, and is told who stepped in.
- It's refused, with the reason, if relief isn't needed any more, the turn that was shown is no longer the running one, or a clash or rest would refuse a booking. So someone who missed the turn just before has to give that up first.
- If the late holder steps in, it counts as a handover, and nobody is told.
- A stirrer isn't named as next or late at the kettle that they're stirring.
- While relief is needed, an organizer's "Find someone" lists just those who could step in. She can step in any of them, who is told as for a booking, or a new guest. To book an open running turn without handing over the paddle, she taps it on the ribbon.
- It shows the running turn's late holder apart from that list, unless that's the stirrer. While they're still late, she can release every place that they have yet to start, with the same question and notices as when someone leaves. They stay enabled, and may be a guest.

The jars:
- An organizer can count a whole fire or filling shift for someone who didn't check in, and can add or take away up to 600 minutes at a time. That changes the time shown by just that much, and can't take it below none or raise it past 24 hours. Everyone sees such a correction.
- Every job's minutes are worth the same, and all the kettles' jars are pooled.
- Leftover jars go to the largest fractions. A tie goes to whoever worked longer, and then to whoever started first.
- The jars can be shared once every kettle is off and counted, and someone has worked.
- Sharing out ends every filling for good. One that's running is cut short there, and counts only up to then, even for someone whose shift an organizer counts later. One that hasn't begun is dropped, and counts for nothing. If the jars were shared too soon, she adds the extra minutes as a correction.
- Only the newest boil can be reopened. Nobody can then book or check in to a filling that has ended.
