# Kettle Roster

Apple butter scorches if the stirring stops. This is a shared roster that keeps someone on every paddle at an outdoor boil, and divides the jars by time worked.

Volunteers take places on their phones as stirrers, fire tenders or jar fillers. Each kettle shows as a ribbon of turns, under its next unattended stretch. The organizer plans the day, finds people for the gaps, and shares out the jars at dusk. NOTES.md has the rules.

## Running a boil
This practice boil takes about ten minutes. The program is written in Stet, and needs Node 22.15 or later to build.

1. Start the server from this folder. Without these two settings it still starts, but has no organizer.

       ADMIN_EMAIL=you@example.com ADMIN_PASSWORD='a long password' stet run --watch

2. Open http://127.0.0.1:8081, and sign in with that address and password. You are the organizer, and are called Admin.
3. Go to **Organize**, give the boil a name and today's date, and press **Plan it**.
4. Name a kettle Copper, have its stirring start at the time that it is now, choose turns of 15 minutes, and press **Add the kettle**.
5. Now be a volunteer. Open the same address in a private window, press **Create an account**, and join as Ann. Until mail is set up, the server prints her code in the terminal.
6. As Ann, press **I'll stir** to book the first turn, and then **I have the paddle**. Her time counts from now.
7. As the organizer, go to **Kettles**, where Copper names its next gap. Press **Find someone**, type Walt under "Or someone without a phone", and press **Add** and then **Close**.
8. Five minutes after the kettle's start, **Hand the paddle to Walt** appears. Press it, and his time starts where Ann's ends.
9. A minute or more later, press **Take off** and then **Yes, just now**.
10. Go to **Jars**, enter 12 for Copper, and press **Save**. Press **Share out the jars** and then **Share them out**. If Ann stirred for 5 minutes and Walt for 1, she takes home 10 jars and he takes 2.

A real day seldom goes so smoothly. If the next stirrer doesn't come, the kettle says so, and whoever is there can press **I'll step in**. If it needs longer to thicken, the organizer presses **Extend**, and if it can't start on time, **Put back**. To try a busier day, press **Load a sample boil** under **Organize**.

Under **People**, organizers invite volunteers and disable them. Admins also make other people organizers, and can demote or disable each other.

## Limits
Putting kettles back:
- If several kettles are late, open "Put back" on one and tick the others. One at a time can cost people places, since each is checked for clashes before the next has moved.
- A put back goes by booked times, so it can leave someone who has just been relieved late with no rest before their next turn.
- A fire tender who checks in early, and gives up the place before it begins, no longer keeps the kettle from being put back.
- Someone who lost a place to one put back gets a second notice for the next. Either may say that their places have moved with the kettle, without saying which they still have.
- "Got it" on a slow connection can also dismiss the news of a second put back, which its reader never saw.
- A question about giving up a place goes by the clock time. If the kettle is put back while it's open, "Give it up" drops whichever of their places now has that time.

Time and jars:
- Disabling someone doesn't stop a fire shift that they've checked in to. They earn all of it unless an organizer releases it too.
- A filler who forgets to check in, and has the whole shift counted, can earn more than one who checked in as soon as the kettle came off.
- If an organizer takes time away from a stirrer who was left on duty, and then says that the kettle came off on time, they lose that time twice with no warning.
- A turn that's already over can still clash with a filling that comes forward. That person then can't take the filling back, though they're asked to choose again.
- A guest can be given a volunteer's name, and the shares then list that name twice.

The page:
- Organizers see each phone number as it was typed, under "Who's free" and beside the late holder in "Find someone", but not under People. It gets a Call button if it's only digits, with any spaces, dashes, dots and parentheses and perhaps a leading +. So "(555) 010-0123" gets one, and "555-010-0199 x12" doesn't. Two numbers with only a space between them are dialed as one.
- If "Who's free" shrinks to six people during a search, the box goes but the search stays, and the list may say that nobody is free. Closing and opening it clears that.
- A shift's sheet that's left by the browser's Back button opens again by itself on a later screen.
- Someone who is told that a kettle has been called off still reads that after it's added again and they're booked on it.
- "Asked to choose again" keeps someone who has since been disabled, and the organizer can't clear it.
- A kettle that's still on the fire after its filling's hours says "Filling: done".
- On the night that the clocks go back, two turns can show the same times.

Other releases:
- A boil that an earlier release saved gets relief at once, even if it's under way.
- Someone who left before leaving released places keeps theirs until an organizer releases them, or puts their kettle back.
- A boil that was shared out before sharing ended the fillings keeps its shares. If it's reopened, a filling that hadn't ended counts on to its end, and jars may move.
- An earlier release won't start on data with news that it doesn't know. That's a turn lost to a step in, a kettle put back, or a move that cost someone a place that they had unread news of.

## What's proved
`stet prove` shows these for every input. They're about the server, and nothing about the page is proved. They cover calls that don't panic, and take Stet's store and sign-in on trust.

No route can break these promises, and nor can one that's added later (src/state.stet):
- Nobody is booked for two places that overlap, or for two stirring turns less than 15 minutes apart.
- A stirrer stays on duty until someone else is confirmed to have the paddle, or an organizer takes the kettle off. Nobody holds two paddles.
- From its start to its end, a kettle has one place for a stirrer and as many at the fire as were planned. Of a boil that an earlier release saved, only the caps are checked.
- A kettle's start only moves later, and never once its paddle has been taken or while time is recorded there. No place there is then left with someone who is disabled or deleted.
- Only an organizer changes the plan. A volunteer changes only their own places and time, except by accepting a swap, stepping in or relieving a stirrer.
- Nobody asks for a swap in another's name or sets another's phone number. Only an organizer sets another's name, and no name is removed.
- The shares add up to the jars counted, no recorded time runs on past the share-out, and a boil that's shared out can only be reopened.

These are proved of the function that does each job, whose claims have the details (mostly in src/model/):
- Booking, a handover, stepping in, accepting a swap, extending and putting back each go through exactly when their rule allows, and change nothing when they're refused.
- When a paddle changes hands, whoever is relieved is credited up to then. No moment gains a second stirrer or loses its stirrer, unless the server's clock has been set back.
- A swap trades its two places and no others, and only once the person who was asked accepts.
- Extending or putting back costs someone a place only if it would clash, except that a put back also opens the places of those who have left. A notice is written for each of them.
- Releasing someone who has left or is late frees just the places that they have yet to start, and changes no paddle and nobody's time.
- A kettle on the fire never looks calm if it has a gap, needs relief, or has started with nobody on the paddle.
- No minute of anyone's time counts twice. Each share is less than one jar from exact, none for no work, and never fewer for more work.
- The one function that can read a phone number refuses anyone but its owner and organizers.

Each save is also checked against the first list, apart from overlaps and rest, and of a kettle's places it checks only the caps. A new release checks the saved boils' caps, paddles and shares before it starts. The proofs rest on three things that are checked on every call: a new kettle's id isn't in use, a shift takes some time, and none is put back past the last date that can be stored.

## What's only tested
`stet test --scripts` covers the rest, which includes:
- The routes call each function with the right people, kettle and time. Every recorded time is a whole minute, which the proof of time worked rests on.
- Over a whole day, each minute with a paddle counts for exactly one stirrer, and a newer boil can't take the place of one that's being stirred.
- The page shows the right answers, and each headline, refusal and notice has the right words. Notices last until they're read, and a volunteer leaves other people's notices and requests to swap alone.
- Someone who has left can't book, swap or step in, and only an organizer can say that a handover was on time.
- The right people are offered a step in or shown as late, and the right ones get the leftover jars.
- Giving up a place, taking a kettle off, counting a missed shift and correcting time each follow NOTES.md, and sharing a reopened boil again gives the same jars.
- No other reply gives away a phone number, an email address or a swap. That test can't try a few routes, which `stet test` lists.

Scenes play the real page against the real server, with stale screens, lost signals, races and crashes, and one plays the example above. Generated days are compared with the rules and with slow models, and a script runs the largest boil through the built server. Each race is run in only about a dozen orders or fewer, and no test has a phone whose clock is wrong.

## Finding your way
- src/model/ is a boil and all that can happen to it, as plain functions. Start with boil.stet and roster.stet.
- src/ has what the page calls. access.stet says who may do what, state.stet and limits.stet guard each save, and wording.stet has the refusals.
- site/src/ is the page, which starts in app.stet. It's always light, to be read in the sun.
- AGENTS.md says how to make a change.

The page uses Stet's look, icons, avatar, dialog, toasts and data_table. It leaves out combobox, because the list of who's free has to show at once with a Call button and a Book or Step in button on each row, a phone's own picker suits the one other choice of a person, and the few kettles to put back are quicker to tick than to type. It leaves out tabs, since a kettle's three jobs are meant to be seen together, and menus, since hidden buttons are hard to find with one free hand.

## Putting it online
Stet's pages are experimental.

For a hosting service, run `stet release --verify --target x86_64-linux-gnu` and then `stet deploy docker`, which adds a Dockerfile and out/backup. Ship everything in out/, and give it these settings. `stet doc DEPLOY BACKUPS` has the rest.
- HOST=0.0.0.0 serves other machines, and PORT is 8080 by default. HOSTS lists the names that people call it by, separated by commas, such as notes.example.com or a router's nas.lan or nas.fritz.box. The server refuses any other, apart from an address or a local name such as localhost.
- STET_BEHIND_PROXY=https says that a proxy in front of it handles TLS. With no proxy, as on a local network, set it to `none`. Passwords and cookies then travel unencrypted.
- DATA is the folder that it saves in, which has to be on a disk that lasts. After the first start, set DATA_THERE=1, so that it won't start empty if that disk is missing. Back it up with `out/backup --from FOLDER --to NEW_FOLDER`, and never with cp.
- ADMIN_EMAIL and ADMIN_PASSWORD add an admin. Use an address that's yours, since its mail can reset the password. If no admin can sign in, a new address adds another.
- SMTP is the mail relay's HOST:PORT, and SMTP_LOGIN is user:password@HOST if it needs a login. MAIL_FROM is the sender's address, and SITE_URL is where a mail's links lead.
