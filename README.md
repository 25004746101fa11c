# Kettle Roster

A shared roster for an outdoor apple butter boil. Volunteers take places on their phones as stirrers, fire tenders or jar fillers, and each kettle shows as a ribbon of turns under its next unattended stretch. If the next stirrer doesn't come, the kettle says so, and whoever is there can step in. A phone that has lost its signal says "Out of date". The organizer sees who's free for a gap, puts back kettles that can't start on time, extends one that needs longer, and at dusk shares out the jars by time worked. NOTES.md has the rules.

## Starting it
It's written in Stet, and needs Node 22.15 or later to build.

    ADMIN_EMAIL=you@example.com ADMIN_PASSWORD='a long password' stet run --watch

Open http://127.0.0.1:8081 and sign in with those. Under **Organize**, plan a boil or load the sample. Volunteers create their own accounts with a code that's mailed to them, and until mail is set up the server prints it instead. The server starts with no settings too, but then there's no organizer.

Admins make other people organizers, and can demote or disable each other. Organizers can invite volunteers and disable them, which releases the places that they have yet to start.

If several kettles are late, open "Put back" on one and tick the others. Putting them back one at a time can still cost people places, since each is checked for clashes before the next has moved.

Organizers see each phone number as it was typed. It also gets a Call button if it's only digits, with any spaces, dashes, dots and parentheses and perhaps a leading +. So "(555) 010-0123" gets one, and "555-010-0199 (cell)", "030/1234567" and "555-010-0199 x12" don't. Two numbers with only a space between them are dialed as one.

Sharing out ends every filling for good, so reopening a boil moves no jars. That doesn't cover a boil that was shared by a release from before this rule. It keeps its shares, but if it's reopened, a filling that hadn't ended counts on to its end, and jars may move.

A boil that an earlier release saved gets relief at once, even if it's under way. Anyone who left before leaving released places keeps theirs until an organizer releases them, or puts their kettle back. Going back is harder: once someone has lost a turn to a step in, a release from before relief won't start on that data. The same goes for a release from before putting back, once anyone has been told that their kettle was put back, and for one from before "Out of date", once a move has cost someone a place that they had unread news of.

## What's proved
`stet prove` shows these for every input. They're about the server, and nothing about the page is proved. They cover calls that don't panic, and take Stet's store and sign-in on trust.

**No route can break these,** and nor can one that's added later (state.stet). None skips its proof.

| Promise | Where the proof stops |
|-|-|
| Nobody holds two places that overlap, or two stirring turns less than 15 minutes apart | It's about booked times. Rest after real stirring is proved only for booking, swapping and stepping in. A put back can leave someone with none |
| A stirrer stays on duty until someone else takes the paddle, or an organizer takes the kettle off for good. The new stirrer has to hold a turn there, or step in while it needs relief, and they or an organizer have to confirm. The boil can't be deleted meanwhile. Nobody holds two paddles | That a newer boil can't take its place on the screen is only tested |
| From its start to its end, a kettle has exactly one place for a stirrer, and as many at the fire as were planned. It has one filling crew, which starts at the kettle's end while that's on the fire. No cap changes, except that sharing out drops a filling that hasn't begun | It starts from an empty store. Of a boil that an earlier release saved, only the caps are checked |
| A kettle's start only ever moves later. It can't move once the kettle is off or its paddle has been taken, or while any time is recorded there | Someone who checks in early and gives up the place before it begins leaves no time recorded |
| When a kettle's start moves, no place there is left with someone who is disabled or deleted | A filling that an extension or taking off moves can still take them along |
| Only an organizer changes the plan, which includes each kettle's hours. A volunteer changes only their own places and time, except by accepting a swap, stepping in or relieving a stirrer. Nobody asks for a swap in another's name | What those three may change is in the next table. Leaving other people's notices and requests to swap alone is only tested |
| Saved shares add up to the jars counted, and a boil that's shared out can only be reopened | |
| When a boil is shared out, no filling and nobody's recorded time runs on past that minute | That nobody has a paddle then is only tested |
| Nobody sets another's phone number, only an organizer sets another's name, and no name is removed | |

**Each of these is proved of the function that does the job.** So is that nothing changes when it refuses a booking, giving up a place, a handover, a step in, a swap, an extension, a put back or a check-in. They share three gaps:
- That the routes give it the right person, kettle and time, and that the page shows its answer, is only tested. So is the reason for a refusal.
- A notice is proved to be written, but not to be worded rightly or to last until it's read.
- Keeping someone who is disabled or deleted from booking, swapping or stepping in is only tested.

| Promise | Where | What's only tested |
|-|-|-|
| **Booking** goes through exactly if the boil is open, the shift has room and isn't over, the paddle hasn't passed it, and there's no clash. A turn also needs 15 minutes' rest after that person's last real stirring, or after the turn that they're still stirring. Booking or giving up changes nobody else's place or time, and no paddle | model/booking | When a place can be given up, and the time that's kept then |
| **Disabling** someone, deleting their invitation or releasing them for being late frees exactly their places that aren't over or started, each with a notice. It changes no paddle, nobody's time and nobody else's place, which is proved of the three routes too | people, model/booking | That the routes do free them, the question beforehand, and that someone who is released for being late is late, and keeps their account |
| **A handover** goes through exactly if that person holds the turn, hasn't started it and has no paddle, it's from 10 minutes before the turn until its end, the kettle is on, and no later turn has the paddle. It changes that one paddle, and credits whoever is relieved up to then | model/paddle | Marking them as having turned up |
| **Stepping in** goes through exactly if the kettle needs relief, the turn is its running one, and that person has no paddle, no clash and enough rest. They get the turn and the paddle from now, whoever is relieved is credited up to then, and whoever loses the turn gets a notice. No other place or paddle changes | model/relief | Who is offered it or listed, and who is shown as late or next |
| **"Took it on time"** goes through exactly if a handover would, the turn has begun, nobody took that paddle for or during the turn, and its holder hasn't stirred since it began. It changes that one paddle, and the earlier stirrer's time ends at the turn's start, where the new one's begins | model/paddle | That only an organizer can, and when the earlier stirrer's rest begins |
| **When a paddle changes hands** in any of those three ways, no moment at that kettle gains a second stirrer or loses its stirrer, unless the server's clock has been set back | model/paddle | That over a whole day each minute with a paddle counts for exactly one stirrer |
| **A swap** moves no place until the person who was asked accepts. It then goes through exactly if the request stands, neither place has begun, and neither person would have a clash or lack rest. The two places are traded, and nobody gains or loses any other | model/swapping, swaps | When one can be asked for, when a request lapses, and the notices |
| **Extending** works for any kettle on the fire, up to 18 hours. Open turns and fire shifts fill the extra time, and the filling moves to the new end and keeps its length. Just the fillers who would have a clash lose their place, with a notice to choose again. No other place or paddle changes | model/timing | Telling the fillers who stay, and that unread news follows the filling |
| **Putting back** goes through exactly if every chosen kettle is on, nobody has its paddle or time recorded there, and it would still start before midnight. Their hours and places all move by that much, or else nothing does. Nobody's time changes, nor any other kettle or its places | model/putting_back | When midnight is, refusing a screen whose hours are out of date, and naming the kettle |
| **After a put back,** people keep their places, unless they have left or the place would clash with one of theirs at a kettle that stays. For each kettle, just the people who had a place there get a notice, which names the places that they've just lost. Someone who has left is told only that theirs were released. Just the requests to swap a moved place are dropped | model/putting_back, model/roster | That the notice comes once, and that only those who have left are taken to have |
| **A put back drops no unread news,** apart from that of an earlier put back | model/putting_back, model/notices | That each notice is given its place's new time, and so outlasts the clearing of outdated news that follows every change |
| **Taking a kettle off** credits its last stirrer, leaves the other kettles' paddles alone, and cuts short no time but that at its own fire. Just those whose turn or fire shift ran past that moment get a notice that it finished early | model/timing | When it's allowed, how much is cut, who keeps a place, when the filling moves, and that the notice comes once |
| **The next gap** starts at the kettle's earliest open turn that isn't over or passed by the paddle, and lasts just as long as the turns are open. With no gap, someone is down for every moment that's left, or has taken the paddle early for it. A kettle on the fire never looks calm if it has a gap, or has started with nobody on the paddle. One that needs relief always looks urgent | model/gaps, model/layout, outlook | The headline's words, including that they name that gap |
| **Checking in** is only for the place's holder, and credits them from then, or the shift's start, to its end | model/attendance | That a fair one goes through, and an organizer's count of a missed one |
| **Time worked** is the minutes in which someone was on duty or had work recorded, each counted once, plus any correction. It's never less than none | model/work | That every recorded time is a whole minute, which the proof rests on, and making a correction |
| **Sharing out** gives everyone who has worked one share, for their own minutes. It's less than one jar from exact, none for no work, and never fewer for more work. It's refused only if a kettle isn't counted or nobody has worked. Afterwards, the time that was recorded comes to the same minutes, however much later it's counted | model/sharing, model/split | Who gets a leftover jar, and that sharing again gives the same jars |
| **A phone number** can be read only by a function that refuses anyone but its owner and organizers. The list of someone's swaps has just their own | access, main | That no other reply gives away a number, a swap or an email address |

## What's checked as it runs
`State.rules` and `State.invariants` also check each save against the first table, and tests break each of their rules on purpose. They leave out its first row, which is part of the roster's type, and of its third they check only the caps. A new release checks the saved boils' caps, paddles and shares before it starts.

That a new kettle's id isn't in use, that a new or moved shift takes some time, and that none is put back past the last date that can be stored, are checked on every call. The proofs rest on all three.

## What's tested
`stet test --scripts` covers the rest. Scenes read back the ribbon, the headlines and the shares from the real page, measure a button on a phone, and try stale screens, phones that lose their signal or sleep, races, lost replies, strangers, restarts and a crash. Generated days are played against the rules, and against an onlooker who notes each minute who is working, and every turn that they offer has to be one that can be stirred. On those days, who can step in is compared with who could book the running turn if it were open, putting one or both kettles back with booking each of their places again later, and every kind of notice has to follow its place when that moves. Others are shared out, reopened later and shared again, or have someone leave partway. Generated corrections have to move the time shown by just that much. The split is compared with the textbook method, and a script runs the largest boil through the built server.

A scene's phone and server share one date, so no test has a phone whose clock is wrong. The page never compares the two.

For each secret, a scene is played twice and outsiders' replies are compared. That finds no arguments for a few routes, which `stet test` lists. Each race is run in only about a dozen orders, or fewer.

## Finding your way
- src/model/ is a boil and all that can happen to it, as plain functions. Start with boil.stet and roster.stet. layout.stet says how the places have to fit the kettles, and src/model/proofs/ has the lemmas.
- src/ has what the page calls. access.stet says who may do what, state.stet and limits.stet guard each save, and wording.stet has the refusals.
- proofs/found/ has the proofs that took a long search. `stet prove` keeps it up to date, so commit it.
- site/src/ is the page, which starts in app.stet. It's always light, to be read in the sun.

The page uses Stet's look, icons, avatar, dialog, toasts and data_table. It leaves out combobox, because the list of who's free has to show at once with a Call button and a Book or Step in button on each row, a phone's own picker suits the one other choice of a person, and the few kettles to put back are quicker to tick than to type. It leaves out tabs, since a kettle's three jobs are meant to be seen together, and menus, since hidden buttons are hard to find with one free hand.

## Putting it online
Stet's pages are experimental, and `stet doc KNOWN.pages` lists their known bugs.

For a hosting service, run `stet release --verify --target x86_64-linux-gnu` and then `stet deploy docker`, which adds a Dockerfile and out/backup. Ship everything in out/, and give it these settings. `stet doc DEPLOY BACKUPS` has the rest.
- HOST=0.0.0.0 serves other machines, and PORT is 8080 by default. HOSTS lists the names that people call it by, separated by commas, such as notes.example.com or a router's nas.lan or nas.fritz.box. The server refuses any other, apart from an address or a local name such as localhost.
- STET_BEHIND_PROXY=https says that a proxy in front of it handles TLS. With no proxy, as on a local network, set it to `none`. Passwords and cookies then travel unencrypted.
- DATA is the folder that it saves in, which has to be on a disk that lasts. After the first start, set DATA_THERE=1, so that it won't start empty if that disk is missing. Back it up with `out/backup --from FOLDER --to NEW_FOLDER`, and never with cp.
- ADMIN_EMAIL and ADMIN_PASSWORD add an admin. Use an address that's yours, since its mail can reset the password. If no admin can sign in, a new address adds another.
- SMTP is the mail relay's HOST:PORT, and SMTP_LOGIN is user:password@HOST if it needs a login. MAIL_FROM is the sender's address, and SITE_URL is where a mail's links lead.
