# Kettle Roster

A shared roster for an outdoor apple butter boil. Volunteers take places on their phones as stirrers, fire tenders or jar fillers, and each kettle shows as a ribbon of turns under its next unattended stretch. The organizer sees who's free for a gap, extends a kettle that needs longer, and at dusk shares out the jars by time worked. NOTES.md has the rules.

## Starting it
It's written in Stet, and needs Node 22.15 or later to build.

    ADMIN_EMAIL=you@example.com ADMIN_PASSWORD='a long password' stet run --watch

Open http://127.0.0.1:8081 and sign in with those. Under **Organize**, plan a boil or load the sample. Volunteers create their own accounts with a code that's mailed to them, and until mail is set up the server prints it instead. The server starts with no settings too, but then there's no organizer.

Admins make other people organizers, and can demote or disable each other. Organizers can invite volunteers and disable them.

## What's proved
`stet prove` shows these for every input. They're about the server's functions, and nothing about the page is proved.

| Promise | Where | What's only tested |
|-|-|-|
| No roster ever has one person in two places that overlap, or on two stirring turns less than 15 minutes apart. The roster refuses a booking only for that, or because the shift has no open place | model/roster | That a shift is given as many places as its cap, and the rest after stirring that wasn't booked |
| A swap that's asked for, declined, withdrawn or refused leaves every place alone. One that's accepted had been asked for, gives each person the other's shift, and costs nobody else a place | model/swapping | That it's the partner who accepts, and that a fair swap goes through |
| An extension leaves every stirrer and fire tender in their place, and a filler who loses theirs gets a notice to choose again | model/timing | The new turns and times, that only a clash displaces anyone, and showing the notice |
| A handover goes only to the holder of that turn, and one that's refused changes nothing | model/paddle | When a handover is allowed |
| The search for a kettle's next gap passes over no open turn | model/gaps | Where the gap ends, and the headline that's made from it |
| The shares that are saved add up to the jars counted | model/sharing | Adding up the kettles' counts, which every save checks too |
| Dividing jars by minutes leaves everyone less than one jar from their exact share. It gives none for no work, and never fewer for more work | model/split | Counting the minutes, and matching the results to people |
| A saved phone number can be read only by a function that refuses anyone but its owner and organizers | access, main | That no reply passes one on |

## What's checked on every save
`State.rules` and `State.invariants` refuse any change that breaks one of these, and tests break each on purpose. Only an organizer changes the plan. A volunteer changes only their own places and time, apart from an agreed swap and the end of the stint that they relieve. A stirrer's duty ends only by a confirmed handover or by the kettle coming off. Nobody holds two paddles. The shares add up, and a boil that's shared out is closed.

## What's tested
`stet test --scripts` covers the rest. Scenes read back the ribbon, the headlines and the shares from the real page, and try stale screens, races, lost replies, strangers, restarts and a crash. Minutes and shares are compared with plain models, generated days are played against the rules, and a script runs the largest boil through the built server.

## Finding your way
- src/model/ is a boil and all that can happen to it, as plain functions. Start with boil.stet and roster.stet.
- src/ has what the page calls. access.stet says who may do what, state.stet and limits.stet guard each save, and wording.stet has the refusals.
- site/src/ is the page, which starts in app.stet. It's always light, to be read in the sun.

The page uses Stet's look, icons, avatar, dialog, toasts and data_table. It leaves out combobox, because the list of who's free has to show at once with a Call and a Book button on each row, and a phone's own picker suits the one other choice of a person. It leaves out tabs, since a kettle's three jobs are meant to be seen together, and menus, since hidden buttons are hard to find with one free hand.

## Putting it online
Stet's pages are experimental, and `stet doc KNOWN.pages` lists their known bugs.

For a hosting service, run `stet release --verify --target x86_64-linux-gnu` and then `stet deploy docker`, which adds a Dockerfile and out/backup. Ship everything in out/, and give it these settings. `stet doc DEPLOY BACKUPS` has the rest.
- HOST=0.0.0.0 serves other machines, and PORT is 8080 by default. HOSTS lists the names that people call it by, separated by commas, such as notes.example.com or a router's nas.lan or nas.fritz.box. The server refuses any other, apart from an address or a local name such as localhost.
- STET_BEHIND_PROXY=https says that a proxy in front of it handles TLS. With no proxy, as on a local network, set it to `none`. Passwords and cookies then travel unencrypted.
- DATA is the folder that it saves in, which has to be on a disk that lasts. After the first start, set DATA_THERE=1, so that it won't start empty if that disk is missing. Back it up with `out/backup --from FOLDER --to NEW_FOLDER`, and never with cp.
- ADMIN_EMAIL and ADMIN_PASSWORD add an admin. Use an address that's yours, since its mail can reset the password. If no admin can sign in, a new address adds another.
- SMTP is the mail relay's HOST:PORT, and SMTP_LOGIN is user:password@HOST if it needs a login. MAIL_FROM is the sender's address, and SITE_URL is where a mail's links lead.
