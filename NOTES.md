# Notes

## Open questions
The brief leaves these open. Each has today's answer.
- **Is "time worked" booked time or real time?** Real time. A stirrer's runs from one confirmed handover to the next. A fire tender's or a filler's runs from checking in until the shift ends. A booking alone earns nothing.
- **Which place goes when an extension makes a clash?** The filling place, so that no paddle or fire is left alone. The person is asked to choose again, and can take it back in place of the other.
- **Who ends the last stirrer's duty, since nobody follows them?** The organizer, by taking the kettle off the fire.
- **May anyone join?** Yes, with a confirmed email address, and they then see the names on the roster. share/joining.stet can make it by invitation only.

## Rules that always hold
Who may see and do what:
- A visitor sees only the sign-in form.
- A volunteer sees the roster, everyone's time and everyone's share. They take, give up, swap and turn up for their own places, and nobody else's.
- An organizer is a volunteer who also plans the boil, extends kettles and takes them off the fire, books and confirms for others, corrects time, and counts and shares the jars.
- An admin is an organizer who also gives out roles.
- Only organizers see someone else's email address or phone number.
- Only the two people in a swap see that it was asked for.

The roster:
- Nobody holds two places that overlap, even at different kettles.
- Nobody holds two stirring turns with less than 15 minutes' rest between them.
- No shift has more people than places, and a stirring turn has one place.
- A stirrer stays on duty until the next person, or an organizer for them, confirms taking the paddle, or the kettle comes off the fire.
- Nobody holds two paddles.
- A swap needs both people. One that's declined or refused leaves both people's places alone.
- Extending a kettle opens new stirring turns and moves its filling crew later by as much. Only those who then have a clash lose a place, and each is asked to choose again.

The jars:
- The shares add up to the jars filled.
- Each share is less than one jar from the exact share for the time worked.
- Nobody gets fewer jars than someone who worked less, and nobody gets a jar for no work.
- No minute of anyone's time counts twice.
- Once the jars are shared, nothing about the boil changes until an organizer reopens it.
