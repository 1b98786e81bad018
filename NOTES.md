# Notes

## Open questions
SPEC.md is a short brief, so these were decided here. The owner may want them otherwise.

- **Which of two contradictory clock checks is right?** The service doesn't guess. It reports both
  and uses neither until the owner dismisses one, so one bad check can widen many events' bounds.
- **What's an event's earliest time if no clock check reaches it?** It's `null`, and not a made-up
  date.
- **May the service's own clock count as evidence?** Yes: an event happened before it was posted.
  An owner who runs the service on a computer with an unreliable clock can turn that off.
- **What if a message could only have been received before it was sent,** as when a boot number was
  used twice? The events are kept, the loop is reported, and its receipts are shown as disputed, not
  as receipts. Refusing them would lose the logs that the owner most needs.

## Rules that must always hold
1. A message is never shown as received before it was sent.
2. A computer's events keep their order, within a boot and from one boot to the next.
3. If my computers told the truth, each event really happened between its earliest and latest time.
4. "Definitely" means definitely: an event that might be outside a range isn't counted as
   definitely inside, and one that might have come later isn't said to have preceded a failure.
5. Evidence that contradicts other evidence is reported with the events involved, and no answer
   rests on it.
6. Only I and the helpers I've invited see my cluster. Helpers change nothing, and a computer's key
   only posts that computer's events.
7. An event that was acknowledged is kept until I delete it, and posting it again doesn't double it.
