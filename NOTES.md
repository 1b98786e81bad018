# Notes

## Rules that must always hold
1. A message is never shown as received before it was sent, by its bounds or by its best guess.
2. A computer's events keep their order, within a boot and from one boot to the next. So do their
   best guesses.
3. If my computers and I told the truth, each event happened between its earliest and latest time.
   The exceptions are under "Limits" in README.md. A receipt can be dated too late if another send
   passes for its own, and events of one uptime that are saved out of order can be off by a tick.
4. "Definitely" means definitely. An event that might be outside a range isn't counted as definitely
   inside, and one that might have come later isn't said to have preceded a failure. If my computers
   and I told the truth, an outage that definitely overlaps a range really did.
5. Contradictory clock evidence is reported with the events involved, and I'm told what was left
   out of the timeline because of it.
6. Only I and the helpers I've invited see my cluster. Helpers change nothing, and a computer's key
   only posts that computer's events.
7. An event that was acknowledged is kept, under the same id, until I delete it. Posting it again
   doesn't double it.
8. Deleting a send or a computer never gets a receipt that I already have dated by a resend, or by
   another computer's send.
9. While a sign-up code is set, nobody gets an account without it.
10. An event's bounds lie within the time that I stated, to the millisecond, unless I'm told that
    another stated time contradicts it. If its error reaches outside the years 0000 to 9999, it's
    accepted, but the bound on that side is `null`, since pulling it in would break rule 3.
11. What a distrusted check or receipt says changes no event's bounds.
12. Withdrawing a ruling leaves every answer as if I'd never made it.
13. An event's best guess is never outside its bounds. It's never taken for evidence, so it changes
    no bound, count or contradiction.
14. If a computer posts its log in order, in any batches, and then posts it whole in one batch, I see
    just that log, in that order.
15. Down a `/preceding` list, `at_least_ms_before` never falls, and no event is listed as nearer than
    one that it led to.

## Other rules

### Posting
- A batch with one bad event is refused whole.
- A computer's name is 1 to 63 of a-z, 0-9, - and _. A message id is 1 to 128 bytes, and an uptime is
  up to 31 years.
- A time is cut to microseconds, and a leap second is read as the second after it, before its year is
  checked. If an earlier version saved a check outside the years 0000 to 9999, it's still used and
  shown as it is, until the owner deletes it.
- A saved event that a batch moves along may stand for a later copy of its line. So to keep rule 3,
  the service's clock dates it a tick after its first posting, or by that batch if that's sooner.

### Contradictions
- If a message could only have been received before it was sent, the events are kept, the loop is
  reported, and its receipts are shown as disputed, not as receipts.
- If messages don't fit the uptimes of the boots that exchanged them, those boots' uptimes only put
  their events in order. Answering in time comes first, so where such clashes overlap, any real
  choice of boots may be set aside, though that changes bounds. Clashes may come in any order, and
  each with any messages that show it.
- When clocks disagree, it's the clocks that are set aside, not the uptimes. Each clock check has one
  vote, and so has the service's clock, unless it's turned off. If just one clock disagrees with two
  or more that agree, it's outvoted. Otherwise the service doesn't guess, and uses none of the clocks
  that disagree, however many are on one side.
- Each clock that disagrees is reported with the one that it misses by the most, so not every pair
  that disagrees is listed.
- A contradiction between two times shows first the event that's said to be too late, then the one
  that's said to be too early, and then the messages between them. If they're one event, it's shown
  once.
- One `event_offset` applies to every contradiction on the page. Past its end, one shows no events.

### Rulings
- A ruling's `id` is text. A ruling is shown without the optional fields that it wasn't given, apart
  from `error_ms`.
- A ruling with another note is a second ruling, and both have to be withdrawn. An empty note counts
  as none. Times are compared as instants, so another zone doesn't make another ruling.
- In the reply to a stated time, `set_aside` goes by what was saved when the request began.
- Distrusting a boot's clock names its computer and no event, so it outlasts that boot's events.

### Queries
- Events are listed by latest time, then by earliest, and never ahead of one that definitely preceded
  them. New evidence can move them between pages. In `/preceding`, those with the same
  `at_least_ms_before` are in the reverse of that order.
- Bounds are rounded outward to milliseconds, and loosened if they're outside the years 0 to 9999.
- An outage's `silent_ms` runs from the last event heard, so the computer may have been down for
  less. Totals count the whole of each outage that may touch the range. Both come from dates alone, so
  an undated outage lasted from 0 to `null`.
- A shared outage is the stretch that the most computers share, of the outages that certainly overlap
  the range. A computer that hasn't come back is in none.
- An unknown parameter gets 400 before the caller's role is looked at, as a malformed one does. An
  empty `computer` names no computer, so it gets 400. An empty time or `kind` counts as left out.

### Deleting
- Deleting an event also deletes its evidence, so other events' bounds may widen.
- A new event may get the id of a deleted one with its boot and uptime.
- A send at a deleted send's own uptime only gets its receipts back if it has the same text, and comes
  before any saved resend. If there's a resend at that very uptime, posting the send again usually
  puts it after the resend, or is taken for a repeat of it, so its batch has to put it first.
- A receipt that's deleted and posted again counts as new, whatever it had lost.
- What's remembered of a deleted send or computer counts toward no quota, and goes with its last
  receipt. It has hashes of the send's message id and text, and not those themselves.
- Earlier versions didn't record what was deleted. So for their deletions, just the resends that
  were saved at the time are known to be resends, and a new computer passes for the old one.
- When the store is full, a request deletes the fewest old events if they're sends whose receipts are
  kept. A full disk allows deleting until the store's reserve of about a megabyte runs out.
- A computer can only be deleted once it has no events. Closing an account deletes its clusters.

### Access and quotas
- A sign-up that lacks the code gets 403, whatever else is wrong with it.
- An invitation works once, for a week, for whoever has its code. Removing a helper withdraws all
  open invitations, since they might be holding one, but a helper's leaving doesn't.
- A stranger gets 404 for a cluster, and a helper who tries to change one gets 403.
- An owner may have 10 clusters. A cluster may have 100 computers, and 100 helpers and open
  invitations together. One uptime may have 1,000 events. These quotas and README.md's, on events and
  rulings, give 409. Nothing is dropped to make room.
