# Notes

## Open questions
This was decided here. The owner may want it otherwise.

- **May a cluster that was answered slowly get other contradictions, now that it's answered fast?**
  Where clashes between uptimes overlap, several choices of boots to set aside are right, and the
  first search's choice can only be had by running it. So it still runs where it looks set to finish
  in time, and those clusters' answers are just as they were. That covers all that were tried which
  took it under 2.5 seconds. For slower ones, three seconds came first, and a quicker search finds the
  rest. Each clash is still real, but they may come in another order and show other messages. Where
  they overlap, other boots may be set aside, which changes bounds.

## Rules that must always hold
1. A message is never shown as received before it was sent, by its bounds or by its best guess.
2. A computer's events keep their order, within a boot and from one boot to the next. So do their
   best guesses.
3. If my computers and I told the truth, each event happened between its earliest and latest time.
   The limit is a message whose first send was never posted, or was deleted before both the receipt
   and the resend were posted. The resend then passes for the first, and can date the receipt too
   late. So can a new computer's send, if a receipt from the old one is posted after it was deleted.
   Events with one uptime that are saved out of order (see README.md) can be off by a tick.
4. "Definitely" means definitely: an event that might be outside a range isn't counted as
   definitely inside, and one that might have come later isn't said to have preceded a failure.
5. Contradictory clock evidence is reported with the events involved, and I'm told what was left
   out of the timeline because of it.
6. Only I and the helpers I've invited see my cluster. Helpers change nothing, and a computer's key
   only posts that computer's events.
7. An event that was acknowledged is kept until I delete it, and posting it again doesn't double it.
8. Deleting a send or a computer never gets a receipt that I already have dated by a resend, or by
   another computer's send.
9. If my computers and I told the truth, an outage that definitely overlaps a range really did.
10. While a sign-up code is set, nobody gets an account without it.
11. An event's bounds lie within the time that I stated, to the millisecond, unless I'm told that
    another stated time contradicts it. If its error reaches outside the years 0000 to 9999, it's
    accepted, but the bound on that side is `null`, since pulling it in would break rule 3.
12. What a distrusted check or receipt says changes no event's bounds.
13. Withdrawing a ruling leaves every answer as if I'd never made it.
14. An event's best guess is never outside its bounds.
15. A guess is never taken for evidence, so it changes no bound, count or contradiction.
16. If a computer posts its log in order, in any batches, and then posts it whole in one batch, I see
    just that log, in that order.
17. An id names the same event until I delete that event.
18. Down a `/preceding` list, `at_least_ms_before` never falls, and no event is listed as nearer than
    one that it led to.

## Other rules
- A bound that no evidence limits is `null`, and never a made-up date.
- A guess leaves its only bound as far as rules 1 and 2 need, and no further. One that's halfway
  between two bounds never moves. If an event with only a `latest` clashes with a later one that has
  only an `earliest`, it's the later one that moves.
- The service's own clock is evidence, since an event happened before it was posted. It has one
  vote, like a clock check, unless the owner turns it off.
- If just one clock disagrees with two or more that agree, it's outvoted. Otherwise the service
  doesn't guess, and uses none of the clocks that disagree, however many are on one side.
- Rulings come before that vote. Distrusted evidence is left out first, then stated times that
  contradict each other, and then each clock that contradicts a remaining stated time.
- A contradiction between two times shows first the event that's said to be too late, then the one
  that's said to be too early, and then the messages between them. If they're one event, it's shown
  once.
- A ruling's `id` is text. A ruling is shown without the optional fields that it wasn't given, apart
  from `error_ms`. Times are compared as instants, so another zone doesn't make another ruling.
- A ruling with another note is a second ruling, and both have to be withdrawn. An empty note counts
  as none.
- In the reply to a stated time, `set_aside` goes by what was saved when the request began.
- Distrusting a boot's clock names its computer and no event, so it outlasts that boot's events.
- If a message could only have been received before it was sent, the events are kept, the loop is
  reported, and its receipts are shown as disputed, not as receipts.
- Computers don't number their events, so those with the same boot and uptime are in the order that
  they were posted, until a batch that has them all settles it. One that's identical to an event from
  an earlier batch is taken for a repeat, but two in one batch are both kept.
- A saved event that a batch moves along may stand for a later copy of its line. So to keep rule 3,
  the service's clock dates it a tick after its first posting, or by that batch if that's sooner.
- A new event may get the id of a deleted one with its boot and uptime.
- A time is cut to microseconds, and a leap second is read as the second after it. A check that's
  then outside the years 0000 to 9999 is refused. If an earlier version saved one, it's still used
  and shown as it is, until the owner deletes it.
- A batch with one bad event is refused whole.
- A message id that's sent twice counts as a resend, so its receipts are only known to follow the
  first send. A receipt whose send is unknown is shown with a `send` of `null`.
- A receipt that's saved when its first send is deleted only pairs with that send, if it's posted
  again, or with one of an earlier boot or uptime. One at the same uptime with another text is a
  resend. A receipt that's deleted and posted again counts as new.
- If a deleted send has a saved resend at the very same uptime, posting it again usually puts it
  after that resend, or is taken for a repeat of it. Its receipts then stay unpaired. They only pair
  again if its batch puts it first.
- Earlier versions didn't record what was deleted. So for their deletions, just the resends that
  were saved at the time are known to be resends, and a new computer passes for the old one.
- If messages don't fit the uptimes of the boots that exchanged them, those boots' uptimes only put
  their events in order. When clocks disagree, it's the clocks that are set aside, not the uptimes.
- Each clock that disagrees is reported with the one that it misses by the most, so not every pair
  that disagrees is listed.
- One `event_offset` applies to every contradiction on the page. Past its end, one shows no events.
- Events are listed by latest time, then by earliest, and never ahead of one that definitely preceded
  them. New evidence can move them between pages. In `/preceding`, those with the same
  `at_least_ms_before` are in the reverse of that order.
- Bounds are rounded outward to milliseconds, and loosened if they're outside the years 0 to 9999.
- An outage's `silent_ms` runs from the last event heard, so the computer may have been down for
  less. Totals count the whole of each outage that may touch the range. Both come from dates alone, so
  an undated outage lasted from 0 to `null`.
- An outage that covers a whole range is only `possibly` inside it, but `definitely_overlaps` it.
  One that's only known to touch an end of the range doesn't.
- A shared outage is the stretch that the most computers share, of the outages that certainly overlap
  the range. A computer that hasn't come back is in none.
- Deleting an event also deletes its evidence, so other events' bounds may widen. If its computer
  posts it again, it comes back. It goes last among those with its uptime, unless its batch settles
  their order, or is an unbroken run of them that shows which gap it left.
- Deleting works when the store is full, but one request may then delete far fewer old events, most
  of all if they're sends whose receipts are kept. A full disk allows it until the store's reserve
  of about a megabyte runs out.
- What's remembered of a deleted send or computer counts toward no quota, and goes with its last
  receipt. It has hashes of the send's message id and text, and not those themselves.
- A computer can only be deleted once it has no events. Closing an account deletes its clusters.
- With `SIGNUP_CODE` set, a sign-up without that code gets 403, whatever else is wrong with it.
  Guesses aren't limited.
- An invitation works once, for a week, for whoever has its code. Removing a helper withdraws all
  open invitations, since they might be holding one.
- A stranger gets 404 for a cluster, and a helper who tries to change one gets 403.
- An unknown parameter gets 400 before the caller's role is looked at, as a malformed one does. An
  empty `computer` names no computer, so it gets 400. An empty time or `kind` counts as left out.
- Quotas, which give 409: 10 clusters for an owner; 100 computers, 100 helpers and open invitations,
  200,000 events and 1,000 rulings in a cluster; 1,000 events at one uptime. Nothing is dropped to
  make room.
- A computer's name is 1 to 63 of a-z, 0-9, - and _. A message id is up to 128 bytes, and an uptime
  up to 31 years.
