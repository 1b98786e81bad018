# Home Cluster Event Timeline

After a power cut, small computers often wake up with the wrong date, and their logs make no sense
together. This HTTP service puts their events on one timeline, so that you can see what happened
when, how long each computer was out, and what came before a failure.

Each computer posts its boot number and its uptime with every event, including the messages that it
sends and receives, and each time that it checks its clock. A message is received after it's sent,
so one computer's clock check can date the others' events too. The service gives every event an
earliest and a latest time, which are called its *bounds*, and tells you if the evidence contradicts
itself.

The main promises are proved. No message is shown as received before the send that it's paired with,
a computer's events keep their order, and if the evidence is true, each event happened within its
bounds. That the bounds are tight, and that events are saved and read back rightly, is only tested.
[The last section](#whats-proved-and-whats-only-tested) has the details.

## Running it
These commands build the service and start it:

    stet build
    tmp/main

It listens on http://127.0.0.1:8080 and keeps its data in data/. `HOST`, `PORT` and `DATA` change
those, and `HOSTS` lists the names that it's called by. Anyone who can reach it can sign up, unless
you set `SIGNUP_CODE`. `POST /join` then needs the same `signup_code` in its body. Guesses aren't
limited, so choose a long, random one.

## An example
A computer called pi failed to mount a share from one called nas. Was nas's disk already slow by
then? pi never learned the date, so its log alone can't say.

In another terminal, sign up, create a cluster and add the two computers. Each gets a key to post
with. This needs bash, curl and Python.

    field() { python3 -c "import json, sys; print(json.load(sys.stdin)['$1'])"; }
    send() { curl -s "127.0.0.1:8080$2" -H "Authorization: Bearer $1" ${3:+--json "$3"}; }

    TOKEN=$(curl -s 127.0.0.1:8080/join --json '{"name": "ann", "password": "a long password"}' | field token)
    CLUSTER=$(send $TOKEN /clusters '{"name": "attic"}' | field id)
    PI=$(send $TOKEN /clusters/$CLUSTER/computers '{"name": "pi"}' | field key)
    NAS=$(send $TOKEN /clusters/$CLUSTER/computers '{"name": "nas"}' | field key)

Post their logs. pi pinged nas and got an answer, and only nas checked its clock.

    send $PI /events '{"events": [
      {"boot": 8, "uptime_ms": 5000, "kind": "sent", "message": "ping-1"},
      {"boot": 8, "uptime_ms": 5100, "kind": "received", "from": "nas", "message": "pong-1"},
      {"boot": 8, "uptime_ms": 15000, "kind": "failure", "text": "mount failed"}
    ]}'
    send $NAS /events '{"events": [
      {"boot": 3, "uptime_ms": 20000, "kind": "received", "from": "pi", "message": "ping-1"},
      {"boot": 3, "uptime_ms": 20010, "kind": "sent", "message": "pong-1"},
      {"boot": 3, "uptime_ms": 25000, "text": "disk is slow"},
      {"boot": 3, "uptime_ms": 60000, "kind": "clock_check", "time": "2026-12-01T03:01:00Z", "error_ms": 50}
    ]}'

Each reply gives the events' ids. An id is the computer, the boot, the uptime, and a number that
tells apart events with the same uptime. This is pi's reply:

    {"added":3,"ids":["pi:8:5000:0","pi:8:5100:0","pi:8:15000:0"]}

Now ask which log lines definitely came before the failure:

    send $TOKEN "/clusters/$CLUSTER/events/pi:8:15000:0/preceding?kind=log"

This is the answer, with line breaks added:

    {
      "of": {
        "id": "pi:8:15000:0", "computer": "pi", "boot": 8, "uptime_ms": 15000, "kind": "failure",
        "earliest": "2026-12-01T03:00:29.815Z", "latest": "2026-12-01T03:00:30.096Z",
        "best_guess": "2026-12-01T03:00:29.955Z", "text": "mount failed"
      },
      "total": 1,
      "events": [{
        "because": "clocks",
        "at_least_ms_before": 4882,
        "event": {
          "id": "nas:3:25000:0", "computer": "nas", "boot": 3, "uptime_ms": 25000, "kind": "log",
          "earliest": "2026-12-01T03:00:24.922Z", "latest": "2026-12-01T03:00:25.078Z",
          "best_guess": "2026-12-01T03:00:25.000Z", "text": "disk is slow"
        }
      }],
      "contradictions": 0,
      "next": null
    }

So the mount failed between 03:00:29.815 and 03:00:30.096, and the disk was slow at least 4.882
seconds before that. The ping and its answer tied pi's uptime to nas's, and nas's check dated them
both. No message leads from the slow disk to the failure, so their order is known `because` of the
`clocks`, which includes the uptimes. None of the evidence is contradictory, and there's no `next`
page.

## Posting events
A computer sends `POST /events` with its key, and up to 1,000 events in 4 MiB. Each has a `boot`
number that goes up at every boot, its `uptime_ms`, which has to include any time spent suspended,
and a `text` of up to 2,000 bytes if you like. Posting an event again is harmless.

| `kind` | Its other fields |
|-|-|
| `log` (the default), `failure`, `shutdown` | None |
| `sent` | `message`, an id that this computer never uses for another message, even in a later boot |
| `received` | `from`, the sender's name, and its `message` |
| `clock_check` | `time`, the true time of this event, give or take `error_ms` (1,000 by default). It has to be in the years 0000 to 9999 in UTC |

Events aren't numbered, so those that have the same uptime are taken to have happened in the order
that they're posted. If a computer posts its log in order, in any batches, and then whole in one,
you see just that log.

A receipt is paired with the first `sent` of its message, which it shows as its `send`. That's
`null` if the send is unknown. [Limits](#limits) says where reposting and pairing can go wrong.

## Queries
The owner and helpers may `GET` these under `/clusters/:id`. An `earliest` or `latest` of `null`
means that no evidence limits that side.

| Path | Answer |
|-|-|
| `/events?from=&to=&computer=&kind=` | The events in order, with counts of those `definitely_inside` the range and those only `possibly_inside` it |
| `/events/:event/preceding?computer=&kind=` | What definitely came before an event, and by at least how long, with the smallest `at_least_ms_before` first. It's `because` of the `order` of messages and boots, or of the `clocks` |
| `/outages?from=&to=` | Each gap from a boot's last event to the next boot, with totals for each computer |
| `/shared-outages?from=&to=` | When several computers were certainly silent together, as in a power cut |
| `/contradictions` | Evidence that can't all be true, the events involved, and what was `set_aside`. The other queries say how many there are |
| `/computers`, `/members` | The cluster's computers, and its owner and helpers |

Times are RFC 3339, and a range includes `from` but not `to`. Every parameter is optional. The first
five take `limit` (100, and at most 1,000) and `offset`, and give the next offset as `next`. Each
contradiction shows up to 20 of its `event_count` events, from the position `event_offset` (0).

Those five, and deleting old events, refuse a parameter that they don't take, with a 400 whose
`field` names it. A `computer` that's none of the cluster's gets 400 too. A refused deletion deletes
nothing.

A contradiction has one of these kinds:

| `kind` | Meaning |
|-|-|
| `message_loop` | Some messages would have been received before they were sent |
| `uptimes_disagree` | Some messages don't fit the uptimes of the boots that exchanged them |
| `rulings_disagree` | Two times that you stated can't both be right |
| `overruled` | A clock can't be right if a time that you stated is |
| `checks_disagree` | Two clock checks can't both be right |
| `check_after_posting` | By a clock check, an event happened after the service had received it |

An outage `definitely_overlaps` a range if it's definitely inside, or if `last_heard.latest` is
before `to` and `came_up.earliest` is after `from`. An end that the range doesn't give is always
met, and a `null` bound never meets one that it gives. So an outage that covers a whole range is
only `possibly` inside it, but definitely overlaps it. A computer's `definitely_overlapping` counts
those that do, over all pages.

An outage's `was_shut_down` is true just if the boot that ended has a saved `shutdown` anywhere in
it. So a shutdown that was called off counts too.

### One time for each event
Wherever an event is shown, it has a `best_guess`. **It's only a guess:** the event may have
happened anywhere within its bounds, and with only one, any length of time from it. It's the same in
every query, and nothing is worked out from it.

| The event's bounds | Its `best_guess` |
|-|-|
| Both | Halfway between them, or the earlier millisecond if that falls between two |
| Only `latest` | That bound, or earlier if a halfway guess that has to come after it is earlier |
| Only `earliest` | That bound, or later if a guess that has to come before it is later |
| Neither | `null` |

A guess leaves its one bound just far enough that no receipt is guessed before its send, and no
computer's events are out of order. So a send that's only known to be by 03:00:01, and whose receipt
is guessed at 03:00:00, is guessed at 03:00:00 too. Several events may then share a time.

Lists go by the bounds, so the guesses needn't rise from one line to the next. Nor do they always
show the gaps that uptimes give, and an event that preceded another only because of the `clocks` may
have the later guess.

## Rulings
When you know which evidence is wrong, or when something happened, say so with
`POST /clusters/:id/rulings`. It takes a `kind`, that kind's fields, and a `note` of up to 500 bytes
if you like. It answers 201 with the ruling and its `id`, or 200 if an identical one is saved.

| `kind` | Its other fields | Meaning |
|-|-|-|
| `distrust_clock` | `computer`, and `boot` if you like | Distrust every clock check of that computer or boot, including those posted later |
| `distrust_event` | `event` | Distrust one clock check or receipt |
| `happened_at` | `event`, and `time` and `error_ms` as for a `clock_check` | State when any event happened |

`GET …/rulings` lists them, oldest first, each with the `event_count` that it applies to.
`DELETE …/rulings/:ruling` withdraws one, and so does deleting the event or computer that it names.
Only the owner changes them, and a cluster holds 1,000. They take effect in this order:

1. A distrusted check shows `set_aside` true, and a distrusted receipt is a `disputed_receipt` with
   no send. Their order and uptimes still count.
2. Stated times that can't both be true are all `set_aside`, and reported as `rulings_disagree`.
3. Each clock that can't be true along with the other stated times is set aside, even the service's.
   It's reported once, as `overruled`, with the stated time that it misses by the most.
4. The clocks that are left vote (see NOTES.md). Those that are kept, and the stated times that
   remain, date the timeline.

An event's `rulings` are the ids of those that distrust it or state its time, if there are any.

### Recovering from a 1970 boot
Going on from the example above, nas reboots and posts two checks that say 1970. They outvote its
right one, and drag the failure back to 1969. `/contradictions` shows which boot they came from:

    send $NAS /events '{"events": [
      {"boot": 4, "uptime_ms": 5000, "kind": "clock_check", "time": "1970-01-01T00:00:05Z"},
      {"boot": 4, "uptime_ms": 6000, "kind": "clock_check", "time": "1970-01-01T00:00:06Z"}
    ]}'
    send $TOKEN /clusters/$CLUSTER/contradictions

Distrust that boot's clock, and the right check counts again, however often nas reposts. If the
clock was put right later in that boot, use `distrust_event` on just the wrong checks instead.

    RULING=$(send $TOKEN /clusters/$CLUSTER/rulings \
      '{"kind": "distrust_clock", "computer": "nas", "boot": 4, "note": "woke up in 1970"}' | field id)

If you know when the power came back, say so, to date that boot too:

    send $TOKEN /clusters/$CLUSTER/rulings \
      '{"kind": "happened_at", "event": "nas:4:5000:0", "time": "2026-12-01T04:00:00Z", "error_ms": 60000}'
    send $TOKEN /clusters/$CLUSTER/outages

To take a ruling back:

    curl -sX DELETE 127.0.0.1:8080/clusters/$CLUSTER/rulings/$RULING -H "Authorization: Bearer $TOKEN"

## Managing a cluster
Whoever creates a cluster owns it, and may invite helpers, who can read it but change nothing.

| Request | What it does |
|-|-|
| `POST /join`, `/login`, `/logout`, `DELETE /me` | Accounts, with a `name` and a `password` |
| `POST /clusters`, `GET /clusters` | Creates a cluster, and lists those that you own or help with |
| `PATCH`, `DELETE /clusters/:id` | Changes its `name` or `server_clock_error_ms`, or deletes it |
| `POST …/computers`, `PATCH`, `DELETE …/computers/:name` | Adds, changes or deletes a computer |
| `POST …/computers/:name/key` | Replaces its key |
| `POST`, `DELETE …/invitations` | Makes a `code` for one helper, or withdraws all open codes |
| `POST /invitations/accept` | Joins with a `code` |
| `DELETE …/members/:member` | Removes a helper, who may also do this to leave |
| `DELETE …/events/:event` | Deletes one event. It comes back if its computer posts it again |
| `DELETE …/computers/:name/events?before_boot=&before_uptime_ms=` | Deletes up to 10,000 old events, or fewer if the service's memory or disk is full. Repeat it while `has_more` is true |

The bounds are only as true as three settings. Each millisecond of a computer's uptime may really
be longer or shorter by `drift_ppm` (500) parts in a million, and a reading may be up to `tick_ms`
(10) behind. The service's own clock is evidence too, since an event happened before it was posted.
That clock may be `server_clock_error_ms` (2,000) slow, and `null` stops it from being used.

## Limits

### Size, speed and memory
A cluster holds 200,000 events. Each query works out the whole timeline, which for a full cluster
took under a second, and up to about three with thousands of contradictions. Those hold with 1,000
rulings too. Once a cluster has stated times, stating another or listing the rulings may take as
long as a query. Two kinds of cluster were found to be slower. Some with 100 computers that all
drift and reboot at irregular times took 3 to 7 seconds, and 8 with stated times. A page of 1,000
contradictions took 10, in a cluster that rebooted after each of 98,000 messages.

A full cluster needs about 512 MB of memory to answer one query at a time, and 1 GB for several at
once, or if its texts are as long as they can be. `STET_MEMORY`, as in `STET_MEMORY=1G`, sets how
much the service uses. With 256 MB it still takes the events, but their queries get 507.

### Repeated boot numbers
A repeated boot number merges two boots unnoticed. Their events are mixed by uptime, no outage is
shown between them, and a line that both logged at one uptime may be taken for a repeat.

### Reposting events that have one uptime
Post them in the order that they happened, or a true receipt may be disputed. A line that's logged
twice at one uptime is kept once, unless both copies are in one batch.

When a batch has all that's saved at a boot and uptime, in the saved order, that uptime's events end
up in the batch's order. Saved events keep their ids, their rulings and their order among themselves,
so an id's last number needn't show its place. That has limits:
- If several identical lines could be the saved one, it's the first that fits. The batches [A] and
  [B, A] list B, A, even if the log was A, B, A. Posting that whole puts a new A first, and any
  ruling on the saved one stays with the last.
- A batch that lacks a saved event of that uptime, or has them in another order, settles nothing.
  Its new events go last, unless it's an unbroken run of that uptime's events, and shows that they
  fill a gap that deleted ones left. So [A, C] and [B, A] list A, C, B, and a deleted event that's
  posted again alone goes last.
- No batch can mend saved events that are out of order, such as those that an earlier version
  misplaced. Delete the misplaced ones, and post the log again.

### Resends and deleted senders
A receipt is dated by the first `sent` of its message. If you delete that, the receipts that you
have keep a `send` of `null` until it's posted again, or an earlier one is. But if the first send
was never posted, or was deleted before both the receipt and a resend were posted, the resend passes
for it, and can date the receipt too late. So it's safest to post a resend as a `log`.

If you delete a computer, the receipts that you have from it never pair with the sends of a later
computer of that name. Receipts that are posted afterwards do, so let the others post theirs first.

## What's proved, and what's only tested
What's proved holds for every input, and `stet prove` checks it. What's only tested held for the
inputs that `stet test --scripts` tries.

The proofs about time start from a cluster's lists of events and stated times, and end at the values
that a route puts in its reply. Reading those lists from the store, filtering, paging and writing
the reply are only tested.

**Proved, whatever the evidence**
- Each receipt is paired with the first saved send of its message, unless it's disputed, or its own
  send or sender is known to have been deleted. One that isn't paired may be shown before its send.
- A paired receipt is never listed before its send, and neither of its bounds is earlier than the
  send's. The same goes for an event and its computer's previous one. The order that breaks ties is
  checked on every query.
- Once the service has recorded that a receipt's send was deleted, it never pairs it with a send of a
  later boot or uptime, or with any if the sender was deleted. Keeping that record is only tested.
- An event is listed as preceding another because of their `order` just when a chain of paired
  messages and same-computer steps leads from it to the other.
- Down the list of what preceded an event, `at_least_ms_before` never falls.
- There's an outage wherever a computer's boot number changes, and nowhere else.
- Distrust erases what a check or a receipt says from the evidence, and touches no other event. That
  every query does this first, so that what was distrusted changes no bound, is only tested.
- An event's `earliest` is no earlier than its stated time allows, and its `latest` no later, to the
  millisecond, unless that ruling is reported in a `rulings_disagree`. This leaves out an end of the
  stated time that's outside the years 0000 to 9999.
- An event has a best guess just if it has a bound. With two bounds, the guess is halfway between
  them. With one, it's only tested that the guess is that bound, or as near it as the order allows.
- A guess is never outside its bounds, so long as `earliest` isn't after `latest`. That those two
  never cross, even with wrong evidence, is only tested.
- No event is guessed earlier than one that preceded it because of their `order`.

**Proved, if the evidence is true.** That means all of the cluster's boot numbers, uptimes (within
`drift_ppm` and `tick_ms`) and trusted messages, and each clock and stated time that isn't set aside.
It also means that no receipt is paired with a resend, or with a new computer's send, in place of its
own (see [Limits](#limits)). src/honesty.stet defines it. So while an `uptimes_disagree` or a
`message_loop` is reported, don't count on these for any event of the cluster: its answers are then
only tested.
- Each event happened between its earliest and latest time.
- The number of events that happened in a range is at least `definitely_inside`, and at most that
  plus `possibly_inside`. An event or an outage that's called definitely inside was, and one that's
  called outside was outside. An outage that's said to definitely overlap a range did.
- Whatever is listed as preceding an event came at least `at_least_ms_before` earlier. If that's
  because of the `clocks`, the two weren't simultaneous.
- Each outage began, ended and lasted within its bounds. A computer that's named in a shared outage
  was silent for all of it. Silent means that it has no saved event then, not that it was down.
- A computer's total silence is within its bounds. That the right outages are added up, in their
  order, is only tested.
- If every stated time and every trusted clock was right, none is reported or set aside.

A service whose bounds were all `null` would meet most of those. That an event's are tight is only
tested, and an outage's length may be looser than the uptimes allow.

**Proved of access**
- An event's kind and text, and a cluster's or a computer's settings, can only be opened for the
  cluster's owner, its helpers or one of its computers' keys. This trusts sign-in and the store. It
  doesn't cover computers' names, boots, uptimes or who the helpers are, which are only tested.
- The check that lets an owner or a helper in gives a stranger the same 404, whatever the cluster
  holds. That each route makes it before anything else is only tested.
- Nobody is signed up until the check of the sign-up code has passed, and while a code is set, that
  passes just for that code. Reading the two codes from the setting and the request is only tested.

**Checked on every change:** only the owner changes a cluster, invites, rules or deletes events,
only a computer's own key adds or moves its events, no event or ruling is edited, and deleting an
event leaves no ruling that names it.

**Checked by the compiler:** only src/timeline.stet makes guesses, and only src/history.stet, which
shows an event, may ask it for one. That they change no bound, count or contradiction is only
tested, against a model that works those out with no guesses.

**Only tested.** The first five post made-up histories to the server, and ask its routes.
- With true evidence, bounds, counts, outages, totals and shared outages fit what really happened,
  and nothing is reported. Events stay within their bounds when others are deleted.
- With wrong evidence, every bound, guess and list of what preceded an event is exactly what a slow,
  plain model gets from all the evidence that `/contradictions` doesn't name as set aside.
- The clocks that it names are just those that the rule in NOTES.md picks. A trusted receipt is
  disputed just when it leads to its own send, and uptimes are only set aside if they can't all be
  true.
- With rulings too, the answers are the model's, and each of the four steps sets aside just what it
  should. So two stated times are only reported if they really disagree.
- Withdrawing rulings leaves every query's reply as it was before they were made.
- No event is listed ahead of one that preceded it because of the `clocks`.
- `/preceding` lists no event as nearer than one that it led to.
- Any two computers that were certainly silent together in a range are in one of its shared outages.
- Queries end, and stay fast on full clusters that reboot and drift in several patterns.
- The quicker search that takes over when many uptimes clash sets aside only those that can't all be
  true, and leaves none that can't.
- An event is "possibly" inside a range only when its bounds leave that open.
- An outage is said to definitely overlap a range whenever the rule above says so, and is counted.
- A log that's posted in order and then whole is listed as just that log, and keeps its ids.
- However sends, receipts and computers are added, moved and deleted, each receipt has the `send`
  that plain lists give it, and deleting every event leaves no row behind. Deleting works with a full
  store.
- A contradiction's pages together are all of its events.
- A clock check or a stated time is accepted just if it's in the years 0000 to 9999.
- The sign-up code isn't in the replies to `/join`, or in the log.
- An acknowledged event or ruling survives crashes and disk faults, and a retry doesn't double it.
- No reply to an outsider depends on a cluster's events, computers, rulings or helpers. How long a
  reply takes isn't compared.
