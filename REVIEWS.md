# Reviews
The three bugs below have been fixed, and the owner has answered the questions. README.md and
NOTES.md say what holds today.

## 2027-01-08, of 11a82e2
I found one bug. I found no wrong bound, guess or count, no lost event and no way in for a stranger.

### What I tried
All of it was against the built server.
- 2,800 random histories, half of them with wrong evidence, with rulings and deletions. I checked
  the bounds, guesses, list order and `/preceding` against each other, and the honest ones against
  what really happened.
- The years 0000 and 9999, the largest boots, uptimes, offsets and batches, odd text and bad queries.
- A stranger, a helper and a computer's key on routes that aren't theirs, a closed account's name
  used again, racing posts and invitations, a restart, and a kill while four callers were posting.
- About 250 full clusters, with drifting counters, wrong checks, rulings and the longest names.

### Bug: if uptimes drift a little more than allowed, a full cluster answers no query
**Input.** Two computers ping each other once a minute for 35 days, and each reboots every 96
minutes. Both have `drift_ppm` 0, as in the ticket's cases, but b's counter gains 8 parts in a
million. The other settings are the defaults. These are the 200,000 events, posted 1,000 at a time:

    for k in range(50_000):
        boot, up = k // 96, k % 96 * 60_000
        a.append({"boot": boot, "uptime_ms": up, "kind": "sent", "message": str(k)})
        a.append({"boot": boot, "uptime_ms": up + 2, "kind": "received", "from": "b", "message": str(k)})
        boot, up = (k + 24) // 96, (k + 24) % 96 * 60_000
        up += up * 8 // 1_000_000
        b.append({"boot": boot, "uptime_ms": up, "kind": "received", "from": "a", "message": str(k)})
        b.append({"boot": boot, "uptime_ms": up, "kind": "sent", "message": str(k)})

**The right answer** is the timeline, and about 520 `uptimes_disagree` contradictions. SPEC.md says
that contradictory evidence is reported. README.md gives a full cluster up to three seconds with
thousands of contradictions, and 12 or 25 for the worst, which had 100,000 boots. This has 1,043.

**What it did.** On an idle machine, `/events`, `/preceding`, `/outages`, `/shared-outages` and
`/contradictions` each ran for 30 seconds and gave 504, "the request took too long". `/events` did the
same after a restart. Stating a second time gave 503 after 30 seconds. So the owner has no timeline,
and can't see why. With b's `drift_ppm` changed to 10, the same events take half a second.

| The first … events | 25,000 | 50,000 | 100,000 | 150,000 | 200,000 |
|-|-|-|-|-|-|
| Contradictions | 65 | 130 | 260 | 391 | No answer |
| Seconds for `/events` | 0.6 | 2.3 | 9.4 | 21 | Over 30 |

With four servers running at once, boots of 144 minutes gave 504 too (shifted by 36, not 24), as did
boots of 200 (shifted by 50, and gaining 6 parts). One cluster of three computers with the default
`drift_ppm`, one of which lost 1,003 parts in a million, took 21 seconds.

### For the owner to decide
I saw each of these. All but the last follow README.md or NOTES.md, but could hurt a user. Times are
on 2026-12-01, and unless the service's clock is named, it's off.

1. **Should a send that's deleted and posted again get its receipts back?** a sends m at 1:0, and
   checks 09:00 at 2:0. b receives m at 03:00:01. Delete a's events and a, add a again, and repost
   its log. The receipt is now listed first, with a `send` of `null`, and the send is guessed at
   09:00, six hours after it. Nothing is reported, and a printed log seems to break rule 1. The same
   happens if just the send is deleted and reposted, when it has a resend at the same uptime.
2. **Should a receipt be dated by a send that may not be its own?** If the first send was never
   posted, a resend at 03:10 gives the receipt an `earliest` of 03:09:59.999, though it came earlier.
   A new computer's send does the same to a receipt from the deleted one that's posted late. Nothing
   is reported.
3. **Should guesses follow the uptimes, and `/preceding`?** a's boot is only known to end by 09:00,
   and its send's receipt is guessed at 05:00. The send and a log an hour before it are then both
   guessed at 05:00. In like cases, a log ten minutes after the send was guessed at 09:00, and one
   that `/preceding` puts at least 58 seconds before a failure was guessed four hours after it.
4. **Should the printed log's times rise?** An event that lies from 01:00 to 09:00 is guessed at
   05:00, and is listed after a check at 06:00. The ticket asks for the order to stay.
5. **Should one 1970 check be believed?** With the service's clock on, a checks 1970 in boot 1, and
   fails in boot 2. Nothing contradicts that, so the failure is guessed in July 1998, with no warning.
6. **Should a few wrong checks undate everything?** With the service's clock on, a's only check says
   2099. Both are set aside, so b's events lose their bounds and guesses too. Two 1970 checks likewise
   set aside four right ones. Both cases are reported, and are what rulings are for.
7. **Should a repeated boot number be noticed?** A power cut may lose the counter's last step. The
   two boots are then merged, with no outage or contradiction, and a failure with the same uptime
   and text as before is taken for a repeat. So is a line that's logged twice across two batches.
8. **Should an undated outage have a length?** Messages to and from b show that a was silent for ten
   minutes, and `/preceding` says so, but its `silent_ms` is 0 to `null`.
9. **Should guesses at `SIGNUP_CODE` be limited?** 2,000 wrong ones were answered in under a second.
10. **Should `was_shut_down` allow for later lines?** If a computer logs one line 5 ms after its
    `shutdown`, the outage has `was_shut_down` false, as for a power cut. No page gives this rule.

## 2027-01-08, second review, of 67310e4
I found two more bugs. Both put events that share a boot and an uptime out of order. The code hasn't
changed since the review above, so its bug is still open.

### What I tried
All of it was against the built server, and showed nothing but what's below.
- Every log of up to four lines with three texts at one uptime, split into batches in every way, and
  then posted again whole. Of those 777, 186 ended out of order, all with a repeated line (bug 1).
- Upgrading data from 6e0988b, cd40d07 and a7c05ce, with deleted sends and an open invitation.
- The journal cut short, changed, removed, replaced while in use, reached through a link, and opened
  by a second server. Each time, the service had every event or refused to start.
- Deleting a full cluster's events with the longest texts, and deleting while slowed five times.
  Deleting, replacing a key and removing a helper with memory full. Up to 30 queries at once.
- The quotas on clusters, computers, helpers and rulings, and closing an account that's at them all.
  Partial `PATCH`es, idempotency keys, names such as `null`, `007` and `key`, and times in nanoseconds.
- 256 full clusters of 3 to 100 computers, in rings, stars, chains and broadcasts, with messages up
  to hours late. No query took over three seconds. Where the clocks were right, I checked 1,000
  events of each against what really happened. I also timed boot counters that stick or go back.
- Pages of 1,000 contradictions. One took 10 seconds, where README.md gives three, but it needed a
  reboot after each of 98,000 messages, so I don't count it. With one every 96 minutes, it took 1.7.

I didn't try setting the service's own clock back.

### Bug 1: posting a log again can put a repeated line after events that came later
**Input.** Computer a has `tick_ms` 1000, and the other settings are the defaults. On 2026-12-01, it
logs the same failure at 03:00:00.100 and 03:00:00.200, and checks its clock at 03:00:00.900:

    F = {"boot": 1, "uptime_ms": 9000, "kind": "failure", "text": "I/O error"}
    K = {"boot": 1, "uptime_ms": 9000, "kind": "clock_check", "time": "2026-12-01T03:00:00.900Z", "error_ms": 0}

It posts each as it happens, in the batches `[F]`, `[F]` and `[K]`. Then, as it might after a power
cut, it posts its whole log again: `[F, F, K]`. Nothing is deleted.

**The right answer** has both failures before the check, with a `latest` of 03:00:00.900, which is
what the last batch gives by itself. The evidence is true, and was posted in the order that it
happened, both times. SPEC.md says that events within one boot keep their order, and README.md that
posting an event again is harmless. See also rules 2, 3 and 4 in NOTES.md.

**What it did.** The last batch got the ties 0, 2 and 1, and no contradiction is reported.
- `/events` lists a failure, the check, and then the other failure.
- That failure lies from 03:00:00.900 to 03:00:01.901, though it happened at 03:00:00.200.
- `/events?kind=failure&from=2026-12-01T03:00:00.500Z` has `definitely_inside` 1. Neither was inside.
- `/events/a:1:9000:2/preceding` says that the check came before it, because of their `order`.

The batches `[F]`, `[F, K]` and `[F, F, K]` do the same. With the default `tick_ms`, and the log
"remounting read-only" in place of K, the remount is said to have preceded the error that caused it.

### Bug 2: a deleted event can come back after a later one of its own batch
**Input.** All settings are the defaults. a asks b something, and is answered within one tick:

    Q = {"boot": 1, "uptime_ms": 5, "kind": "sent", "message": "q"}
    R = {"boot": 1, "uptime_ms": 5, "kind": "received", "from": "b", "message": "r"}

b posts its receipt of q and then its send of r, both at uptime 70 of boot 1. a posts `[Q]`, and the
owner deletes `a:1:5:0`. a posts `[R]`, and then its whole log, `[Q, R]`. It's rarer than bug 1, since
the deletion has to fall between two batches that split an uptime.

**The right answer** is Q before R, with both receipts paired and nothing reported. NOTES.md says
that a deleted event goes last "unless its batch has a later one of those, which shows where it was",
and this batch has one.

**What it did.** The last batch got the ties 1 and 0, so the answer is listed before the question.
`/contradictions` reports a `message_loop` that never happened, and both true receipts are shown as
`disputed_receipt`. Deleting Q again and posting `[Q, R]` gives the same ties. It's the same if Q is
first deleted by `before_boot`.

### For the owner to decide
I saw each of these, and no page rules them out. They go on from the ten above.

11. **Should a deleted event that's posted again alone go last?** NOTES.md says that it does. With Q
    and R both saved, delete Q, and let a repost them one at a time, as it first did. That gives the
    same false `message_loop` as bug 2.
12. **Should a mistyped query be refused?** `/events?form=2030-01-01T00:00:00Z` counts every event
    as definitely inside, and a `computer` that doesn't exist gives no events. Both answer 200,
    though a mistyped field of an event gets 400.
13. **Should README.md say how much memory a full cluster needs?** With `STET_MEMORY=256M`, as on a
    small computer, 200,000 short events are accepted, but `/events` then gives 507. With 512M, two
    of three queries at once were refused. With 1G, twelve at once were answered.
