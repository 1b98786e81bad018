# Reviews

## 2027-01-08, of 11a82e2
I found one bug. I found no wrong bound, guess or count, no lost event and no way in for a stranger.

### What I tried
All of it was against the built server.
- 2,800 random histories, half of them with wrong evidence, with rulings and deletions. I checked
  the bounds, guesses, list order and `/preceding` against each other, and the honest ones against
  what really happened.
- The years 0000 and 9999, the largest boots, uptimes, offsets and batches, odd text and bad queries.
- A stranger, a helper and a computer's key on routes that aren't theirs, a closed account's name
  used again, racing posts and invitations, a restart, and a kill while four callers were posting.
- About 250 full clusters, with drifting counters, wrong checks, rulings and the longest names.

### Bug: if uptimes drift a little more than allowed, a full cluster answers no query
**Input.** Two computers ping each other once a minute for 35 days, and each reboots every 96
minutes. Both have `drift_ppm` 0, as in the ticket's cases, but b's counter gains 8 parts in a
million. The other settings are the defaults. These are the 200,000 events, posted 1,000 at a time:

    for k in range(50_000):
        boot, up = k // 96, k % 96 * 60_000
        a.append({"boot": boot, "uptime_ms": up, "kind": "sent", "message": str(k)})
        a.append({"boot": boot, "uptime_ms": up + 2, "kind": "received", "from": "b", "message": str(k)})
        boot, up = (k + 24) // 96, (k + 24) % 96 * 60_000
        up += up * 8 // 1_000_000
        b.append({"boot": boot, "uptime_ms": up, "kind": "received", "from": "a", "message": str(k)})
        b.append({"boot": boot, "uptime_ms": up, "kind": "sent", "message": str(k)})

**The right answer** is the timeline, and about 520 `uptimes_disagree` contradictions. SPEC.md says
that contradictory evidence is reported. README.md gives a full cluster up to three seconds with
thousands of contradictions, and 12 or 25 for the worst, which had 100,000 boots. This has 1,043.

**What it did.** On an idle machine, `/events`, `/preceding`, `/outages`, `/shared-outages` and
`/contradictions` each ran for 30 seconds and gave 504, "the request took too long". `/events` did the
same after a restart. Stating a second time gave 503 after 30 seconds. So the owner has no timeline,
and can't see why. With b's `drift_ppm` changed to 10, the same events take half a second.

| The first … events | 25,000 | 50,000 | 100,000 | 150,000 | 200,000 |
|-|-|-|-|-|-|
| Contradictions | 65 | 130 | 260 | 391 | No answer |
| Seconds for `/events` | 0.6 | 2.3 | 9.4 | 21 | Over 30 |

With four servers running at once, boots of 144 minutes gave 504 too (shifted by 36, not 24), as did
boots of 200 (shifted by 50, and gaining 6 parts). One cluster of three computers with the default
`drift_ppm`, one of which lost 1,003 parts in a million, took 21 seconds.

### For the owner to decide
I saw each of these. All but the last follow README.md or NOTES.md, but could hurt a user. Times are
on 2026-12-01, and unless the service's clock is named, it's off.

1. **Should a send that's deleted and posted again get its receipts back?** a sends m at 1:0, and
   checks 09:00 at 2:0. b receives m at 03:00:01. Delete a's events and a, add a again, and repost
   its log. The receipt is now listed first, with a `send` of `null`, and the send is guessed at
   09:00, six hours after it. Nothing is reported, and a printed log seems to break rule 1. The same
   happens if just the send is deleted and reposted, when it has a resend at the same uptime.
2. **Should a receipt be dated by a send that may not be its own?** If the first send was never
   posted, a resend at 03:10 gives the receipt an `earliest` of 03:09:59.999, though it came earlier.
   A new computer's send does the same to a receipt from the deleted one that's posted late. Nothing
   is reported.
3. **Should guesses follow the uptimes, and `/preceding`?** a's boot is only known to end by 09:00,
   and its send's receipt is guessed at 05:00. The send and a log an hour before it are then both
   guessed at 05:00. In like cases, a log ten minutes after the send was guessed at 09:00, and one
   that `/preceding` puts at least 58 seconds before a failure was guessed four hours after it.
4. **Should the printed log's times rise?** An event that lies from 01:00 to 09:00 is guessed at
   05:00, and is listed after a check at 06:00. The ticket asks for the order to stay.
5. **Should one 1970 check be believed?** With the service's clock on, a checks 1970 in boot 1, and
   fails in boot 2. Nothing contradicts that, so the failure is guessed in July 1998, with no warning.
6. **Should a few wrong checks undate everything?** With the service's clock on, a's only check says
   2099. Both are set aside, so b's events lose their bounds and guesses too. Two 1970 checks likewise
   set aside four right ones. Both cases are reported, and are what rulings are for.
7. **Should a repeated boot number be noticed?** A power cut may lose the counter's last step. The
   two boots are then merged, with no outage or contradiction, and a failure with the same uptime
   and text as before is taken for a repeat. So is a line that's logged twice across two batches.
8. **Should an undated outage have a length?** Messages to and from b show that a was silent for ten
   minutes, and `/preceding` says so, but its `silent_ms` is 0 to `null`.
9. **Should guesses at `SIGNUP_CODE` be limited?** 2,000 wrong ones were answered in under a second.
10. **Should `was_shut_down` allow for later lines?** If a computer logs one line 5 ms after its
    `shutdown`, the outage has `was_shut_down` false, as for a power cut. No page gives this rule.
