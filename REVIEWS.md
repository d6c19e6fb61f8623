# Reviews

## 2027-01-09, of 31f365d
I ran the built server with `STET_MEMORY=1G`, on the first budget unless another is given. There
was no real browser, so "a browser" is a client that sends a browser's `Accept`.

I tried odd queries, wishes, `Accept` values, titles, ranges and media types; strangers and
responders on staff's routes; repeated and simultaneous writes; an upload cut short; six 50 MB
uploads at once; a resume and 4,800 ceilings across a kill; surges of up to 2,000 browsers a second;
and publishing, deleting, ranking, cutting the budget and stopping the server under load. No data
was lost, no bytes were wrong and nothing panicked. I found two bugs.

### Bug 1. Replacing a notice gives 410 to people who are waiting for a new download
**Input.** `evac` is critical, with a text of 2,000 bytes, and a like version 2 is drafted. 800
browsers a second ask for it. After 15 s, staff publish version 2 and then delete version 1, as
NOTES.md says to when the old one is dangerous.

**Right answer.** Version 2, or a retry time, which for a browser is the page. Rule 3 says "When I
ask for a notice, I get its current version or a time to retry". The notice had a current version
throughout, and these people weren't resuming and hadn't been sent a byte.

**What it did.** 1,306 of them got 410 and `{"error":"edition_gone",…}`, with no `Retry-After` and
no `Refresh`. So their browsers stop on an error, and never get the corrected notice by themselves.

One request is enough. Sixty people begin a critical map of 3,000,000 bytes. After 3 s, ask for a
critical text, and 0.5 s later publish its version 2 and delete its version 1. The reply is that 410.

### Bug 2. A crowd in English shuts out Spanish for five minutes
**Input.** `evac` is critical. It has a map of 3,000,000 bytes and a text of 2,000 in `en`, and a
map of 3,100,000 and a leaflet of 60,000 in `es`. Eight people begin it in `es` while it's quiet,
and read as fast as they're sent it. From 0.3 s later, 800 people a second ask for `en`, and 2 a
second for `es`.

**Right answer.** Some of the Spanish readers keep getting the leaflet. Rule 9 says "a crowd in one
language never shuts out another language of the same notice". Without those first eight people,
43 of 116 Spanish requests got in during the first minute.

**What it did.** From the 30th second to the 300th, all 540 Spanish requests got a retry time, while
about 68,000 English ones got in. It ended when the first maps did, which in that crowd took over
five minutes. Publishing a corrected version didn't help: all 60 requests for it in `es` were refused.

README.md's limit of 8 for "a few" predicts this, but rule 9 makes no such exception.

### For the owner to decide
README.md or NOTES.md names the first four of these, so they may be meant, but each could hurt.

1. **Should a superseded version's downloads keep its correction out?** On a budget of 2,500,000,
   sixty people began a critical map of 3,000,000 bytes, and the budget was then halved. Staff
   published version 2, with only a leaflet of 60,000 bytes. Every request for it, one a second, was
   refused for 174 s, while the link carried the old map. Without the cut, it got in at once.
2. **Should lowering a notice's urgency apply to its downloads under way?** With the same sixty and
   the same cut, staff ranked the map routine. An important text of 900 bytes was still refused for
   174 s. Rule 4 says that a less urgent notice's downloads never fill the queue, but NOTES.md also
   says that a download keeps the urgency that it got in under.
3. **Should a small burst of browsers get `Wait 30s`, with no title?** NOTES.md's open question is
   about heavy surges, but on a small budget it takes few people. Of 200 browsers at once on a budget
   of 125,000, 99 got that. Of 20 at once on 10,000, 12 did. Both are far under the 1,150 callers who
   can wait, and the ticket asks for the page for everyone.
4. **Should a download that hasn't begun still be sent once it's superseded?** A request waited 2 s
   for its first byte, and a new version was published 0.3 s into that. It was sent the old version,
   marked `notice-status: current`.
5. **Should a browser that's still waiting when the server stops retry by itself?** On a budget of
   10,000, with 1,000 browsers waiting for a retry time, I sent SIGTERM. When the time for shutting
   down ran out, 795 got `{"error":"busy"}` with `Retry-After: 1` and no `Refresh`. On the first
   budget, with 2,000 browsers a second, none did.
6. **Should XML keep its type?** An edition uploaded as `application/cap+xml` or as KML is sent as
   `text/plain`, though its resume has the real type. NOTES.md says that only of HTML and scripts.
