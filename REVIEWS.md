# Reviews
Bugs 1 to 3 and questions 1, 4, 7 and 8 have since been fixed. The owner has settled that the rest
stay as they are, and README.md gives each under "Other limits".

## 2027-01-09, of 31f365d
I ran the built server with `STET_MEMORY=1G`, on the first budget unless another is given. There
was no real browser, so "a browser" is a client that sends a browser's `Accept`.

I tried odd queries, wishes, `Accept` values, titles, ranges and media types; strangers and
responders on staff's routes; repeated and simultaneous writes; an upload cut short; six 50 MB
uploads at once; a resume and 4,800 ceilings across a kill; surges of up to 2,000 browsers a second;
and publishing, deleting, ranking, cutting the budget and stopping the server under load. No data
was lost, no bytes were wrong and nothing panicked. I found two bugs.

### Bug 1. Replacing a notice gives 410 to people who are waiting for a new download
**Input.** `evac` is critical, with a text of 2,000 bytes, and a like version 2 is drafted. 800
browsers a second ask for it. After 15 s, staff publish version 2 and then delete version 1, as
NOTES.md says to when the old one is dangerous.

**Right answer.** Version 2, or a retry time, which for a browser is the page. Rule 3 says "When I
ask for a notice, I get its current version or a time to retry". The notice had a current version
throughout, and these people weren't resuming and hadn't been sent a byte.

**What it did.** 1,306 of them got 410 and `{"error":"edition_gone",…}`, with no `Retry-After` and
no `Refresh`. So their browsers stop on an error, and never get the corrected notice by themselves.

One request is enough. Sixty people begin a critical map of 3,000,000 bytes. After 3 s, ask for a
critical text, and 0.5 s later publish its version 2 and delete its version 1. The reply is that 410.

### Bug 2. A crowd in English shuts out Spanish for five minutes
**Input.** `evac` is critical. It has a map of 3,000,000 bytes and a text of 2,000 in `en`, and a
map of 3,100,000 and a leaflet of 60,000 in `es`. Eight people begin it in `es` while it's quiet,
and read as fast as they're sent it. From 0.3 s later, 800 people a second ask for `en`, and 2 a
second for `es`.

**Right answer.** Some of the Spanish readers keep getting the leaflet. Rule 9 says "a crowd in one
language never shuts out another language of the same notice". Without those first eight people,
43 of 116 Spanish requests got in during the first minute.

**What it did.** From the 30th second to the 300th, all 540 Spanish requests got a retry time, while
about 68,000 English ones got in. It ended when the first maps did, which in that crowd took over
five minutes. Publishing a corrected version didn't help: all 60 requests for it in `es` were refused.

README.md's limit of 8 for "a few" predicts this, but rule 9 makes no such exception.

### For the owner to decide
README.md or NOTES.md names the first four of these, so they may be meant, but each could hurt.

1. **Should a superseded version's downloads keep its correction out?** On a budget of 2,500,000,
   sixty people began a critical map of 3,000,000 bytes, and the budget was then halved. Staff
   published version 2, with only a leaflet of 60,000 bytes. Every request for it, one a second, was
   refused for 174 s, while the link carried the old map. Without the cut, it got in at once.
2. **Should lowering a notice's urgency apply to its downloads under way?** With the same sixty and
   the same cut, staff ranked the map routine. An important text of 900 bytes was still refused for
   174 s. Rule 4 says that a less urgent notice's downloads never fill the queue, but NOTES.md also
   says that a download keeps the urgency that it got in under.
3. **Should a small burst of browsers get `Wait 30s`, with no title?** NOTES.md's open question is
   about heavy surges, but on a small budget it takes few people. Of 200 browsers at once on a budget
   of 125,000, 99 got that. Of 20 at once on 10,000, 12 did. Both are far under the 1,150 callers who
   can wait, and the ticket asks for the page for everyone.
4. **Should a download that hasn't begun still be sent once it's superseded?** A request waited 2 s
   for its first byte, and a new version was published 0.3 s into that. It was sent the old version,
   marked `notice-status: current`.
5. **Should a browser that's still waiting when the server stops retry by itself?** On a budget of
   10,000, with 1,000 browsers waiting for a retry time, I sent SIGTERM. When the time for shutting
   down ran out, 795 got `{"error":"busy"}` with `Retry-After: 1` and no `Refresh`. On the first
   budget, with 2,000 browsers a second, none did.
6. **Should XML keep its type?** An edition uploaded as `application/cap+xml` or as KML is sent as
   `text/plain`, though its resume has the real type. NOTES.md says that only of HTML and scripts.

## 2027-01-09, second review, of 98c3bce
The code is the same as above, and so is the setup. The numbering carries on from there.

I tried clients that give up or hang up; restarts and corrections during a surge; responders in a
surge of 2,750 requests a second; 20,000 notice-languages in use at once; long downloads with wrong,
revoked and staff keys; readers down to 1 KB/s; a 50 MB upload over 400 s; the largest budget;
charsets, cross-site and conditional headers; and 3,000 drafts ahead of the list. For the data, I
tried a second server on one folder, a linked folder, a file-size limit, deleting just before a
kill, and each file cut short, changed or removed. No bytes were wrong and nothing panicked. I found
three bugs.

### Bug 3. In a surge, nobody gets the notice if clients give up after 10 s
**Input.** `evac` is critical, with a map of 3,000,000 bytes and a text of 2,000. 2,000 new people a
second ask for it and obey `Retry-After`, which is the surge that README.md gives as within its
limits. Each hangs up if it has been sent nothing for 10 s, as an app with a read timeout does.

**Right answer.** Some get the text. Rule 8 says "However many are being told to retry, some people
are still getting the notice", with at least a quarter of the share. Its exception is for clients
who stall, and these read all that they were sent.

**What it did.** From the 20th second until I stopped at the 60th, not one byte of the notice was
sent. All 4,482 who weren't told to retry gave up before their first byte, and nearly half of the
share went unused. In a like run, `/status` counted 3,382 as given the lighter edition in 30 s in
which nobody got it.

It also happened with these:
- Only half of those people give up. Notices had 18% of the share.
- 1,200 new people a second give up after 5 s. Nobody got the notice from the 10th second on.
- 1,300 browsers a second ask once, and give up after 10 s. Nobody got it from the 20th second on.
  If they wait instead, about 100 a second get it, after up to 11 s.
- 800 requests a second for `en` hang up at once, and each language has only a text of 2,000 bytes.
  From the 10th second on, 5 of 100 patient readers of `es` got it. Any stranger could do that.

NOTES.md's "A caller who hangs up keeps a turn" predicts this, but rule 8 makes no such exception.

### Bug 4. A restart brings back an edition that there's no room for
**Input.** `evac` is critical, with a map of 3,000,000 bytes, a leaflet of 60,000 and a text of
2,000. `roads` is routine, with a text of 900. Throughout, 21 people a second ask for `evac`, which
steps down to the text, and one a second asks for `roads`. After 60 s, restart the server.

**Right answer.** `evac` stays on the text, as it does with no restart. The leaflet would take
1,270,000 bytes/s of a share of 875,000, and rule 5 says that richer editions come back "only while
there's room".

**What it did.** 15 s after the restart, the history said `restored` and "At 315 requests in 30 s,
leaflet takes 635,376 bytes/s", which is half of the real demand. 125 people were sent the leaflet,
5 requests for `roads` were refused, and after 6 s it was reduced again. It comes back after a kill
too. NOTES.md says that counts of demand don't outlast a restart, but rule 5 makes no such exception.

### Bug 5. A correction in plain text is recorded as `restored`, and loses its ceiling
**Input.** `evac` is as in bug 4, with 100 people a second, and is down to the text. Staff publish
version 2 with only a text of 2,000 bytes, and add its map 20 s later. Demand never changes.

**Right answer.** Nothing is restored, and everyone still gets the text. NOTES.md says that a new
version keeps its notice's ceilings, and there was never room for more (rule 5). That's what happens
if the map is added after 10 s.

**What it did.** 15 s after publishing, the history said `restored`, though the same text was on
offer before and after. When the map was added, 10 people were sent it before it was reduced. With
800 a second, it said `restored` while two in three were being told to retry, and gave as its reason
that "text takes 2,010,939 bytes/s. The share is 875,000 bytes/s".

### For the owner to decide
README.md or NOTES.md allows the first two.

7. **Should one request for a routine file take the map from a critical notice?** `atlas` is routine,
   with one edition of 30,000,000 bytes. A stranger asked for it every 25 s, and hung up at once.
   One person every 2 s asked for a critical notice with a map of 300,000 bytes, which would take 17%
   of the share. For the 100 s that I ran it, 49 of 50 got the text, on an almost idle link.
8. **Should refused requests for a routine file lengthen the wait for a critical notice?** With 400
   people a second asking for a critical text, the median retry time was 20 s, and the longest 37 s.
   With one request for `atlas` every 3 s as well, nearly all refused, they were 150 s and 303 s.
9. **Should the server start on a journal that has been cut short?** I cut `state.1` in half, as an
   unfinished copy of the data folder might. The server logged a line about it, started, and sent
   the superseded version 1. With a changed byte, it refused to start. This is the store's behavior.
