# Notes

## Open questions
- **Is it enough that callers who hang up stay within the share up to the limits in README.md?** The
  server library answers even a caller who has gone, with about 190 bytes, and can't be told not to.
  So past 2,800 a second on the first budget, they take the public over its share, as any other
  flood does. Those who wait still get the notice.
- **Should an old version's downloads be cut off to free streams for a less urgent correction?** Over
  1,100 downloads of a critical version, with 1 GB of memory, hold all of the streams that a routine
  one may use. The ticket wants the correction to get in, and those downloads to finish. For now they
  finish, and rule 4 keeps the correction out until enough have. One that's as urgent gets in.

## What must always hold
1. Within the limits in README.md, all that the public is sent in answer to its requests for
   notices, refusals and headers included, fits in the public's share. So do refusals on staff's
   routes to anyone who isn't staff. Staff's own requests to those routes never wait for the budget.
2. When I resume a download, I get the rest of the same file, or a refusal. I never get a piece of
   another file, so the language never changes either.
3. When I ask for a notice, I get its current version or a time to retry. I never get an older
   version because it's lighter or has my language, and never a draft. If it's replaced before my
   download's first byte, I get the new version or a time to retry, or 404 if it's withdrawn.
4. A less urgent notice never gets in where a new download of a more urgent one would be turned away.
   That goes for resumes too, and when downloaders stop reading. Nor do its downloads that are
   already under way fill the queue, whatever happens to the budget.
5. After a surge, richer editions come back one step at a time, and only while there's room.
   README.md gives two exceptions: a restart, and a correction with no richer edition.
6. Only staff change notices or the budget, and what they were told is saved stays saved.
7. Within the limits in README.md, a responder never waits behind the public, whatever the public
   is being told. A flood past those limits is held off upstream.
8. However many are being told to retry, give up or hang up, some who wait are still getting the
   notice, in each language. While the public asks for more than fits, at least a quarter of its
   share carries notices, not counting lists. Within the limits in README.md, that quarter really
   reaches people, so long as they wait 5 s for a first byte.
   Rule 4 wins over this while clients stall. For 10 s they can't be told from slow readers, and
   until they're cut off, less urgent notices may be refused even if the link is idle. So may large
   files of their own urgency, except as rule 9 lets a few in.
9. A crowd for one notice never shuts out another of the same urgency, whatever their sizes, and a
   crowd in one language never shuts out another language of the same notice. Nor do large files
   shut out plain text of their own urgency. However many downloads of a richer edition or a
   superseded version are under way, some people keep getting the current version's lightest
   edition, and those downloads still finish.
10. Resumes that leave room on the link cost nobody an edition, and richer editions don't come back
    while resumes leave no room for them. They never lower a more urgent notice's ceiling.
11. If the current version has my language, I get it in that language or a time to retry, however
    busy the service is. A bad wish never costs me the notice.
12. If I leave the retry page open, my browser tries again by itself, at the time that the page gave.
13. Asking from a browser never changes which edition or language I'm sent.
14. Requests for a less urgent notice never spread out my retry times. If it has no edition of one
    piece in their language, they never lower my notice's ceiling or hold it down. Plain text of any
    urgency still comes before anyone's richer edition.

## Other rules
- Neither audience borrows what the other isn't using. An operator moves the split instead.
- Staff and operators are one role. The server doesn't start if a staff name begins with `responder:`.
- A resume of a superseded version continues, and says `notice-status: superseded`. If the old
  version is dangerous, staff delete it, which stops its downloads at once. Its space on the disk
  is freed in the background.
- Of two editions in one language, the larger counts as the richer.
- An edition can be added to a published version, but never replaced. It can't be empty.
- An upload of part of a file gets 400, and one with a `Content-Encoding` gets 415.
- A version can't be published without an edition in its main language, or after a later one.
- A version has a language once it has an edition in it. So a new draft's `missing_languages` can
  include its main one, and a version with no main language lacks them all.
- An upload that names a language gets 409 if its version has no main language.
- A `q` is well formed only as HTTP writes it, from 0 to 1 with up to three decimals. A wish with
  any other parameter is skipped. If `?lang=` is repeated, each is a wish, in order.
- Deleting the current version withdraws the notice (404), and the one before doesn't come back.
  Its ceilings and its count of requests are forgotten.
- A new version keeps its notice's ceilings, language by language. They're in bytes.
- A language that a notice gains starts under the lowest ceiling that the notice had just before,
  for that audience, with a full 15 s to wait. So does a version with no main language that follows
  one that had it. That start isn't in the history, though its rises are.
- A language that a new version lacks loses its ceilings and its count of requests, and is new if it
  comes back. Its resumes go on, and their bytes count, but like a withdrawn notice's they aren't in
  the status or in retry times.
- A download that has had a byte finishes with its edition, even if a new version is published. So
  does a resume that has been let in. Each keeps the urgency that it got in under, except that once
  its version is superseded, its later pieces queue no higher than the current version.
- A new download whose version is replaced while it waits gets its retry time when its turn comes.
- A resume with no ETag gets 428, one with several ranges gets 400, and one whose edition is unknown
  or deleted gets 410. A range that starts at byte 0 and names no ETag is a new download.
  A HEAD's range is ignored.
- In a long queue, a resume gets a retry time until what's left would get in as a new download.
  It queues at its version's urgency or the current version's, whichever is lower, and as routine
  if the notice is withdrawn. The lightest edition that it's measured against is that of its own
  version and language.
- A download counts as under way until it ends, even if it has stalled. A HEAD doesn't.
- Staff, and anyone with a wrong or revoked key, download from the public's share.
- A reply is charged its real size, and up to about 150 bytes more for headers that the library may add.
  Plans for demand take a download's headers as 512 bytes.
- A new budget applies from each download's next piece. Pieces that are already waiting keep the old.
- A browser gets `Wait 30s` in place of the page whenever pages would take the public over its share.
- Retry times are spread at random over the time that recent demand would take to clear, which is
  taken as 10 s to 5 minutes. That's the demand for notices at least as urgent as this one is now,
  even for a resume of an older version. For the list, or a withdrawn notice's resume, it's all of it.
- In the history, what "other notices take" leaves out less urgent ones with no edition of one piece.
- A retry reply's body is just `{"error":"busy"}`, unless it's to a browser's GET with no `Range`.
- In `Accept`, `text/html` may have other parameters, such as `charset`. The item is malformed if one
  isn't `name=value`, or if its `q` is repeated or isn't well formed. One good item is enough, even
  beside a `text/html;q=0`.
- The retry page keeps a title's spaces and line breaks. It can't show a NUL, since HTML has none.
- A responder's browser always gets the whole page, since its replies can always wait.
- A short reply is decided when its request arrives, and doesn't change while it waits.
- A caller who hangs up leaves the queue, unless they're in its first 0.1 s. The server still
  answers, with a retry reply, and that waits for a turn with the short replies.
- The status counts a download as it's let in, even if it's never sent.
- The public may hold half of the server's streams for downloads and lists, and another 3/8 for
  short replies. An eighth is left for responders, within the limits in README.md.
- While streams are too short for some download to get in, a public client who has taken nothing
  for 10 s is cut off, and can resume. One who reads under about 25 KB/s can look like that.
  Otherwise a client has 60 s.
- Replies to unknown paths, wrong methods and malformed requests count against the public's share,
  whoever asked. So does a 408, 503 or 504 on a staff route, since the server can send those without
  knowing the caller. A responder's 403 there counts as the public's too.
- The list of notices is in order of name. It may have any stream that a critical notice could.
- A new download counts as demand even if it's refused, or its caller hangs up. A refused resume
  counts only in the status and in retry times. A HEAD, a 304 and the list don't count at all.
- A resume's bytes count at its notice's present urgency, whichever version they're from, and as
  routine if the notice is withdrawn. Its headers count at the size that they're charged.
- A language that has no ceiling doesn't get one until someone asks for a new download in it.
- The status has a row for a language while it has a ceiling or recent requests.
- In the status, `retry_for_streams` is the part of `told_to_retry` that the queue would have let in.
- Downloads are sent as `no-store`. HTML and scripts are sent as plain text.
- Ceilings outlast a restart, and counts of demand don't.
- The history keeps its newest 100,000 entries. Crowding is summed up every 30 s. While the disk is
  failing, 10,000 entries wait in memory, and any more are only logged.
- A budget is 10,000 to 100,000,000,000 bytes/s, with 1% to 99% for responders.
- A name is 1 to 80 of a-z, 0-9, `-`, `_` and `.`, and doesn't begin with a dot. A title is 1 to 200
  characters.
