# Notes

## What must always hold
1. **The share.** Within the limits in README.md, all that the public is sent in answer to its
   requests for notices fits in the public's share. That includes headers, refusals and replies to
   callers who have hung up, and refusals on staff's routes to anyone who isn't staff. Staff's own
   requests to those routes never wait for the budget.
2. **Resumes.** When I resume a download, I get the rest of the same file, or a refusal. I never get
   a piece of another file, so the language never changes either.
3. **The current version.** When I ask for a notice, I get its current version or a time to retry.
   I never get an older version because it's lighter or has my language, and never a draft. If it's
   replaced before my download's first byte, I get the new version or a time to retry, or 404 if
   it's withdrawn.
4. **Who gets in.** Urgency comes first, and within that nobody is shut out.
   - A less urgent notice never gets in where a new download of a more urgent one would be turned
     away. That goes for resumes too, and when downloaders stop reading. Nor do its downloads that
     are already under way fill the queue, whatever happens to the budget.
   - A crowd for one notice or language never shuts out another of the same urgency, whatever their
     sizes. Nor do large files shut out plain text of their own urgency.
   - Downloads of a richer edition or a superseded version finish, and however many are under way,
     some people keep getting the current version's lightest edition. But an old version's downloads
     finish even while their streams keep out a less urgent correction.
   - However many are being told to retry, give up or hang up, some who wait are still getting the
     notice, in each language. While the public asks for more than fits, at least a quarter of its
     share carries notices, not counting lists. Within the limits in README.md, that quarter really
     reaches people, so long as they wait 5 s for a first byte.
   - Urgency wins over that quarter while clients stall. For 10 s they can't be told from slow
     readers, and until they're cut off, less urgent notices may be refused even if the link is
     idle. So may large files of their own urgency, except that a few still get in.
5. **Ceilings.** Plain text of any urgency comes before anyone's richer edition.
   - After a surge, richer editions come back one step at a time, and only while new downloads and
     resumes leave room for them. README.md gives two exceptions: a restart, and a correction with
     no richer edition.
   - Resumes that leave room on the link cost nobody an edition.
   - A less urgent notice's resumes never lower my notice's ceiling. If it has no edition of one
     piece in their language, its new downloads never lower that or hold it down either.
6. **Staff.** Only staff change notices or the budget, and what they were told is saved stays saved.
7. **Responders.** Within the limits in README.md, a responder never waits behind the public,
   whatever the public is being told. A flood past those limits is held off upstream.
8. **Languages.** If the current version has my language, I get it in that language or a time to
   retry, however busy the service is. A bad wish never costs me the notice, and asking from a
   browser never changes which edition or language I'm sent.
9. **Retrying.** Requests for a less urgent notice never spread out my retry times. If I leave the
   retry page open, my browser tries again by itself, at the time that the page gave.

## Other rules
### Staff and publishing
- Staff and operators are one role. The server doesn't start if a staff name begins with `responder:`.
- A budget is 10,000 to 100,000,000,000 bytes/s, with 1% to 99% for responders.
- A name is 1 to 80 of a-z, 0-9, `-`, `_` and `.`, and doesn't begin with a dot. A title is 1 to 200
  characters.
- Of two editions in one language, the larger counts as the richer. Of two of one size, the one that
  was uploaded first is sent.
- An edition can be added to a published version, but never replaced. It can't be empty.
- An upload of part of a file gets 400, as does one whose `Content-Type` has over 200 characters.
  One with a `Content-Encoding` gets 415. One with no type is `application/octet-stream`.
- An upload that names a language gets 409 if its version has no main language.
- A version can't be published without an edition in its main language, or after a later one.
- A version has a language once it has an edition in it. So a new draft's `missing_languages` can
  include its main one, and a version with no main language lacks them all.
- Deleting a version stops its downloads at once, and its space on the disk is freed in the
  background. Deleting the current one withdraws the notice (404), and the one before doesn't come
  back.
- The list of notices is in order of name. A page has 50 notices, 50 versions, 200 responders or 100
  entries of the history.

### Downloads and resumes
- Staff, and anyone with a wrong or revoked key, download from the public's share.
- Downloads are sent as `no-store`. The file is named for the notice and the edition, as `evac-map`.
  A whole file is `inline`, and part of one is an `attachment`.
- A `q` is well formed only as HTTP writes it, from 0 to 1 with up to three decimals. A wish with
  any other parameter is skipped. If `?lang=` is repeated, each is a wish, in order.
- A resume of a superseded version says `notice-status: superseded`.
- A resume with no ETag gets 428, one with several ranges gets 400, and one whose edition is unknown
  or deleted gets 410. A range that starts at byte 0 and names no ETag is a new download.
  A HEAD's range is ignored.

### The shares
- Neither audience borrows what the other isn't using. An operator moves the split instead.
- A reply is charged its real size, and up to about 150 bytes more for headers that the library may
  add. Plans for demand take a download's headers as 512 bytes.
- A new budget applies from each download's next piece. Pieces that are already waiting keep the old.
- A short reply is decided when its request arrives, and doesn't change while it waits.
- A caller who hangs up is still answered, with a retry reply that waits with the short replies.
- Replies to unknown paths, wrong methods and malformed requests count against the public's share,
  whoever asked. So does a 408, 503 or 504 on a staff route, since the server can send those without
  knowing the caller. A responder's 403 there counts as the public's too.

### Getting in
- In a long queue, a resume gets a retry time until what's left would get in as a new download.
  It queues at its version's urgency or the current version's, whichever is lower, and as routine
  if the notice is withdrawn. The lightest edition that it's measured against is that of its own
  version and language.
- A download keeps the urgency that it got in under, except that once its version is superseded, its
  later pieces queue no higher than the current version.
- A download counts as under way until it ends, even if it has stalled. A HEAD doesn't.
- The public may hold half of the server's streams for downloads and lists, and another 3/8 for
  short replies. An eighth is left for responders, within the limits in README.md. A list may have
  any stream that a critical notice could.
- A client who reads under about 25 KB/s can look stalled. While there are streams to spare, a
  client may take nothing for 60 s.

### Retry times
- Retry times are spread at random over the time that recent demand would take to clear, which is
  taken as 10 s to 5 minutes. That's the demand for notices at least as urgent as this one is now,
  even for a resume of an older version. For a withdrawn notice's resume, it's all of it.
- A new download whose version is replaced while it waits gets its retry time when its turn comes.
- In `Accept`, `text/html` may have other parameters, such as `charset`. The item is malformed if one
  isn't `name=value`, or if its `q` is repeated or isn't well formed. One good item is enough, even
  beside a `text/html;q=0`.
- The retry page keeps a title's spaces and line breaks. It can't show a NUL, since HTML has none.
- A responder's browser always gets the whole page, since its replies can always wait.

### Demand and ceilings
- A new download counts as demand even if it's refused, or its caller hangs up. A refused resume
  counts only in the status and in retry times. A HEAD, a 304 and the list don't count at all.
- A resume's bytes count at its notice's present urgency, whichever version they're from, and as
  routine if the notice is withdrawn. Its headers count at the size that they're charged.
- A language that has no ceiling doesn't get one until someone asks for a new download in it.
- Ceilings are in bytes. They outlast a restart, and a new version keeps them, language by language.
- A language that a notice gains starts under the lowest ceiling for that audience, with a full 15 s
  to wait. So does a version with no main language that follows one that had it. That start isn't
  in the history, though its rises are.
- A withdrawn notice, or a language that a new version lacks, loses its ceilings and its count of
  requests, and is new if it comes back. Its resumes go on, and their bytes count, but they aren't
  in the status or in retry times.

### The status and the history
- The status has a row for a language while it has a ceiling or recent requests.
- In the status, `retry_for_streams` is the part of `told_to_retry` that the queue would have let in.
- In the history, what "other notices take" leaves out less urgent ones with no edition of one piece.
- The history keeps its newest 100,000 entries. Crowding is summed up every 30 s. While the disk is
  failing, 10,000 entries wait in memory, and any more are only logged.
