# Notes

## What must always hold
1. **The share.** Within the limits in README.md, all that the public is sent in answer to its
   requests for notices fits in the public's share. That includes headers, refusals and replies to
   callers who have hung up, and refusals on staff's routes to anyone who isn't staff. Staff's own
   requests to those routes never wait for the budget.
2. **Resumes.** When I resume a download, I get the rest of the same file, or a refusal. I never get
   a piece of another file, so the language never changes either.
3. **The current version.** When I ask for a notice, I get its current version or a time to retry.
   I never get an older version because it's lighter or has my language, and never a draft. If it's
   replaced before my download's first byte, I get the new version or a time to retry, or 404 if
   it's withdrawn.
4. **Who gets in.** Urgency comes first, and within that nobody is shut out.
   - A less urgent notice never gets in where a new download of a more urgent one would be turned
     away. That goes for resumes too, and when downloaders stop reading. Nor do its downloads that
     are already under way fill the queue, whatever happens to the budget.
   - A crowd for one notice or language never shuts out another of the same urgency, whatever their
     sizes. Nor do large files shut out plain text of their own urgency.
   - Downloads of a richer edition or a superseded version finish, and however many are under way,
     some people keep getting the current version's lightest edition. But an old version's downloads
     finish even while their streams keep out a less urgent correction.
   - However many are being told to retry, give up or hang up, some who wait are still getting the
     notice, in each language. While the public asks for more than fits, at least a quarter of its
     share carries notices, not counting lists. Within the limits in README.md, that quarter really
     reaches people, so long as they wait 5 s for a first byte.
   - Urgency wins over that quarter while clients stall. For 10 s they can't be told from slow
     readers, and until they're cut off, less urgent notices may be refused even if the link is
     idle. So may large files of their own urgency, except that a few still get in.
5. **Ceilings.** Plain text of any urgency comes before anyone's richer edition.
   - After a surge, richer editions come back one step at a time, and only while new downloads and
     resumes leave room for them. README.md gives two exceptions: a restart, and a correction with
     no richer edition.
   - Resumes that leave room on the link cost nobody an edition.
   - A less urgent notice's resumes never lower my notice's ceiling. If it has no edition of one
     piece in their language, its new downloads never lower that or hold it down either.
6. **Staff.** Only staff change notices or the budget, and what they were told is saved stays saved.
7. **Responders.** Within the limits in README.md, a responder never waits behind the public,
   whatever the public is being told. A flood past those limits is held off upstream.
8. **Languages.** If the current version has my language, I get it in that language or a time to
   retry, however busy the service is. A bad wish never costs me the notice, and asking from a
   browser never changes which edition or language I'm sent.
9. **Retrying.** Requests for a less urgent notice never spread out my retry times. If I leave the
   retry page open, my browser tries again by itself, at the time that the page gave.

## Other rules
### Staff and publishing
- Staff and operators are one role. The server doesn't start if a staff name begins with
  `responder:`.
- A budget is 10,000 to 100,000,000,000 bytes/s, with 1% to 99% for responders.
- A name is 1 to 80 of a-z, 0-9, `-`, `_` and `.`, and doesn't begin with a dot. A title is 1 to 200
  characters.
- Of two editions in one language, the larger counts as the richer. Of two of one size, the one that
  was uploaded first is sent.
- An edition can't be empty or replaced. Its name is unique in its version, across languages.
- An upload of part of a file gets 400, as does one whose `Content-Type` has over 200 characters.
  One with a `Content-Encoding` gets 415. One with no type is `application/octet-stream`.
- A version can't be published without an edition in its main language, or after a later one.
- Deleting a version stops its downloads at once, and its space on the disk is freed in the
  background. Deleting the current one withdraws the notice (404), and the one before doesn't come
  back.
- The list of notices is in order of name. A page has 50 notices, 50 versions, 200 responders or 100
  entries of the history.

### Languages
- A tag has up to 35 characters, in parts of 1 to 8 ASCII letters or digits joined by hyphens. Case
  is ignored, and tags are shown in lower case. Titles aren't translated.
- A version with no main language is sent to everyone alike, with no `Content-Language`, and its
  `language` is shown as null. An upload to it that names a language gets 409.
- A version has a language once it has an edition in it. Its `missing_languages` are those that it
  lacks and that the latest earlier published version still stored has, so a new draft's can include
  its main one. They never stop publishing.
- A reader's wishes are each `?lang=`, in order, and then the tags in `Accept-Language`, highest `q`
  first, with ties as written. `*`, `q=0`, a wish with any other parameter and anything malformed
  are skipped. A `q` is well formed only from 0 to 1, with up to three decimals. A resume ignores
  wishes.
- The first wish whose first part matches one of the version's languages gets the language that
  shares the most leading parts with it, and of those the first alphabetically.
- Traditional Chinese is any tag whose first two parts are `zh-Hant`, `zh-TW`, `zh-HK` or `zh-MO`.
  When languages tie for such a wish, the Traditional ones come first. No other script is guessed,
  so with `sr-Cyrl` and `sr-Latn`, a wish for `sr-ME` gets the first alphabetically.
- For load, each language counts as a notice of its own, with its notice's urgency and its own
  sizes. The status's rows and the history's entries give its `language`.

### Downloads and resumes
- Staff, and anyone with a wrong or revoked key, download from the public's share.
- Downloads are sent as `no-store`. The file is named for the notice and the edition, as `evac-map`.
  A whole file is `inline`, and part of one is an `attachment`.
- A resume, or a download that has had a byte, goes on after a new version is published.
- A resume with no ETag gets 428, one with several ranges gets 400, and one whose edition is unknown
  or deleted gets 410. A range that starts at byte 0 and names no ETag is a new download.
  A HEAD's range is ignored.

### The shares
- Neither audience borrows what the other isn't using. An operator moves the split instead.
- A reply is charged its real size, and up to about 150 bytes more for headers that the library may
  add. Plans for demand take a download's headers as 512 bytes.
- A new budget applies from each download's next piece. Pieces that are waiting keep the old one.
- Editions or short replies may use the whole share while the others don't need it.
- The queue is measured in real time. In a flood of short replies each byte takes up to three times
  as long, so the queue holds fewer bytes, and a large file's pieces are smaller.
- A piece that has waited 4.4 s, as it may when a flood begins, goes to the back of the queue once,
  so that turns go to people who haven't given up.
- A caller who hangs up leaves the queue, unless they're in its first 0.1 s. The server still
  answers, with a retry reply that waits with the short replies.
- A short reply is decided when its request arrives, and doesn't change while it waits.
- If the line of short replies is over 0.1 s long, or half of the public's streams for downloads are
  held, lists get a 24th of the share, and the rest get a retry time.
- Replies to unknown paths, wrong methods and malformed requests count against the public's share,
  whoever asked. So does a 408, 503 or 504 on a staff route, since the server can send those without
  knowing the caller. A responder's 403 there counts as the public's too.

### Getting in
- There's room for a richer edition only if it wouldn't spend over 30 s queuing. README.md's limits
  on the queue are halved for a large file, which is one of several pieces.
- For the current version's lightest edition, only its own downloads count toward a crowd. For any
  other, all of that audience's downloads of the notice do, including resumes.
- While there are only a few, the lightest edition gets in under the full limit on the queue,
  whatever its size, and so does a resume of no more bytes. In a crowd, even a file of one piece
  stops 0.1 s short of the limit.
- A crowd is fewer than 8 if that many of its one-piece edition would fill what large files leave of
  the queue. That's 0.3 s for a routine notice, 0.8 s for an important one and 1.8 s for a critical
  one.
- Downloads under way rejoin the queue after each piece. Routine ones may fill 0.6 s of it,
  important ones 1.1 s and critical ones 2.1 s, and any more take turns outside it. A large file
  that's let in as one of a few keeps to that from its first piece, but goes ahead of the others
  while its version is current.
- In a long queue, a resume gets a retry time until what's left would get in as a new download.
  It queues at its version's urgency or the current version's, whichever is lower, and as routine
  if the notice is withdrawn. The lightest edition that it's measured against is that of its own
  version and language.
- A download keeps the urgency that it got in under, except that once its version is superseded, its
  later pieces queue no higher than the current version.
- A download counts as under way until it ends, even if it has stalled. A HEAD doesn't.
- The public may hold half of the server's streams for downloads and lists, and another 3/8 for
  short replies. An eighth is left for responders, within the limits in README.md. A list may have
  any stream that a critical notice could.
- A large file gets in while under 11/16 of the public's streams for downloads are held for a
  routine notice, 13/16 for an important one or 15/16 for a critical one. A file of one piece gets
  4/64 more, or 2/64 in a crowd, and a large file that's let in as one of a few gets 3/64.
- Stalled clients are cut off after 10 s only from 11/16 on, and otherwise have 60 s. One who reads
  under about 25 KB/s can look stalled.

### Retry times
- Retry times are spread at random over the time that recent demand would take to clear, which is
  taken as 10 s to 5 minutes. That's the demand for notices at least as urgent as this one is now,
  even for a resume of an older version. For the list, or a withdrawn notice's resume, it's all of
  it.
- A new download whose version is replaced while it waits gets its retry time when its turn comes.
- The retry page is for a GET of a notice with no `Range`, whose `Accept` names `text/html`, in any
  case, with a `q` above 0 or none. Wildcards don't count. One good item is enough, even beside a
  `text/html;q=0`. An item is skipped if a parameter isn't `name=value`, or if its `q` is repeated
  or isn't well formed.
- The page is a 503 with `no-store`, whose `Refresh` asks for the same address again. It fits a
  phone's screen, has no script and loads nothing else. It counts as any retry time does.
- It shows the current title as text, with its spaces and line breaks, though HTML can't show a NUL.
  Under that it says, in English for everyone, "We're very busy. Keep this page open, and it will
  try again in N seconds."
- `Wait 30s` is plain text, and no larger than the JSON. The public gets it while the line of short
  replies is over 0.5 s long, or has as many bytes as half of the callers who can wait would in
  JSON. That's 0.13 s on the first budget with 1 GB of memory. A responder always gets the page.

### Demand and ceilings
- A new download counts in full, even if it's refused or its caller hangs up. A HEAD, a 304 and the
  list don't count at all.
- A resume counts as one request in the status and in retry times, even if it's refused. For
  ceilings it counts only for the bytes that it was sent in the last 30 s, with its headers as
  charged. Those are taken from the share for notices that are no more urgent than its notice now
  is, which is routine if that's withdrawn. The history gives them.
- A language that has no ceiling doesn't get one until someone asks for a new download in it.
- Ceilings are in bytes. They outlast a restart, and a new version keeps them, language by language.
- A language that a notice gains starts under the lowest ceiling for that audience, with a full 15 s
  to wait. So does a version with no main language that follows one that had it. That start isn't
  in the history, though its rises are.
- A withdrawn notice, or a language that a new version lacks, loses its ceilings and its count of
  requests, and is new if it comes back. Its resumes go on, and their bytes count, but they aren't
  in the status or in retry times.

### The status and the history
- The status has a row for a language while it has a ceiling or recent requests.
- In the status, `retry_for_streams` is the part of `told_to_retry` that the queue would have let
  in.
- In the history, what "other notices take" leaves out less urgent ones with no edition of one
  piece.
- The history keeps its newest 100,000 entries. Crowding is summed up every 30 s. While the disk is
  failing, 10,000 entries wait in memory, and any more are only logged.
