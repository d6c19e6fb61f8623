# Downloads During a Disaster

An HTTP file service for emergency notices. Staff upload each notice in several editions and
languages. The service splits a byte budget between responders and the public, and sends each
download in its reader's language, at the pace of its share. When demand outgrows a share, it steps
down to lighter editions and then to retry times, the least urgent notices first. It steps back up
slowly, and records what it did and why.

## Running it
`stet build` writes the program to tmp/main.

    export TOKEN=$(head -c 24 /dev/urandom | base64)
    STAFF_TOKENS=sam:$TOKEN tmp/main &

`STAFF_TOKENS` is a comma-separated list of name:token pairs. `HOST` (127.0.0.1), `PORT` (8080) and
`DATA` (data) say where it listens and saves. In public, put TLS in front of it and set `HOSTS` to
its names. A proxy there mustn't cache downloads. Allow 1 GB of memory, since the largest upload
takes about 400 MB while it's saved, and 12,000 open files (`ulimit -Hn`). A data folder from
before languages is upgraded as it's opened, so going back to an earlier build takes a backup.

    staff() { curl -sS -w '\n' -H "Authorization: Bearer $TOKEN" "127.0.0.1:8080$@"; }
    echo 'Leave the valley by the north road.' > flood.txt
    echo 'Salga del valle por el norte.' > es.txt
    head -c 300000 /dev/urandom > map.pdf

    staff /budget -X PUT --json '{"bytes_per_second": 1000000, "responder_percent": 30}'
    staff /notices/flood/versions --json '{"title": "Go now", "urgency": "critical", "language": "en"}'
    staff /notices/flood/versions/1/editions/map.pdf -T map.pdf -H 'Content-Type: application/pdf'
    staff /notices/flood/versions/1/editions/text.txt -T flood.txt -H 'Content-Type: text/plain'
    staff /notices/flood/versions/1/publish -X POST
    staff /notices/flood/versions/1/editions/es.txt -T es.txt -H 'Content-Type: text/plain' \
      -H 'Content-Language: es'
    staff /responders --json '{"name": "engine-7"}'    # Its key is shown only this once.

    curl -sS 127.0.0.1:8080/notices/flood -H 'Accept-Language: es-MX, en;q=0.8'

    # Download part of the notice, and then resume it.
    ETAG=$(curl -sS 127.0.0.1:8080/notices/flood -r 0-999 -o got -w '%header{etag}')
    curl -sS 127.0.0.1:8080/notices/flood -C - -H "If-Range: $ETAG" -o got

    staff /status
    staff /history

## Routes
| Who | Route | What it does |
|-|-|-|
| Anyone | `GET /notices` | Lists the current notices, each with its `languages`, the main one first |
| Anyone | `GET /notices/:name` | Sends an edition, or 503 with `Retry-After`, which for a browser is a page |
| Staff | `GET`, `POST /notices/:name/versions` | Lists versions, or drafts one with a `title`, an `urgency` (`routine`, `important` or `critical`) and, if you like, a main `language` |
| Staff | `PUT …/versions/:number/editions/:edition` | Adds a file of up to 50 MB, in its `Content-Language` or else the main one. A version may have 16 in a language, and 64 files and 800 MB in all |
| Staff | `POST …/versions/:number/publish` | Makes it current, and supersedes the last |
| Staff | `PATCH`, `DELETE …/versions/:number` | Changes its `urgency`, or deletes it |
| Staff | `GET`, `POST /responders`, `DELETE /responders/:name` | Lists, issues and revokes keys |
| Staff | `GET`, `PUT /budget` | At first it's 1,250,000 bytes/s, with 30% for responders |
| Staff | `GET /status` | What's on offer now, and how the last 30 s of requests were answered |
| Staff | `GET /history` | Each reduction, restoration and spell of crowding, with its reason |
| Anyone | `GET /healthz` | Says that the server is up |

A responder sends their key as a bearer token. A download's `notice-version`, `notice-status`,
`notice-edition` and `notice-share` headers say what was sent, and from whose share. To resume,
send `Range`, with the download's `ETag` as `If-Range` or `If-Match`. A list that has more gives
`next`, to pass as `?from=`.

## Languages
A tag has up to 35 characters, in parts of 1 to 8 ASCII letters or digits joined by hyphens. Case is
ignored, and tags are shown in lower case. Titles aren't translated.

**Staff** may add translations after publishing. An edition's name is unique in its version, across
languages. A version's `missing_languages` are those that it lacks and that the latest earlier
published version still stored has. They never stop publishing. A version with no main language is
sent to everyone alike, with no `Content-Language`, and its `language` is shown as null.

**A reader's wishes** are `?lang=`, and then the tags in `Accept-Language`, highest `q` first, with
ties as written. `*`, `q=0` and anything malformed are skipped. The first wish whose first part
matches one of the current version's languages gets the language that shares the most leading parts
with it, and of those the first alphabetically. If none matches, the reader gets the main language.
That's settled before load is looked at. A resume ignores wishes. `Content-Language` says what was
sent.

**Traditional Chinese** is any tag whose first two parts are `zh-Hant`, `zh-TW`, `zh-HK` or `zh-MO`.
When languages tie for such a wish, the Traditional ones come first. No other script is guessed, so
with `sr-Cyrl` and `sr-Latn`, a wish for `sr-ME` gets the first alphabetically.

**Each language counts as a notice of its own** in all that follows, with its notice's urgency and
its own sizes. The status's rows and the history's entries give its `language`. One that a notice
gains starts under the lowest ceiling that the notice then had, and rises as usual.

## The retry page
A browser that's told to retry gets a small page in place of `{"error":"busy"}`. That's for a GET of
a notice with no `Range`, from the public or a responder, whose `Accept` names `text/html`, in any
case, with a `q` above 0 or none. Wildcards don't count, and a malformed item is skipped.

The page shows the current version's title as text, and under it, in English for everyone:

> We're very busy. Keep this page open, and it will try again in N seconds.

It's still a 503 with `no-store` and `Retry-After`. Its `Refresh` header has the same N, so the
browser asks for the same address again. It fits a phone's screen, has no script and loads nothing
else. It counts in the status and the history as any retry time does.

**When pages don't fit in the public's share,** those that do are sent, and the other browsers get
just `Wait 30s`, with their own N, in plain text. That has `Refresh` too, and is no larger than the
JSON. It's sent while the line of short replies is over 0.5 s long, or has as many bytes as half of
the waiting callers below would in JSON, which is 0.13 s on the first budget with 1 GB of memory.

## How it decides
- **Pace** (src/link.stet). Every reply to a GET or HEAD of `/notices` or `/notices/:name` books
  time in its audience's lane, headers included, and waits its turn, a piece at a time. Responders
  and the public have separate lanes.
- **Short replies,** which have no edition or list in them, wait in a line of their own. Either line
  may use the whole lane, and while both are waiting, editions get a third.
- **The queue** (src/queue.stet) is of pieces of editions, and is measured in real time. In a flood
  of short replies each byte takes up to three times as long, so the queue holds fewer bytes, and a
  large file's pieces are smaller. Only its first 0.1 s have booked their turns, so a caller who
  hangs up further back costs only a retry reply. A piece that has waited 4.4 s, as it may when a
  flood begins, goes to the back once, so that turns go to people who haven't given up.
- **Lists** (src/listing.stet) wait with the short replies. If that line is over 0.1 s long, or half
  of the streams below are held, lists get a 24th of the share, and the rest get a retry time.
- **Demand** (src/demand.stet, plan.stet, ceiling.stet). Every second, each share is divided among
  the new downloads that were asked for in the last 30 s, each in full. A notice whose edition no
  longer fits gets a lower ceiling at once. It rises by one edition after each 15 s in which that
  would fit in 75% of the share. Plain text of any urgency comes before anyone's richer edition, but
  a notice with no edition of one piece doesn't count against a more urgent one.
- **Retry times** are spread by the demand for notices at least as urgent as the one asked for. The
  list's go by all of it.
- **Resumes** count only for the bytes that they were sent in those 30 s, headers included. Those
  are taken from the share for their own notice and for any that's no more urgent, and the history
  gives them. The status and retry times count each resume as one request.
- **Each request** (src/choice.stet) gets the richest edition under the ceiling that wouldn't spend
  over 30 s queuing, or else the lightest. It gets a retry time if the lane's queue is over 1 s for
  a routine notice, 2 s for an important one or 4 s for a critical one. Those limits are halved for
  a file of more than one piece, which is 50 ms of the share or 64 KiB, whichever is less.
- **A few** is fewer than 8 downloads under way for that audience, counting resumes. For the current
  version's lightest edition, only its own count. For any other, all of the notice's do. While there
  are only a few, the lightest edition gets in under the full limit on the queue, whatever its size,
  and so does a resume of no more bytes than that. With 8 or more there's a crowd, and even plain
  text stops 0.1 s short of the limit, to leave room for others. It takes fewer than 8 if that many
  of its one-piece edition would fill what large files leave of the queue, which is 0.3 s for a
  routine notice, 0.8 s for an important one and 1.8 s for a critical one.
- **Downloads under way** rejoin the queue after each piece. Routine ones may fill 0.6 s of it,
  important ones 1.1 s and critical ones 2.1 s, and any more take turns outside it. A large file
  that's let in as one of a few keeps to that from its first piece, but goes ahead of the others
  while its version is current. A superseded version ranks no higher than the current one.
- **A correction.** A new download whose version is superseded or deleted before its first byte gets
  a retry time, or 404 if the notice is withdrawn. Resumes, and downloads that have had a byte, go
  on unless their version is deleted.
- **Streams** (src/streams.stet). A download holds one until its client has read it, and the public
  has 1,536 with 1 GB of memory. A file of several pieces gets in while under 11/16 of those are
  held for a routine notice, 13/16 for an important one or 15/16 for a critical one. A file of one
  piece gets 4/64 more, or 2/64 if its notice has a crowd, and a large file that's let in as one of
  a few gets 3/64. Past its limit, a request steps down or gets a retry time. From 11/16 on, a
  client who has taken nothing for 10 s is cut off, and can resume.

## Limits to plan by
All that the public is sent for its requests for notices fits in its share, as long as the server
can keep its short replies waiting. slow/limits.py measured these, on four cores with
`STET_MEMORY=1G`.

**Waiting callers: 1,150,** on any budget, besides those who are downloading. It's 3/8 of the
server's streams, so it grows with memory, as long as there are about ten open files for each
caller.

**Apps must wait 5 s for a first byte.** While those who do ask for more than fits, at least a
quarter of the share reaches them as notices. In slow/missed.py's surges it's about 30% or more. When a
flood begins, some who are already queued wait longer, up to about 15 s. An app that gives up in
under 5 s may never get the notice in a surge. Callers who hang up count among the requests below,
and one costs as much as a reader if that's in the last moment before their first byte, or if the
server library doesn't notice it, which happened to 1 in 250 who hung up at once.

**Requests a second,** on the first budget, with the notices' third in use. A higher rate holds
until the callers who are waiting reach that limit. These scale with the public's share.

| The public is mostly getting | Requests a second |
|-|-|
| Retry times | 2,800. A surge of 2,000 new people a second who obey `Retry-After` made 2,630 for its first 40 s |
| Retry times, in browsers | 2,800 too. All of them get the page up to 1,100, or 350 with the largest title. At 2,800, 1 in 50 does, or fewer with a long title |
| Lists, and retry times for them | 2,600, or 2,000 if a page has 50 notices with 64 of the longest tags each |
| 404s | 1,900 |
| Answers to HEAD | 1,000, even with the longest tag, or about half that if names have 80 characters |

A page takes about 490 bytes and its title, or 1,700 at most. So browsers fill the line of short
replies sooner than other clients do, which leaves editions their third and lists their 24th.

**Past the limits,** a short reply that can't wait is sent at once, and the public goes over its
share. Each extra retry reply is about 190 bytes. 5,000 requests a second were sent 137% of the
share, and 4,000 clients that asked again at once were sent about 700%. Notices keep their third, and
responders keep their lane, but a real link would be full. If thousands of clients also leave their
replies unread, a responder can wait a few seconds for a stream. Hold such a flood off upstream.

**Unknown paths and malformed requests** are answered at once too, as is a doubled slash, with a
redirect, and any refusal on a staff route to a caller who isn't staff. They're counted against the
public's share, so that other replies make room, until a second's worth of short replies is waiting.
The share held with 1,900 a second for an unknown path, or for `/status` with no token, in place of
the 404s above.

**Outside the budget:** staff's own requests to their routes, `/healthz`, and TCP and TLS overhead.
Anyone can call `/healthz`, so keep it from the public at the proxy. Set the budget below the link's
real speed.

## Other limits
- **A restart can lift a ceiling early.** Counts of demand begin again, so 15 s after a restart in a
  surge, an edition may come back on half of the real count. It's reduced again within 15 s.
- **So can a correction that has only text.** After 15 s its ceiling is lifted, and the history says
  `restored`, even in a surge. A map that's added later is sent until a review reduces it, so upload
  the map before you publish.
- **Lowering the current version's urgency doesn't apply to its downloads under way.** They can keep
  out a notice that now ranks higher, for as long as they take. To stop them, delete the version.
- **An old version's downloads keep their streams.** Over 1,100 critical ones, with 1 GB of memory,
  keep out a routine correction until enough have ended, and over 1,300 an important one.
- **A small burst of browsers can get `Wait 30s`,** with no title, on a small budget. About half of
  200 at once did on a budget of 125,000, and of 20 at once on 10,000.
- **A browser that's still waiting when the server stops** may get `{"error":"busy"}` with no
  `Refresh`, and then doesn't retry by itself.
- **XML is sent as `text/plain`,** as HTML and scripts are. That includes CAP and KML, though their
  resumes have the real type.
- **The server starts on a journal that has been cut short,** as by an unfinished copy of the data
  folder. It logs a line, and may then send a superseded version as current.
- **The status counts a download as it's let in,** even if its caller then gives up, or is told to
  retry because of a correction.

## What's proved, and what's tested
The numbers are those of the rules in NOTES.md. Each item says which part of its rule is proved.
The proofs trust the server library and the store, and don't rule out a panic. They cover each
decision as it's made, and don't promise that a request which was let in will be served.

**Proved**
- **The share (1, 7).** The turns that the public books and gets in any period fit in its share
  of that period plus 0.1 s. Each goes by the budget that was saved when it joined the queue. The
  public's turns never change a responder's, and responders get at least their percentage.
- **Waiting (1).** Each piece of a download or a list is sent only after a turn that covers its
  size, and the first piece's turn covers what was counted for the headers. Short replies and
  failures on those two routes wait for a turn too. The exceptions are a reply to the public when
  too many are already waiting, and a failure whose wait is cut short, as at a shutdown.
- **Whose share (1, 7).** Those two routes use the responders' share for a caller who is signed in
  as a responder, and the public's for anyone else, even when the request fails. The limits on the
  public's streams never turn a responder away, though the library has its own limit on all streams.
- **The right bytes (2, 3).** A resume is sent the edition whose ETag it gave. A new download is
  sent an edition of the current version, and only if that's still current once its first piece is
  ready to go. Neither is ever a draft's. The reply has that edition's ETag, and just the stored
  bytes that were asked for, in order, unless the download fails. No route can move a notice back to
  an older version, or replace an edition.
- **The reader's language (2, 8).** Load never changes which language a new download is in. If the
  current version has the reader's first wish, it's that one. A download or a resume gives its
  edition's language in `Content-Language`, and is judged by the downloads under way in that language.
- **Urgency (4).** A new download is never turned away by a load at which a less urgent notice could
  be begun or resumed. Nothing is sent that the limits refuse, and a new download is turned away
  on arrival only if they refuse it or its stream has just been taken. The limits leave streams and
  room in the queue for each more urgent notice, going by the urgency that each download got in
  under. With no load and no ceiling, the richest edition is chosen.
- **Equal urgency (4), while only a few are downloading a notice's lightest edition.** It gets in
  wherever an equally urgent notice with a crowd would, whatever their sizes, with 0.1 s of queue
  and a 64th of the streams to spare. The number of downloads of its other editions and versions
  never gets it turned away, though the queue and the streams that they fill can. A resume of no
  more bytes gets in too while it's one of a few. A richer edition of several pieces gets no such
  help. The limits also leave plain text some streams and some of the queue, which large files of
  its urgency can't take.
- **The plan (5).** A notice is planned a richer edition only if that fits the share beside
  the editions and resumes of notices that are at least as urgent, and the lightest editions of less
  urgent ones that aren't marked as large. It goes without only if it wouldn't fit beside those.
- **Ceilings (5).** A review lowers a ceiling to what was planned, and no further. A ceiling rises
  by one edition at a time, and only after 15 calm reviews in a row. It always rises after 15 in a
  row with room for a richer edition. When ceilings are carried over, a language that stays keeps
  its own, and a new one starts under the lowest.
- **Staff (6).** Every route that writes is for staff only.
- **Notices' third (4).** However many short replies and lists are waiting, editions get a third of
  the share, or all that they have booked if that's less. None of it is left idle while a reply is
  waiting for a turn that it has booked.
- **The retry page (9).** When the service turns away a request that it found to want a page, the
  reply has `Refresh` and `Retry-After` with the same number, however busy the service is. If there's
  room for a page, one is made with that number and the current title. That doesn't cover a request
  that fails while it waits, as at a shutdown, which gets no `Refresh`.

**Checked on every change:** only staff change notices, keys or the budget, an edition's bytes are
never rewritten, and no change removes over 4 MB of them.

**Only tested**
- That publishing makes a version the current one, and that deleting it withdraws it.
- That streams are left for responders.
- That headers are counted at no less than their real size, and that replies which the library makes
  outside those routes, as after a hang-up, are counted.
- That a refusal on a staff route comes at once, and is counted unless it's to staff.
- Which key or token belongs to whom, reading a request's tag and range, cutting an upload into
  stored chunks, and the `notice-*` headers.
- Reading a request's wishes, and which language it gets if the version doesn't have exactly its
  first. The limits on a version, `missing_languages`, and opening a folder from before languages.
- That a download holds its stream until it ends, that it keeps to its urgency's part of the queue,
  that a stalled one is cut off, and that a resume is ranked against its notice's current version.
- Counting a notice's downloads under way, and that a crowd really leaves that room for a few.
- That some get the current lightest edition beside any number of other downloads, and those finish.
- That a quarter of the share reaches people who wait 5 s. It may not while clients stall (rule 4).
  That the queue keeps its order and its length in real time, and that those who hang up leave it.
- That a download whose version is replaced while it waits gets a retry time or 404.
- Marking a notice as large for the plan, and which demand a retry time goes by (rules 5 and 9).
- Counting demand and resumed bytes, the numbers that a review gives the plan and the ceilings, that
  a request is given its own ceiling, that ceilings are carried over whenever a notice's languages
  change, and that notices of equal urgency climb together.
- Which requests want a page, when there's room for one, what its HTML says, that it's sent as the
  reply's body, and that `Accept` never changes the edition or the language (rule 8). No real
  browser has been tried, so how the page looks and that it refreshes rest on the HTML standard.
- Which lists get in, retry times, the status and the history; and crashes, power failures and a
  full disk.

test/load.py tries the built server with a 50 MB edition, a flood and 900 stalled clients.
test/stall.py has 2,000 clients stall on a routine notice while others read.
test/surge.py counts the bytes that it sends in a surge, and to callers who hang up.
test/withdraw.py deletes the largest version, which takes 800 MB of disk.
test/languages.py tries a page of notices in 64 languages each, and 32 KB of wishes.
test/browsers.py tries the largest retry page, 32 KB of `Accept`, and more browsers than pages fit.
test/upgrade.py opens a data folder from before languages.
slow/crowds.py, which the gate doesn't run, sends two crowds at once on the first budget.
slow/missed.py, which it doesn't run either, has people give up, hang up and wait through a
correction, beside other people's maps and a routine atlas.
