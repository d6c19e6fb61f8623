# Downloads During a Disaster

This HTTP service keeps emergency notices reaching people when far more of them ask than the
agency's link can carry. Staff publish each notice in numbered *versions*, and rank its urgency. A
version has several *editions*, from a detailed map down to plain text, in one or more languages.

An operator sets a budget in bytes a second, which is split into one *share* for responders and one
for the public. When demand outgrows a share, the service sends lighter editions, and then tells
people when to retry, beginning with the least urgent notices. It brings the richer editions back
slowly, and records what it did and why.

## Running it
This builds and starts the server, publishes a notice and downloads it. Run it in bash from the
project's folder, with curl 7.84 or later.

    stet build
    export TOKEN=$(head -c 24 /dev/urandom | base64)
    STAFF_TOKENS=sam:$TOKEN tmp/main &
    curl -s --retry 30 --retry-delay 1 --retry-connrefused 127.0.0.1:8080/healthz -o /dev/null

    staff() { curl -sS -w '\n' -H "Authorization: Bearer $TOKEN" "127.0.0.1:8080$@"; }
    TEXT='Content-Type: text/plain; charset=utf-8'    # A charset is sent only if you give one.
    echo 'Leave the valley by the north road.' > tmp/en.txt
    echo 'Evacúe el valle por el norte.' > tmp/es.txt
    head -c 300000 /dev/urandom > tmp/map.pdf

    staff /budget -X PUT --json '{"bytes_per_second": 1000000, "responder_percent": 30}'
    staff /notices/flood/versions --json '{"title": "Go", "urgency": "critical", "language": "en"}'
    staff /notices/flood/versions/1/editions/map.pdf -T tmp/map.pdf -H 'Content-Type: application/pdf'
    staff /notices/flood/versions/1/editions/en.txt -T tmp/en.txt -H "$TEXT"
    staff /notices/flood/versions/1/editions/es.txt -T tmp/es.txt -H "$TEXT" -H 'Content-Language: es'
    staff /notices/flood/versions/1/publish -X POST
    staff /responders --json '{"name": "engine-7"}'    # Its key is shown only this once.

    # Read it in Spanish. Then download part of the map, and resume it.
    curl -sS 127.0.0.1:8080/notices/flood -H 'Accept-Language: es-MX, en;q=0.8'
    ETAG=$(curl -sS 127.0.0.1:8080/notices/flood -r 0-999 -o tmp/got.pdf -w '%header{etag}')
    curl -sS 127.0.0.1:8080/notices/flood -C - -H "If-Range: $ETAG" -o tmp/got.pdf

    staff /status
    staff /history
    kill $!

`STAFF_TOKENS` is a comma-separated list of name:token pairs. `HOST` (127.0.0.1), `PORT` (8080) and
`DATA` (data) say where the server listens and saves. In public, put TLS in front of it and set
`HOSTS` to its names. A proxy there mustn't cache downloads. Allow 1 GB of memory, since the largest
upload takes about 400 MB while it's saved, and 12,000 open files (`ulimit -Hn`). A data folder from
before languages is upgraded as it's opened, so going back to an earlier build takes a backup.

## Routes
| Who | Route | What it does |
|-|-|-|
| Anyone | `GET /notices` | Lists the current notices, each with its `languages`, the main one first |
| Anyone | `GET /notices/:name` | Sends an edition, or 503 with `Retry-After`, which for a browser is a page |
| Staff | `GET`, `POST /notices/:name/versions` | Lists versions, or drafts one with a `title`, an `urgency` (`routine`, `important` or `critical`) and, if you like, a main `language` |
| Staff | `PUT …/versions/:number/editions/:edition` | Adds a file of up to 50 MB, in its `Content-Language` or else the main one. A version may have 16 in a language, and 64 files and 800 MB in all |
| Staff | `POST …/versions/:number/publish` | Makes it current, and supersedes the last |
| Staff | `PATCH`, `DELETE …/versions/:number` | Changes its `urgency`, or deletes it |
| Staff | `GET`, `POST /responders`, `DELETE /responders/:name` | Lists, issues and revokes keys |
| Staff | `GET`, `PUT /budget` | At first it's 1,250,000 bytes/s, with 30% for responders |
| Staff | `GET /status` | What's on offer now, and how the last 30 s of requests were answered |
| Staff | `GET /history` | Each reduction, restoration and spell of crowding, with its reason |
| Anyone | `GET /healthz` | Says that the server is up |

A responder sends their key as a bearer token. To resume a download, send `Range`, with its `ETag`
as `If-Range` or `If-Match`. A list that has more gives `next`, to pass as `?from=`.

A download's `notice-version`, `notice-edition` and `notice-share` headers say what was sent, and
from whose share. `notice-status` says whether that version was current or superseded when the
request arrived, so a resume that has waited may say `current` after a correction.

A reader's *wishes* are `?lang=` and then `Accept-Language`. They get the first that the version can
meet, or else its main language. Staff may add translations after publishing.

## What happens in a surge
NOTES.md has the exact rules.

- **Everything is paced.** A download is sent a *piece* at a time, which is 50 ms of the share or
  64 KiB, whichever is less. Pieces wait their turn in a *queue*, and each share has its own.
  *Short replies,* such as retry times and 404s, wait in a line of their own, along with lists.
  While both are waiting, editions get a third of the share.
- **Demand sets a ceiling,** which is the largest edition on offer, for each language of each
  notice. Every second, a *review* divides the share among the last 30 s of requests. A ceiling
  drops at once if its edition no longer fits. It rises by one edition after each 15 s in which that
  would fit in 75% of the share.
- **Each request gets the richest edition that there's room for** under the ceiling, or else the
  lightest. It gets a retry time if the queue is over 1 s for a routine notice, 2 s for an important
  one or 4 s for a critical one. A *crowd*, which is usually 8 or more downloads of a notice, is
  turned away sooner, to leave room for notices that only *a few* are downloading.
- **A download holds a stream** until its client has read it. A stream is one of the server's slots
  for open replies, and the public's downloads have 1,536 with 1 GB of memory. As they run short,
  requests step down or get a retry time, and a client who has taken nothing for 10 s is cut off,
  and can resume.
- **A browser that has to wait for a notice gets a retry page** with its title, which tries again
  by itself. If pages don't fit in the share, it gets just `Wait 30s`, with its own time, and that
  tries again too. Other clients get `{"error":"busy"}`.

## Limits to plan by
All that the public is sent for its requests for notices fits in its share, as long as the server
can keep its short replies waiting. slow/limits.py measured these limits, on four cores with
`STET_MEMORY=1G`. The *first budget* is the one that a new server has.

**Up to 1,150 callers can wait,** on any budget, besides those who are downloading. That's 3/8 of
the server's streams, so it grows with memory, given about ten open files for each caller.

**Apps must wait 5 s for a first byte,** or they may never get the notice in a surge. While those
who do ask for more than fits, at least a quarter of the share reaches them as notices, and
slow/missed.py measured about 30% or more. When a flood begins, some who are already queued wait up
to about 15 s. Callers who hang up count among the requests below. One costs as much as a reader if
it hangs up just before its first byte, or if the server library doesn't notice, which happened to
1 in 250 who hung up at once.

**These rates hold on the first budget,** with the notices' third in use, and scale with the
public's share. A higher rate holds until 1,150 callers are waiting.

| The public is mostly getting | Requests a second |
|-|-|
| Retry times | 2,800. A surge of 2,000 new people a second who obey `Retry-After` made 2,630 for its first 40 s |
| Retry times, in browsers | 2,800 too. All of them get the page up to 1,100, or 350 with the largest title. At 2,800, 1 in 50 does, or fewer with a long title |
| Lists, and retry times for them | 2,600, or 2,000 if a page has 50 notices with 64 of the longest language tags each. That 2,000 has no margin |
| 404s | 1,900 |
| Answers to HEAD | 1,000, even with the longest tag, or about half that if names have 80 characters |

A retry page takes about 490 bytes and its title, or 1,700 at most, so browsers fill the line of
short replies sooner than other clients do.

**Past the limits,** a short reply that can't wait is sent at once, and the public goes over its
share. Each extra retry reply is about 190 bytes. 5,000 requests a second were sent 137% of the
share, and 4,000 clients that asked again at once were sent about 700%. Notices keep their third,
and responders keep their share, but a real link would be full. If thousands of clients also leave
their replies unread, a responder can wait a few seconds for a stream. Hold such a flood off
upstream.

**Unknown paths and malformed requests** are answered at once too, as is a doubled slash, with a
redirect, and any refusal on a staff route to a caller who isn't staff. They're counted against the
public's share, so that other replies make room, until a second's worth of short replies is waiting.
The share held with 1,900 a second for an unknown path, or for `/status` with no token, in place of
the 404s above.

**The budget leaves out** staff's own requests to their routes, `/healthz`, and TCP and TLS
overhead. So set it below the link's real speed, and keep `/healthz` from the public at the proxy.

## Other limits
- **A restart can lift a ceiling early.** Counts of demand begin again, so 15 s after a restart in a
  surge, an edition may come back on half of the real count. It's reduced again within 15 s.
- **So can a correction that has only text.** After 15 s its ceiling is lifted, and the history says
  `restored`, even in a surge. A map that's added later is sent until a review reduces it, so upload
  the map before you publish.
- **Lowering the current version's urgency doesn't apply to its downloads under way.** They can keep
  out a notice that now ranks higher, for as long as they take. To stop them, delete the version.
- **An old version's downloads keep their streams.** Over 1,100 critical ones, with 1 GB of memory,
  keep out a routine correction until enough have ended, and over 1,300 an important one.
- **A small burst of browsers can get `Wait 30s`,** with no title, on a small budget. About half of
  200 at once did on a budget of 125,000, and of 20 at once on 10,000.
- **A browser that's still waiting when the server stops** may get `{"error":"busy"}` with no
  `Refresh`, and then doesn't retry by itself.
- **XML is sent as `text/plain`,** as HTML and scripts are. That includes CAP and KML, though their
  resumes have the real type.
- **The server starts on a journal that has been cut short,** as by an unfinished copy of the data
  folder. It logs a line, and may then send a superseded version as current.
- **The status counts a download as it's let in,** even if its caller then gives up, or is told to
  retry because of a correction.

## What's proved, and what's tested
`stet prove` checks the proofs, and `stet test --scripts` runs the tests. The numbers below are
those of the rules in NOTES.md. The proofs trust the server library and the store, and don't rule
out a panic. They cover each decision as it's made, and don't promise that a request which was let
in will be served.

**These are proved.**
- **The shares (1, 7).** The turns that the public gets in any period fit in its share of that
  period plus 0.1 s, by the budget at which each joined the queue. They never change a responder's
  turn, and responders get at least their percentage. A request for a notice or the list uses the
  responders' share just if its caller is signed in as one, even when it fails. The limits on the
  public's streams never turn a responder away, though the library has its own limit.
- **Waiting (1).** On those two routes, each piece, short reply and failure is sent only after a
  turn that covers its size and what was counted for its headers. The exceptions are a reply to the
  public when too many are waiting, and a failure whose wait is cut short, as at a shutdown.
- **The right bytes (2, 3).** A resume is sent the edition whose ETag it gave. A new download is
  sent one of the current version, and only if that's still current when its first piece is ready.
  Neither is ever a draft's. The reply has that edition's ETag, and just the stored bytes that were
  asked for, in order, unless it fails. No route can move a notice back to an older version, or
  replace an edition.
- **Urgency (4).** A new download is never turned away by a load at which a less urgent notice could
  be begun or resumed. Nothing is sent that the limits refuse, and a new download is turned away on
  arrival only if they refuse it or its stream has just been taken. The limits leave streams and
  room in the queue for each more urgent notice, going by the urgency that each download got in
  under. With no load and no ceiling, the richest edition is chosen.
- **Equal urgency (4).** While only a few are downloading a notice's lightest edition, it gets in
  wherever an equally urgent crowd would, with 0.1 s of queue and a 64th of the streams to spare. So
  does a resume of no more bytes that's one of a few, but a richer edition of several pieces gets no
  such help. The number of downloads of its other editions and versions never gets it turned away,
  though the queue and the streams that they fill can. The limits leave files of one piece some
  streams and some of the queue, which larger files of their urgency can't take.
- **The notices' third (4).** However many short replies and lists are waiting, editions get a third
  of the share, or all that they have booked. None of it is idle while a booked turn is waiting.
- **The plan (5).** A review plans a richer edition only if it fits beside the editions and resumes
  of notices at least as urgent, and the lightest editions of less urgent ones, except those marked
  as having no edition of one piece. A notice goes without only if it wouldn't fit beside those.
- **Ceilings (5).** A review lowers a ceiling to what was planned, and no further. A ceiling rises
  by one edition at a time, and only after 15 calm reviews in a row. It always rises after 15 in a
  row with room for a richer edition. When ceilings are carried over, a language that stays keeps
  its own, and a new one starts under the lowest.
- **Staff (6).** Every route that writes is for staff only.
- **Languages (2, 8).** Load never changes a new download's language, which is the reader's first
  wish if the current version has that. A download gives its edition's language in
  `Content-Language`, and is judged by the downloads under way in that language.
- **The retry page (9).** However busy the service is, a request that it finds to want a page and
  turns away gets `Refresh` and `Retry-After` with one number. If there's room for a page, one is
  made with that number and the current title. That leaves out a request that fails while it waits.

**Every change to the data is checked** to see that only staff change notices, keys or the budget,
that an edition's bytes are never rewritten, and that no more than 4 MB of them are removed at once.

**Everything else is only tested.** That includes these:
- Publishing makes a version current, and deleting it withdraws it. A download whose version is
  replaced while it waits gets a retry time or 404.
- Keys, tokens, ETags, ranges, wishes and `Accept` are read correctly, and `Accept` never changes
  the edition or the language (8). A reader whose first wish isn't there gets the best match.
- Uploads are stored whole and within their limits. Saved data survives crashes, power failures and
  a full disk, and a folder from before languages opens.
- Headers are counted at no less than their real size. So are the library's own replies, and
  refusals on staff's routes, which come at once (1).
- Streams are left for responders (7). A download is counted and holds its stream until it ends,
  keeps to its part of the queue, and is cut off if it stalls. A resume is ranked against the
  current version.
- The queue keeps its order and its length in real time, and those who hang up leave it. A crowd
  really leaves room for a few, and some get the lightest edition beside any other downloads, which
  finish. A quarter of the share reaches people who wait 5 s, except while clients stall (4).
- A review is given the right demand and marks, notices of equal urgency climb together, and each
  request gets its own ceiling, which is carried over when languages change (5).
- Retry times go by the right demand (9), and pages are sent while there's room. No real browser has
  been tried, so how the page looks and that it refreshes rest on the HTML standard.
- The list, the status, the history and the `notice-*` headers say the right things.

The scripts in test/ try the built server with real sockets, crowds and the largest inputs, and one
takes 800 MB of disk. Those in slow/ take about half an hour in all, so the gate doesn't run them.
Each says at its top what it does.
