# Notes

## Open questions
- **Should refusals count against the public's share?** Today only downloads and lists do. A retry
  reply is a few hundred bytes, but tens of thousands a second would fill a small link, responders'
  part included. Charging for them wouldn't stop them, and would leave the public nothing. A flood
  that ignores `Retry-After` has to be held off upstream.
- **Should a download resume after its notice is superseded?** SPEC.md says that a resumed download
  *always* continues the same edition, so it does, and the reply says `notice-status: superseded`.
  A browser won't show that header. If the old version is dangerous, staff delete it, which stops
  its downloads at once. A new request never gets it either way.
- **May responders borrow what the public isn't using?** SPEC.md only forbids the reverse. Today
  neither side borrows, and an operator moves the split instead.
- **Are staff and operators different people?** Today they're one role.

## What must always hold
1. However many of the public are downloading, they're never sent more than their own share, and a
   responder never queues behind them.
2. When I resume a download, I get the rest of the same file, or a refusal. I never get a piece of
   another file.
3. When I ask for a notice, I get its current version or a time to retry. I never get an older
   version because it's lighter, and never a draft.
4. A less urgent notice never gets in where a new download of a more urgent one would be turned away.
5. After a surge, richer editions come back one step at a time, and only while there's room.
6. Only staff change notices or the budget, and what they were told is saved stays saved.

## Other rules
- Of two editions, the larger counts as the richer.
- An edition can be added to a published version, but never replaced. It can't be empty.
- A version can't be published without an edition, or after a later one.
- Deleting the current version withdraws the notice (404), and the one before doesn't come back.
  Its ceilings and its count of demand are forgotten.
- A new version keeps its notice's ceilings, which are in bytes.
- A download that has been let in finishes with its edition, even if a new version is published.
- A resume with no ETag gets 428, one with several ranges gets 400, and one whose edition is unknown
  or deleted gets 410. A range that starts at byte 0 and names no ETag is a new download.
- In a long queue, a resume gets a retry time until what's left would get in as a new download.
- Staff, and anyone with a wrong or revoked key, download from the public's share.
- A reply is charged its real size, and up to 150 bytes more for headers that the library may add.
  Plans for demand take a download's headers as 512 bytes.
- A new budget applies from each download's next piece. Turns that are already booked stand.
- Retry times are spread at random over the time that recent demand would take to clear, which is
  taken as 10 s to 5 minutes.
- The public may hold half of the server's streams. Past that, it gets retry times.
- The list of notices is in order of name, and queues as a critical notice does.
- Resumes and refused requests count as demand. A HEAD, a 304 and the list don't.
- Downloads are sent as `no-store`. HTML and scripts are sent as plain text.
- Ceilings outlast a restart, and counts of demand don't.
- The history keeps its newest 100,000 entries. Crowding is summed up every 30 s. While the disk is
  failing, 10,000 entries wait in memory, and any more are only logged.
- A budget is 10,000 to 100,000,000,000 bytes/s, with 1% to 99% for responders.
- A name is 1 to 80 of a-z, 0-9, `-`, `_` and `.`, and doesn't begin with a dot. A title is 1 to 200
  characters.
