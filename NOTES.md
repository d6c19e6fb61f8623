# Notes

## Open questions
- **Should a download resume after its notice is superseded?** SPEC.md says that a resumed download
  *always* continues the same edition, so it does, and the reply says `notice-status: superseded`.
  A browser won't show that header. If the old version is dangerous, staff delete it, which stops
  its downloads at once. A new request never gets it either way.
- **May responders borrow what the public isn't using?** SPEC.md only forbids the reverse. Today
  neither side borrows, and an operator moves the split instead.
- **Are staff and operators different people?** Today they're one role.

## What must always hold
1. However many of the public are downloading, a responder's download is no slower for it, and the
   public is never sent more than its own share.
2. When I resume a download, I get the rest of the same file, or a refusal. I never get a piece of
   another file.
3. When I ask for a notice, I get its current version or a time to retry. I never get an older
   version because it's lighter, and never a draft.
4. A less urgent notice never gets in where a more urgent one would be turned away.
5. After a surge, richer editions come back one step at a time, and only while there's room.
6. Only staff change notices or the budget, and what they were told is saved stays saved.
