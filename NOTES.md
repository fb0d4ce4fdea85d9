# Notes

## Open questions about the spec
None.

## Rules that must always hold
1. Members' charges and the common overhead add up exactly to the reachable bytes, even with
   circular references.
2. I'm charged only for pieces that my scenes need, and no more than an even share of each, rounded
   up.
3. A quoted saving is exactly what would go: it has no piece that anything else needs.
4. I'm not refused merely because someone else stopped sharing a routine. I keep the room that I had
   in my allowance. My share of a piece's growth takes room, and dropping a piece gives back only
   what isn't held.
5. An accepted build fits the size limit and every allowance. One that's refused as over budget
   changes the pending build and nothing else, and any other refusal changes nothing. My excuse on a
   piece grows only when someone leaves it.
6. Reassigning never makes or loses a byte. It never takes one that I'm using, and nor does changing
   the limit. I use what I'm charged, less what's excused, plus what's held against me. While
   settling, that's in the build being accepted.
7. Only a show's members see it. Only its organizer changes its members, allowances and limit, or
   settles. Only the organizer or the show's build machine uploads builds, and sees the reply.
8. A show's report, its piece list and its quotes are all about the same build. So are the pending
   build's forecast, piece list and quotes.
9. Spare bytes are real. The members' and the reserve's add up to exactly the limit less the
   reachable bytes, so the limit alone never refuses a build.
10. A piece's holds add up to its excuses. A build never holds more against me for a piece than it
    took from my allowance before.
11. A build that only stops using pieces is always accepted.
12. A forecast is exact. Uploading that build next, less any dropped scenes, is refused with just
    those problems, or accepted with just those figures.
13. A pending build within the limit always has a plan. If nothing has changed since, settling with
    it works, and it moves no more bytes than were lacking.
14. Settling is all or nothing. Until then, a pending build changes nobody's allowance, charges,
    excuses, holds or spare bytes, nor the accepted build's quotes.
15. After a change of limit, the allowances and the reserve add up to exactly the new one. No other
    request changes a show's limit.
16. Changing the limit changes nobody's charges, excuses or holds, and no quote.
17. An upload that its sender repeats under the same key, within a day of its being accepted or
    settled, is never accepted twice, and the repeat changes nothing. That's so across restarts, and
    when a repeat and the settlement arrive together.
18. No request about shows is answered or carried out with a name in its query ignored.
19. A refused scaling names exactly those who would be short, and changes nothing.

## Other rules that a user would notice
- A piece is split by members, not by scenes: two of my scenes that use it make one share.
- A piece's odd bytes go one each to some of its users, in an order drawn from the names of the piece
  and the members. The same build always gives the same charges.
- Overhead is whatever the `common` pieces reach, even if scenes use it too. So the build machine has
  to leave out the main loop's calls to the scenes, or dropping a scene frees nothing.
- Sizes are taken as uploaded, and assumed to add up. A packer may save more or less than a quote says.
- My excuse lasts for as long as I use the piece and nobody takes it back by sharing it again. The
  organizer can't cancel it.
- A piece is known from build to build by its name. Its excuse ends if it's renamed or missing, or if
  I stop using it, for even one accepted build. The build before that may then be refused.
- If I'm new to a piece I pay a full share, even in the build where someone else leaves it.
- If a piece grows in the build where its users change, its excuses are worked out at its old size.
  The growth then counts against those who use it now.
- If a piece that I was left with grows or shrinks later, my whole share of the difference counts.
  If it shrinks below what's excused, the excuse shrinks with it, and doesn't come back.
- The common code is a sharer too: if it stops needing a piece that I use, my share is excused, and
  the reserve is the holder.
- In each build, a leaver's hold on a piece first rises by their old charge for it, less their old
  excuse. The piece's holds are then released until they add up to its excuses.
- Release works as if a byte at a time. Holders who use the piece again come before all others.
  Within each group the largest hold goes first, and ties go by name, in byte order, with the reserve
  last. A released hold doesn't come back, and a piece that's gone or unreachable has none.
- The overhead and the reserve's holds have to fit the reserve, even if members have bytes to spare.
  The organizer moves those.
- A build is accepted or refused as a whole. Only the last accepted one and the pending one are
  kept, and uploads count in the order in which they're saved.
- Each upload that's refused as over budget replaces the pending build, and takes the show's next
  pending number, from 1. So does a retry, even under the same `idempotency-key`, until it's settled.
- Settling counts only the last refused upload as accepted, even if an earlier one had the same build.
  Its key is then used for a day, on all of its sender's writes to shows, even if the show is deleted.
  A build that was pending before keys were kept with it counts as sent without one.
- A repeat of an accepted or settled upload gets its first reply, whatever has happened to the members,
  allowances, limit or builds. Access comes first, so a revoked key gets 401, and a deleted show 404,
  or 401 for its build machine. A malformed build gets 400 even under a used key.
- Any accepted build ends the pending one, and so does removing a member who owns one of its scenes.
  A pending build never stops a removal, and is never accepted by itself, even once it would fit.
- A plan gives whoever is short exactly what they lack, by name, in byte order, with the reserve last.
  Each giver's spare bytes are emptied before the next's: first the reserve, then members from most
  spare to least, ties by name.
- A plan for a forecast with dropped scenes is only advice. Settling takes the whole pending build.
- Settling checks access, the body's form, that there's a pending build, its number, each transfer in
  turn, and then that the build fits. A transfer with the same `from` and `to` fails in its turn.
- A settlement that leaves someone short gets `over_budget` with the same `pending` number as before.
- A build is refused if any reference dangles, even from an unreachable piece, if two pieces or two
  scenes have one name, or if a scene's owner isn't a member.
- A scene may have no roots, and several scenes may have the same ones.
- Builds, transfers and removals name a member exactly as the report does, capitals included.
- Anyone may join the service, under any unused name, and an organizer may add any account without
  asking. A new member's allowance is 0.
- A name belongs to whoever joined by it first. One that looks like an email address is no different:
  nothing checks whose address it is.
- The organizer can't be removed, and nor can a member who owns a scene in the last build. Holds don't
  stop a removal. They go to the reserve along with the allowance, and stay there if the member is
  added again.
- A new limit is refused as a whole if it would leave a member or the reserve with less than they use
  in the accepted build, holds included. What the pending build would use doesn't count. To go that
  low, first move spare bytes or upload a smaller build.
- Scaling rounds each member down, so scaling back may not restore their allowances.
- Changing the limit isn't a build. The `build` number stays, and so does a pending build, with its
  number. Its forecast and plan follow the new figures.
- Changing the limit checks access, then the body's form, and then the bytes in use.
- A query's names are checked just after sign-in, before access to the show, the body and the key. So
  an outsider gets `unknown_name` too, whether or not the show exists. The first unknown one is named.
- A show's name and organizer never change. Accounts can't be renamed or deleted.
