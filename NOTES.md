# Notes

## Rules that must always hold
1. **Every byte is counted once.** Members' charges and the overhead add up exactly to the reachable
   bytes, even with circular references. The allowances and the reserve add up exactly to the limit,
   and their spare bytes to the limit less the reachable bytes.
2. **Charges are fair.** I'm charged only for pieces that my scenes need, and no more than an even
   share of each, rounded up.
3. **Quotes are exact.** A quoted saving is just what would go: it has no piece that anything else
   needs.
4. **An accepted build fits** the limit and every allowance. The limit alone never refuses one.
5. **Leaving hurts nobody else.** I'm not refused merely because someone else stopped sharing a
   routine, and a build that only stops using pieces is always accepted. I keep the room that I had
   in my allowance. My share of a piece's growth takes room, and dropping a piece gives back only
   what isn't held.
6. **Every excuse is paid for.** My excuse on a piece grows only when someone leaves it, and a piece's
   holds add up to its excuses. A build never holds more against me for a piece than it took from my
   allowance before.
7. **Nobody takes a byte that I'm using,** by a transfer or by a new limit. I use what I'm charged,
   less what's excused, plus what's held against me. While settling, that's in the build being
   accepted. A refused scaling names exactly those who would be short.
8. **Only one request changes a show's limit,** and it changes nobody's charges, excuses or holds, and
   no quote.
9. **A refusal changes nothing,** so settling is all or nothing. The one exception is an upload that's
   over budget, which becomes the pending build. Until it's settled, that changes nobody's figures,
   nor the accepted build's quotes.
10. **Answers agree.** A show's report, piece list and quotes are all about the same build. So are the
    pending build's forecast, piece list and quotes.
11. **A forecast is exact.** Uploading that build next, less any dropped scenes, is refused with just
    those problems, or accepted with just those figures.
12. **A pending build within the limit has a plan.** If nothing has changed since, settling with it
    works, and it moves no more bytes than were lacking.
13. **A repeat changes nothing.** For a day after an upload is accepted or settled, a repeat by its
    sender under the same key gets the first reply, whatever has happened to the members, allowances,
    limit or builds. That's so across restarts, and when a repeat and the settlement arrive together.
14. **Only a show's members see it.** Only its organizer changes its members, allowances and limit, or
    settles. Only the organizer or the show's build machine uploads builds, and sees the reply.
15. **No name in a query is ignored,** in any request about shows.

## Other rules that a user would notice

### Builds and charges
- A build is refused if any reference dangles, even from an unreachable piece, if two pieces or two
  scenes have one name, or if a scene's owner isn't a member.
- A scene may have no roots, and several scenes may have the same ones.
- Only the last accepted build and the pending one are kept. Uploads count in the order in which
  they're saved.
- A piece is split by members, not by scenes: two of my scenes that use it make one share.
- A piece's odd bytes go one each to some of its users, in an order drawn from the names of the piece
  and the members. The same build always gives the same charges.
- Overhead is whatever the `common` pieces reach, even if scenes use it too. So the build machine has
  to leave out the main loop's calls to the scenes, or dropping a scene frees nothing.
- The overhead and the reserve's holds have to fit the reserve, even if members have bytes to spare.
- Sizes are taken as uploaded, and assumed to add up. A packer may save more or less than a quote says.

### Excuses and holds
- My excuse lasts for as long as I use the piece and nobody takes it back by sharing it again. The
  organizer can't cancel it.
- A piece is known from build to build by its name. Its excuse ends if it's renamed or missing, or if
  I stop using it, for even one accepted build. The build before that may then be refused.
- If I'm new to a piece I pay a full share, even in the build where someone else leaves it.
- If a piece grows in the build where its users change, its excuses are worked out at its old size.
  The growth then counts against those who use it now.
- If a piece that I was left with grows or shrinks later, my whole share of the difference counts.
  If it shrinks below what's excused, the excuse shrinks with it, and doesn't come back.
- The common code is a sharer too: if it stops needing a piece that I use, my share is excused, and
  the reserve is the holder.
- In each build, a leaver's hold on a piece first rises by their old charge for it, less their old
  excuse. The piece's holds are then released until they add up to its excuses.
- Release works as if a byte at a time. Holders who use the piece again come before all others.
  Within each group the largest hold goes first, and ties go by name, in byte order, with the reserve
  last. A released hold doesn't come back, and a piece that's gone or unreachable has none.

### Pending builds
- Each upload that's over budget replaces the pending build, and takes the show's next pending
  number, from 1. A settlement that leaves someone short gets `over_budget` with the same number.
- Any accepted build ends the pending one, and so does removing a member who owns one of its scenes.
  A pending build never stops a removal or a new limit, and its forecast follows them. It's never
  accepted by itself, even once it would fit.
- A plan gives whoever is short exactly what they lack, by name, in byte order, with the reserve last.
  Each giver's spare bytes are emptied before the next's: first the reserve, then members from most
  spare to least, ties by name.
- A plan for a forecast with dropped scenes is only advice. Settling takes the whole pending build.
- Settling counts only the last refused upload as accepted, even if an earlier one had the same build.
  Its key is then used for a day, on all of its sender's writes to shows, even if the show is deleted.
  A build that was pending before keys were kept with it counts as sent without one.

### Members and the limit
- An organizer may add any account without asking. A new member's allowance is 0.
- A name belongs to whoever joined by it first. Nothing checks one that looks like an email address.
- Builds, transfers and removals name a member exactly as the report does, capitals included.
- The organizer can't be removed, and nor can a member who owns a scene in the last build. Holds don't
  stop a removal. They go to the reserve along with the allowance, and stay there if the member is
  added again.
- Scaling rounds each member down, so scaling back may not restore their allowances.
- A show's name and organizer never change. Accounts can't be renamed or deleted.

### The order of checks
- A query's names are checked just after sign-in. So an outsider gets `unknown_name` too, whether or
  not the show exists. The first unknown one is named.
- An upload checks access, the body's form, the key, the scenes' owners, and then that the build fits.
  So a repeat gets 401 from a revoked key, and 404 for a deleted show, or 401 from its build machine.
  A malformed build gets 400 even under a used key. Its names and references count as its form, but
  aren't looked at if an owner isn't a member.
- Settling checks access, the body's form, that there's a pending build, its number, each transfer in
  turn, and then that the build fits. A transfer with the same `from` and `to` fails in its turn.
- Changing the limit checks access, the body's form, and then the bytes in use in the accepted build.
