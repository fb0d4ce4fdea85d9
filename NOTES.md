# Notes

## Open questions about the spec
- **How long is a member protected after someone stops sharing?** The bytes that fall on her are
  charged to her but *excused*: they don't count against her allowance. They stay excused in later
  builds, for as long as she uses that piece and nobody takes them back by sharing it again. The
  organizer can't cancel that. But one accepted build that lacks the piece or renames it, even by
  accident, ends the excuse, and the build before it may then be refused. Keeping excuses for pieces
  that have gone would prevent that.
- **Who pays for excused bytes?** Nobody: the leaver gets her bytes back as spare, so the report can
  show more spare bytes than the program has free. If they don't all fit, the size limit wins. Say
  Ann and Bo have 300 of 1,000 each and share 600, and Bo swaps his share for 300 of his own. Cy has
  400 spare, but only 100 fit: more is refused as too large, and no member is blamed. It adds up,
  too: a reserve of 100 that hands Ann a new piece in each build excuses her 100 more each time.
  Holding excused bytes back from the leaver's allowance, or the reserve, would keep every allowance
  good, but then leaving a piece would free nothing for the leaver.
- **Is a member protected if she starts using a piece in the very build where someone leaves it?**
  No: it counts at her full share. So she can be refused for 600 bytes where 300 would have counted
  if they had stayed. Excusing her would let any piece be handed to a member who has no room for it.
- **Should anyone be able to join?** They can, and only the limits on shows and builds bound what
  they store. About 5 MB of uploads from 32 new accounts fills a server that has 512 MB, and other
  people's writes can then get 507. A stranger can also add anyone to a show, which they can't leave.
  A server that strangers can reach would need invitations.
- **What is common overhead?** Whatever the build's `common` pieces reach, such as the header, the
  unpacker and the main loop, even if scenes use it too. So the build machine has to leave out the
  main loop's calls to the scenes, or every scene is overhead and dropping one frees nothing.
- **Are sizes packed or unpacked?** They're taken as uploaded, and assumed to add up. A packer may
  save more or less than a quote says.

## Rules that must always hold
1. Members' charges and the common overhead add up exactly to the reachable bytes, even with
   circular references.
2. I pay only for pieces that my scenes need, and no more than an even share of each, rounded up.
3. A quoted saving is exactly what would go: it has no piece that anything else needs.
4. I'm not refused merely because someone else stopped sharing a routine. I keep the room that I had
   in my allowance.
5. An accepted build fits the size limit and every allowance. A refused one changes nothing. My excuse
   on a piece grows only when someone leaves it.
6. Reassigning never makes or loses a byte, and never takes one that I'm using.
7. Only a show's members see it. Only its organizer changes its members and allowances, and only
   the organizer or the show's build machine uploads builds, and sees the reply.
8. A show's report, its piece list and its quotes are all about the same build.

## Other rules that a user would notice
- A piece is split by members, not by scenes: two of my scenes that use it make one share.
- A piece's odd bytes go one each to some of its users, in an order drawn from the names of the piece
  and the members. The same build always gives the same charges.
- A piece is known from build to build by its name. Its excuse ends if it's renamed, or if I stop
  using it for one accepted build.
- If a piece grows in the build where its users change, its excuses are worked out at its old size.
  The growth then counts against those who use it now.
- If a piece that I was left with grows or shrinks later, my whole share of the difference counts.
  If it shrinks below what's excused, the excuse shrinks with it, and doesn't come back.
- The common code is a sharer too: if it stops needing a piece that I use, my share is excused.
- Spare bytes are an allowance less the whole charge, excused or not, and never under 0. So a member
  can have nothing spare and still have room to grow.
- Overhead has to fit the reserve, even if members have bytes to spare. The organizer moves those.
- A build is accepted or refused as a whole. Only the last accepted one is kept, and uploads count in
  the order in which they're saved.
- A build is refused if any reference dangles, even from an unreachable piece, if two pieces or two
  scenes have one name, or if a scene's owner isn't a member.
- A scene may have no roots, and several scenes may have the same ones.
- Builds, transfers and removals name a member exactly as the report does, capitals included.
- Anyone may join the service, and an organizer may add any account without asking. A new member's
  allowance is 0.
- A name belongs to whoever joined by it first. One that looks like an email address is no different:
  nothing checks whose address it is.
- The organizer can't be removed, and nor can a member who owns a scene in the last build. A removed
  member's allowance goes to the reserve.
- A show's name, limit and organizer never change. Accounts can't be renamed or deleted.
