# Reviews

## 2027-01-07, at 3e354d0

**I found no bug.**

### What I tried, on the built server
- 20,000 random uploads, settlements, transfers, removals and changes of limit, with cycles and limits of up to 4 GiB. A separate program checked the sums, who is charged, the quotes, the plans and each new allowance. Reports and forecasts were the same after kills.
- 4,000 uploads, changes of limit and settlements, 16 at a time. No build or pending number was skipped or used twice. One keyed upload sent 64 times made one build, and a key used for another request was refused.
- Each of a show's routes as a stranger, a removed member, another show's machine and with no token. An upload by a revoked key, and by an account named like a key.
- Odd names for members, pieces and scenes (spaces, `%2F`, commas, line breaks, NUL, accents), and malformed limits.
- The largest builds, with 64-byte member names, in which everyone shares every piece, leaves it and comes back. Sent alone, each request took under a second, and the server used under 500 MB. Twelve large uploads at once took 2 seconds, and 32 forecasts at once took 5.
- Data behind a link (works), a second server on the same data (refused), and a journal cut short (it starts with what's whole, and logs the cut).

### For the owner to decide
README.md or NOTES.md allows each of these but the last. I saw them all, and each could hurt a user. In 2 to 4, ann and bo have 300 each of 1,000. They shared `n`, of 600, and bo has left it, so she is excused 300 and he holds 300.

1. **Some cuts that the ticket allows are refused** (the open question in NOTES.md). The limit is 1,000, and ann and bo have 400 each. She uses 300, he 350 and the overhead 100. `{"limit":899}` gets `too_few_spare`, though the reserve's allowance is 200. So does `{"limit":874,"scale":true}`, and that reply doesn't say who would be short.
2. **One bad upload ends excuses for good.** A build with no pieces or scenes is accepted. The build before it is then refused, since ann needs 600. If the bad build gives `n` a size of 1 instead, she then needs 599.
3. **Renaming a routine gets its user refused.** With `n` renamed and nothing else changed, ann needs 600.
4. **A hold has no end, and the organizer can't cancel it.** Bo is charged nothing, but a 1-byte piece of his own is refused, with needed 301. That lasts for as long as ann alone uses `n`.
5. **Someone's leaving can still decide a refusal,** which comes close to what SPEC.md rules out. Ann and bo have 350 each, and share 600. If the piece grows to 700 in the build where he leaves it, she is refused, with needed 400. If it grows first and he leaves next, that same build is accepted. Likewise, with 300 she can join his piece of 600 if he leaves it a build later, but not if he leaves as she joins.
6. **A mistyped limit with `scale` can erase the allowances,** if they aren't in use yet. Ann has 1,500 and bo 1,000 of 4,096, with no build. Scaling to 4 and back leaves her 1,024 and him 0.
7. **Anyone who can reach the server can crowd it.** With 512 MB of memory, twelve uploads of 430 KB from new accounts made the next get 503. A stranger can also add anyone to a show, which they can't leave (403).
8. **Data from before holds can't be opened.** One show saved by 1ee5323, even with no build, stops the server from starting, and nothing converts it.
9. **A quote's scene names have to fit in about 32 KB.** One for 200 scenes works if their names have 150 bytes, and gets 414 if they have 160.

## 2027-01-07, a second look, at 7a40bbe

**I found no bug.** I looked where the review above didn't, and its nine questions are still open.

### What I tried, on the built server
- Excuses, holds and plans, against a separate program that releases holds a byte at a time. It followed 14,400 accepted builds, 1,900 refusals, 171 removals and 32 restarts, with many ties, and names whose byte order isn't alphabetical. Every share, hold and plan matched, in order. It took just the order of odd bytes from the server.
- Data saved before the limit could change (824cc52), with holds, a pending build, a key and a keyed upload. It opened with the same replies, and could be scaled and settled.
- An upload whose key is revoked, whose session ends, whose show is deleted or whose client hangs up while its body is still arriving. None was accepted or left pending.
- A file that can't grow (507, and nothing changes), the data folder replaced while in use (503), and each data file removed, emptied or with a bit flipped (it starts with the same answers, or refuses to start).
- Builds of 8 MiB with 395-byte piece names, as 32 members and the common code come and go. No request took over 0.5 seconds. 120 in a row didn't keep growing the memory or the disk, and 16 kills and stops in the middle of uploads lost nothing acknowledged. 32 at once took 8 seconds and 2.4 GB, and another show's writes waited at most 0.6 seconds.
- Full memory. With 512 MB, the fourth show's largest build got 507. The server still restarted, and deleting a show made room.
- Repeated, misspelled and null fields, broken UTF-8, gzip, 2 million references, 10,000 pieces of 4 GiB, odd cursors, and README.md's session as it's written.

### For the owner to decide
I saw each of these, and each could hurt a user. An owner could fairly want them, so I don't call them bugs. The numbers go on from the list above, and the limit is 1,000 unless it says otherwise.

10. **Someone else's leaving can get me refused for a piece that I've left too.** This is the closest that I came to what SPEC.md rules out, though it follows NOTES.md's rules for holds. Ann, bo and cy have 200 each and share `n`, of 600, and di has 300. In one build di joins `n`, and ann swaps it for 200 bytes of her own. That's accepted. But if cy also leaves `n` in that build, it's refused, and the only problem is ann's, with needed 250.
11. **Another member's overrun can bring about 5,** since changes on either side of a refused build count as one. Ann has 300, bo 600 and cy 100. Ann joins bo's piece of 600, and he leaves it in the next build. Both are accepted. But if cy is one byte over in the first of those, and mends that in the second, then the second is refused for ann, with needed 600.
12. **A late retry can put an old build back, even under its `idempotency-key`.** A keyed upload is refused, the organizer settles it, and a newer build is accepted. The retry is then accepted as a new build, in place of the newer one. README.md says that a refused write runs again, but this build was accepted twice. It also ends any excuses that the newer build had, as in 2.
13. **README.md says that a keyed write isn't done twice, and leaves out two limits.** A keyed transfer of 200 was ignored when repeated after 23 hours, but moved another 200 after 25 (in a scenario test, with a simulated clock). And a keyed upload that's repeated with a new build machine's key makes a second build.
14. **A repeat of an accepted upload can be told that it was refused.** If one of its scenes' owners has since been removed, it gets 409 `not_a_member`, and nothing says that it was accepted the first time. It changes nothing.
15. **A query's unknown fields are ignored without a word,** though a body's get 400. Quotes take `scene` and forecasts take `drop`, so they're easy to mix up. `/pending?scene=a` and `/pending/pieces?drop=a` get 200, with the figures for the whole build.
16. **Odd bytes can refuse an exact even split.** The limit is 4,096. Ann and bo have 1,100 each, and share 200 pieces of 11 bytes, `r0` to `r199`. She is refused, with needed 1,106.
