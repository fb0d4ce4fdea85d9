# Notes

## Open questions about the spec
- **How long is a member protected after someone stops sharing?** The bytes that fall on her are
  charged to her but *excused*: they don't count against her allowance. They stay excused in later
  builds, for as long as she uses that piece and nobody takes them back by sharing it again. The
  organizer can't cancel that.
- **What if excused bytes and everyone's allowances no longer fit together?** The size limit wins.
  The build is refused as too large, and no member is blamed.
- **What is common overhead?** Whatever the build's `common` pieces reach, such as the header, the
  unpacker and the main loop, even if scenes use it too. So the build machine has to leave out the
  main loop's calls to the scenes, or every scene is overhead and dropping one frees nothing.
- **Are sizes packed or unpacked?** They're taken as uploaded, and assumed to add up. A packer may
  save more or less than a quote says.

## Rules that must always hold
1. Members' charges and the common overhead add up exactly to the reachable bytes, even with
   circular references.
2. I pay only for pieces that my scenes need, and no more than an even share of each, rounded up.
3. A quoted saving is exactly what would go: it has no piece that anything else needs.
4. I'm not refused merely because someone else stopped sharing a routine.
5. An accepted build fits the size limit and every allowance. A refused one changes nothing.
6. Reassigning never makes or loses a byte, and never takes one that I'm using.
7. Only a show's members see it. Only its organizer changes its members and allowances, and only
   the organizer or the show's build machine uploads builds.
