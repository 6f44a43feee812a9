# Notes

## Open questions
- **Do HTTP's headers count toward the requested bytes?** Here they don't: the number limits the
  response's body. A proxy and TLS add bytes that the service can't see, so the client leaves room.
- **May an urgent reply bring a routine parent's headline while another urgent headline waits?**
  The rules about parents and urgency pull against each other there. Here it may, but only after
  every urgent headline that needs no routine text has had its turn.
- **Is an unconfirmed bundle offered again exactly as it was?** Only if it's still the best bundle.
  Its posts stay unread and are packed afresh, since a replay could exceed a smaller allowance or
  hold back a new urgent post.

## Rules that must always hold
1. My bundle is never larger than the number of bytes that I asked for.
2. A reply never reaches me without its parent's headline, unless I already have that.
3. I'm never sent routine text while an urgent headline that would fit is left waiting.
4. Nothing counts as read until I confirm a bundle that had it, and what I've confirmed isn't sent
   again.
5. My bundle tells me truly what's still waiting.
6. A post that was accepted is never lost or changed.
7. Only my team can read the board or post to it.
