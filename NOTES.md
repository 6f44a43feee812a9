# Notes

## Open questions
- **Do HTTP's headers count toward the requested bytes?** Here they don't: the number limits the
  response's body. A proxy and TLS add bytes that the service can't see, so the client leaves room.
- **May an urgent reply bring a routine parent's headline while another urgent headline waits?**
  The rules about parents and urgency pull against each other there. Here it may, but only after
  every urgent headline that needs no routine text has had its turn.
- **Does "would fit" mean beside the urgent headlines already chosen?** Here it does. If two each fit
  alone but not together, one goes, and routine text may fill the rest. It could be left empty instead.
- **Is an unconfirmed bundle offered again exactly as it was?** Only if it's still the best bundle.
  Its posts stay unread and are packed afresh, since a replay could exceed a smaller allowance or
  hold back a new urgent post.
- **Should old posts expire?** Here none do. The whole board is kept in memory, and an old urgent
  post still goes ahead of today's routine ones for someone who hasn't read it. Each bundle looks at
  every post, and each reader keeps up to 20 offers. So on a full board, many requests at once, or
  many large unconfirmed bundles, can use up the memory that's left, and a bundle then gets 500.
- **Should a bundle be sent when its offer can't be saved?** Here it isn't, so a full disk stops even
  urgent headlines (507). It could be sent anyway, but couldn't be confirmed, and would keep coming.
- **How is an admin shut out?** Here nobody can remove an admin or reset their password, even if they
  leave the team. Admins could be allowed to remove each other, or `ADMIN_NAME` could outrank them.
- **Should a coordinator be able to add another?** Here they can, and they choose its password. So
  one who is removed could come back as any member whose password they set, until that's changed.

## Rules that must always hold
1. My bundle is never larger than the number of bytes that I asked for.
2. A reply never reaches me without its parent's headline, unless I already have that.
3. I'm never sent routine text while an urgent headline that would fit is left waiting.
4. Nothing counts as read until I confirm a bundle that had it, and what I've confirmed isn't sent
   again.
5. My bundle tells me truly what's still waiting.
6. A post that was accepted is never lost or changed.
7. Only my team can read the board or post to it.

## Other rules
- A post needs all three of its texts, and none may be only white space.
- A member's name can have 64 bytes, which is about 21 Nepali characters.
- A text is never cut. One that's larger than the allowance waits for a larger one, or is fetched by
  `GET /posts/:id`.
- An allowance that can't even say what's waiting gets 422, and a `confirm` sent with it isn't saved.
  An error's body isn't held to the allowance.
- A bundle is sent only once its offer is saved, so that it can be confirmed.
- Once half of the server's memory is taken, every new post gets 507 `memory`, whoever sends it and
  however urgent it is. The other half is for reading the board.
- A reader can confirm any of the last 20 unconfirmed bundles, in any order, and repeat any of their
  last 20 confirmations. Any other id gets 404 `no_bundle`: ask again without it, and nothing is lost.
- A bundle's id is a short hash. In the rare case that a different bundle among those already has it,
  the request gets 409 `id_in_use`, and saves nothing. Ask for fewer bytes, so that the bundle differs.
- An author already has their own posts. A new member has the whole board waiting.
- What's been received is kept for each account, not each phone. To start again on an empty phone, a
  member is removed and added back.
- A removed member's posts stay, under the name that they had.
- Staff can give no role above their own, and can remove or reset only those of a lower role. Since
  they set those members' passwords, they could sign in as them.
- A session lasts a year, or 90 days without use. A post's idempotency key lasts 30 days.
- A member can make 1,000 posts in 24 hours (429), and replies nest 500 deep (422).
