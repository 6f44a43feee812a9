# Notes

## Open questions
- Should posts that a fast clock dated in the future count toward a member's daily limits? For now
  they do, for bytes as they already did for posts, until 24 hours after the time that they show. So
  a member who uses up a limit while the clock is 30 days fast can't post for 31 days. Leaving them
  out would give everyone a fresh allowance whenever the clock is set back.

## Rules that must always hold
1. My bundle is never larger than the number of bytes that I asked for.
2. A reply never reaches me without its parent's headline, unless I already have that.
3. I'm never sent routine text while an urgent headline that would fit is left waiting.
4. Nothing counts as read until I confirm a bundle that had it, and what I've confirmed isn't sent
   again.
5. My bundle tells me truly what's still waiting.
6. A post that was accepted is never lost or changed. Ending it never deletes or alters its text.
7. Only my team can read the board or post to it.
8. Once a member is removed, whatever their role, they can't get in under that account again.
9. Nobody can remove or reset a member whom they don't outrank, or add one who outranks them.
10. Asking at the same time as others gets me the same bundle as asking alone.
11. No new bundle brings me the summary or body of a post that has ended, and its headline comes only
    when a current reply needs it, showing its marks or its expiry.
12. If someone else withdraws a post that I have or was sent, every bundle brings the notice or
    counts it as waiting, until I've confirmed it.
13. I'm never sent any text while the notice of an urgent post is left waiting and would fit beside
    the other such notices.
14. A withdrawal is for good, and a post's first one stands. A post that isn't withdrawn is current
    whenever the clock is before its expiry.
15. I'm never sent the summaries or bodies of posts that I didn't ask for, if leaving those out would
    have let in more of one that I did.
16. Wanting a post changes only what that one bundle brings. Being sent a post, wanted or not, marks
    nothing as read.
17. Wanting posts never keeps an urgent headline out of my bundle, nor the start of the thread above
    one.

## Other rules
- A post needs all three of its texts, and none may be only white space.
- A member's name can have 64 bytes, which is about 21 Nepali characters.
- A text is never cut. One that's larger than the allowance waits for a larger one, or is fetched by
  `GET /posts/:id`.
- An allowance that can't even say what's waiting gets 422, and a `confirm` sent with it isn't saved.
  An error's body isn't held to the allowance.
- HTTP's headers don't count toward the allowance.
- An urgent reply may bring a routine parent's headline, after the urgent headlines that need none.
- "Would fit" means beside the notices of urgent posts and the urgent headlines already chosen.
  Routine text may fill what's left. An ended post's headline counts as routine.
- Rules 2, 3, 11, 13 and 17 outrank `want`. A wanted post brings the headlines above it, and brings no
  stale text if it has ended.
- A wanted urgent post doesn't go ahead of other urgent headlines. When they don't all fit, the newest
  come, whether they're wanted or not.
- A wanted reply whose headline doesn't fit along with those above it takes no room at all. To start
  such a thread, want its earlier posts.
- Wanting a withdrawn post doesn't hurry its notice.
- A bad `confirm` (404) is reported ahead of an unknown wanted post (422 `no_post`), and that ahead of
  an allowance that's too small.
- An unconfirmed bundle is packed afresh, so it's the same again only if it's still the best bundle.
- A bundle whose offer can't be saved isn't sent, so a full disk stops even urgent headlines (507).
- An old urgent post goes ahead of today's routine ones until it's been read, or has ended. Only its
  headline and the thread above it go ahead of those that are wanted.
- A bundle shows the board as it was when it was packed. If a post is withdrawn while that bundle is
  on its way, the reader is owed the notice.
- An ended headline that a current reply needs may come ahead of that reply, in an earlier bundle.
- Someone who withdraws or replaces a post that's already withdrawn is still owed its notice.
- A fetch earns the notices of the headlines above its post too. It settles no notice, even if it
  shows the marks, and `HEAD` earns none.
- A first fetch of a post is saved before it's answered, so it waits for a slow or hung disk. As on
  any route that saves, a browser's prefetch gets 403 `other_site`.
- A headline that comes after its post's notice shows the marks again.
- A `replaces` below 1 gets 400, as a `parent` does.
- Once half of the server's memory is taken, every new post gets 507 `memory`, whoever sends it and
  however urgent it is. The other half is for reading the board and withdrawing posts. Ending a post
  frees no memory. The board stays full until a 32nd of the memory is freed, or the server restarts.
- A request for a bundle waits its turn while others are using the memory for packing. If that takes
  all of a request's 30 seconds, it gets 503 `busy`, and saves nothing.
- A reader can confirm any of the last 20 unconfirmed bundles, in any order, and repeat any of their
  last 20 confirmations. Any other id gets 404 `no_bundle`: ask again without it, and nothing is lost.
- A bundle's id is a short hash. In the rare case that a different bundle among those already has it,
  the request gets 409 `id_in_use`, and saves nothing. Ask for fewer bytes, so that the bundle differs.
- An author already has their own posts. A new member has every current post waiting.
- What's been received is kept for each account, not each phone. To start again on an empty phone, a
  member is removed and added back.
- A removed member's posts stay, under the name that they had.
- A member who was removed and added back isn't the author of their old posts, so as a worker they
  can't withdraw those.
- A name counts as used once `ADMIN_NAME` has had it, even if it added nobody because a member had
  that name. Any other removed member's name is free, and `ADMIN_NAME` makes a new account with it.
- Data from before admins had ranks doesn't say which came from `ADMIN_NAME`. Until there's a new one,
  the first admin counts as the newest, so a restart that names any other logs the warning.
- A session lasts a year, or 90 days without use. A post's idempotency key lasts 30 days.
- Replies nest 500 deep (422).
- A full board's 507 is reported ahead of a daily limit's 429, and that ahead of any 422 or 403.
