# Notes

## Rules that must always hold
1. My bundle is never larger than the number of bytes that I asked for.
2. A reply never reaches me without its parent's headline, unless I already have that.
3. I'm never sent routine text while an urgent headline is left waiting that would fit beside the
   notices of urgent posts and the urgent headlines already chosen.
4. Nothing counts as read until I confirm a bundle that had it, whether or not I wanted it. What I've
   confirmed isn't sent again.
5. My bundle tells me truly what's still waiting.
6. A post that was accepted is never lost or changed. Ending it never deletes or alters its text.
7. Only my team can read the board or post to it.
8. Once a member is removed, whatever their role, they can't get in under that account again.
9. Nobody can remove or reset a member whom they don't outrank, or add one who outranks them.
10. Asking at the same time as others gets me the same bundle as asking alone.
11. No new bundle brings me the summary or body of a post that has ended, and its headline comes only
    when a current reply needs it, showing its marks or its expiry.
12. If someone else withdraws a post that I have or was sent, every bundle brings the notice or
    counts it as waiting, until I've confirmed it.
13. I'm never sent any text while the notice of an urgent post is left waiting and would fit beside
    the other such notices.
14. A withdrawal is for good, and a post's first one stands. A post that isn't withdrawn is current
    whenever the clock is before its expiry.
15. I'm never sent the summaries or bodies of posts that I didn't ask for, if leaving those out would
    have let in more of one that I did.
16. Wanting posts changes only what that one bundle brings, and every other rule here outranks it. It
    never keeps out an urgent headline, nor the start of the thread above one.

## Other rules

### Posting
- None of a post's three texts may be empty or only white space.
- A `parent` or a `replaces` below 1 gets 400. An unknown `parent` gets 422 `no_parent`.
- Replies nest 500 deep (422 `too_deep`).
- A post's idempotency key lasts 30 days.
- A post that a fast clock dated in the future counts toward its author's daily limits, until 24 hours
  after the time that it shows.
- A full board refuses every new post, whoever sends it and however urgent it is. It stays full until
  a 32nd of the memory is freed, or the server restarts.
- A full board's 507 is reported ahead of a daily limit's 429, and that ahead of any 422 or 403.

### Bundles
- A text is never cut. One that's larger than the allowance waits for a larger one, or for a fetch.
- An old urgent post goes ahead of today's routine ones until it's been read, or has ended.
- A wanted reply whose headline doesn't fit along with those above it takes no room at all. To start
  such a thread, want its earlier posts.
- An ended headline that a current reply needs may come ahead of that reply, in an earlier bundle.
- A bundle shows the board as it was when it was packed. An unconfirmed one is packed afresh, so it's
  the same again only if it's still the best bundle.
- A bad `confirm` (404) is reported ahead of an unknown wanted post (422 `no_post`), and that ahead of
  an allowance that's too small. An error's body isn't held to the allowance.
- A bundle whose offer can't be saved isn't sent, so a full disk stops even urgent headlines (507).
- A bundle's id is a short hash. In the rare case that a different bundle which the reader can confirm
  already has it, the request gets 409 `id_in_use`. Ask for fewer bytes, so that the bundle differs.

### Notices and fetches
- Someone who withdraws or replaces a post that's already withdrawn is still owed its notice.
- A fetch settles no notice, even if it shows the marks, and `HEAD` earns none.
- A first fetch of a post is saved before it's answered, so it waits for a slow or hung disk. As on
  any route that saves, a browser's prefetch gets 403 `other_site`.

### Members
- A member's name can have 64 bytes, which is about 21 Nepali characters.
- A session lasts a year, or 90 days without use.
- What's been received is kept for each account, not each phone. A new member has every current post
  waiting, so to start again on an empty phone, a member is removed and added back.
- A removed member's posts stay, under the name that they had. If they're added back, they aren't the
  author of those, so as a worker they can't withdraw them.
- A name counts as used once `ADMIN_NAME` has had it, even if it added nobody because a member had
  that name. Any other removed member's name is free, and `ADMIN_NAME` makes a new account with it.
- Data from before admins had ranks doesn't say which came from `ADMIN_NAME`. Until there's a new one,
  the first admin counts as the newest, so a restart that names any other logs the warning.
