# Reviews

## 2027-01-08, at c06261b

**No bug was found.**

### What was tried
All of it ran on the built server, except a wrong clock and a full disk, which were simulated.

- 11,241 requests for bundles, in 60 random histories with threads, `want`, withdrawals, replacements,
  expiries, late confirmations and restarts. Each agreed with a separate model written from README.md:
  byte for byte but for its id, or refused as too small.
- Nepali names and text, control characters, text that looks like JSON, the longest post, the largest
  numbers, and a team of 1,225.
- 12 writers and 6 readers at once, through 8 kills, with each idempotency key sent by two writers.
  Nothing was lost, saved twice or sent again. Keys also outlast a new login and a new password.
- Requests held open across a removal, a password reset and a logout. None saved anything or got any
  text. For a moment, such a request can still get 422 `no_post` or `too_small` in place of 401.
- Uploads that take 55 s, a download that takes 66 s, and a stranger's 900 unfinished logins.
- Full 128 MB boards, with 30 readers at once, restarts, and every post withdrawn. With 142,457 urgent
  replies at depth 500, one bundle took 0.3 s, and 30 at once took 11 s. Too many unconfirmed 1 MB
  bundles got 500, as README.md warns, but small bundles, logins and withdrawals still worked.
- A second server on the same data, and a log that's damaged, emptied or missing, all refuse to start.
  A log cut in half starts with the posts before the cut, and logs only that it dropped a torn line.

### For the owner to decide
README.md or NOTES.md allows each of these, but each could hurt someone. The worst comes first.

1. **Should a fast clock end a warning for good?** An urgent post expires in 7 days. The server's clock
   jumps 30 days ahead, one member asks for a bundle, and the clock is corrected. Another member then
   gets no posts and nothing waiting, though the post has a week to run. Its author isn't told.
2. **Should a reader be told when a post that they fetched is withdrawn?** Bo reads the urgent "Bridge is
   safe" by `GET /posts/1`, and Sita withdraws it. His next bundle has no notice, and nothing waiting.
   It's the same for a bundle that he saved but hasn't confirmed. After 20 other unconfirmed bundles,
   confirming it gets 404 and the notice never comes, though NOTES.md says that "nothing is lost".
3. **Should `want` be able to hold back an urgent reply for ever?** The urgent "Landslide" is under six
   routine headlines of 60 letters. A reader who takes 600 bytes a day gets it on day 3. One who also
   wants each day's new post (a 100-letter summary and a 200-letter body) still lacks it on day 30.
   `waiting` does count it.
4. **Should a full disk stop urgent headlines?** `POST /bundles` gets 507 until there's room again.
   `GET /posts/:id` still works, but the reader has to guess the id.
5. **Should the log say when a new `ADMIN_NAME` added nobody, and only then?** Every ordinary restart
   with `ADMIN_NAME=sita` logs "WARNING: no working admin has the admin's name", though she works and
   outranks everyone. If a rogue admin has added a member `maya`, restarting with `ADMIN_NAME=maya` adds
   nobody, and logs that same line. So the one warning that matters looks like all the others.
6. **Should a wanted urgent post go ahead of other urgent headlines?** This is the open question in
   NOTES.md. With two urgent posts and 200 bytes, `"want":[1]` brings post 2 and none of post 1.
7. **Should names that look alike be refused?** Beside `sita`, staff can add `sіta` with a Cyrillic і.
   A bundle names a post's author by nothing else.
8. **Should a fetched reply bring the headlines above the reader's own post?** Bo replies to a post that
   no bundle has brought him, and Sita answers him. `GET` of her answer brings it alone, though
   README.md says that it comes with "the missing headlines above it". He does have its parent.

Also, README.md's 30,000 posts on a full 128 MB board were 26,175 when each had an `Idempotency-Key`.
