# Reviews

## 2027-01-08, at c06261b

**No bug was found.**

### What was tried
All of it ran on the built server, except a wrong clock and a full disk, which were simulated.

- 11,241 requests for bundles, in 60 random histories with threads, `want`, withdrawals, replacements,
  expiries, late confirmations and restarts. Each agreed with a separate model written from README.md:
  byte for byte but for its id, or refused as too small.
- Nepali names and text, control characters, text that looks like JSON, the longest post, the largest
  numbers, and a team of 1,225.
- 12 writers and 6 readers at once, through 8 kills, with each idempotency key sent by two writers.
  Nothing was lost, saved twice or sent again. Keys also outlast a new login and a new password.
- Requests held open across a removal, a password reset and a logout. None saved anything or got any
  text. For a moment, such a request can still get 422 `no_post` or `too_small` in place of 401.
- Uploads that take 55 s, a download that takes 66 s, and a stranger's 900 unfinished logins.
- Full 128 MB boards, with 30 readers at once, restarts, and every post withdrawn. With 142,457 urgent
  replies at depth 500, one bundle took 0.3 s, and 30 at once took 11 s. Too many unconfirmed 1 MB
  bundles got 500, as README.md warns, but small bundles, logins and withdrawals still worked.
- A second server on the same data, and a log that's damaged, emptied or missing, all refuse to start.
  A log cut in half starts with the posts before the cut, and logs only that it dropped a torn line.

### For the owner to decide
README.md or NOTES.md allows each of these, but each could hurt someone. The worst comes first.

1. **Should a fast clock end a warning for good?** An urgent post expires in 7 days. The server's clock
   jumps 30 days ahead, one member asks for a bundle, and the clock is corrected. Another member then
   gets no posts and nothing waiting, though the post has a week to run. Its author isn't told.
2. **Should a reader be told when a post that they fetched is withdrawn?** Bo reads the urgent "Bridge is
   safe" by `GET /posts/1`, and Sita withdraws it. His next bundle has no notice, and nothing waiting.
   It's the same for a bundle that he saved but hasn't confirmed. After 20 other unconfirmed bundles,
   confirming it gets 404 and the notice never comes, though NOTES.md says that "nothing is lost".
3. **Should `want` be able to hold back an urgent reply for ever?** The urgent "Landslide" is under six
   routine headlines of 60 letters. A reader who takes 600 bytes a day gets it on day 3. One who also
   wants each day's new post (a 100-letter summary and a 200-letter body) still lacks it on day 30.
   `waiting` does count it.
4. **Should a full disk stop urgent headlines?** `POST /bundles` gets 507 until there's room again.
   `GET /posts/:id` still works, but the reader has to guess the id.
5. **Should the log say when a new `ADMIN_NAME` added nobody, and only then?** Every ordinary restart
   with `ADMIN_NAME=sita` logs "WARNING: no working admin has the admin's name", though she works and
   outranks everyone. If a rogue admin has added a member `maya`, restarting with `ADMIN_NAME=maya` adds
   nobody, and logs that same line. So the one warning that matters looks like all the others.
6. **Should a wanted urgent post go ahead of other urgent headlines?** This is the open question in
   NOTES.md. With two urgent posts and 200 bytes, `"want":[1]` brings post 2 and none of post 1.
7. **Should names that look alike be refused?** Beside `sita`, staff can add `sіta` with a Cyrillic і.
   A bundle names a post's author by nothing else.
8. **Should a fetched reply bring the headlines above the reader's own post?** Bo replies to a post that
   no bundle has brought him, and Sita answers him. `GET` of her answer brings it alone, though
   README.md says that it comes with "the missing headlines above it". He does have its parent.

Also, README.md's 30,000 posts on a full 128 MB board were 26,175 when each had an `Idempotency-Key`.

## 2027-01-08, a second review, at dfcffd9

**No bug was found.** The code is the same as above, so this looked where that review didn't.

### What was tried
All of it ran on the built server, except the passing of days and a wrong clock, which were simulated.

- Upgrades of full 128 MB boards that the builds at 7cece2e and e3a9488 had saved. Sessions, receipts,
  unconfirmed bundles and idempotency keys all carried over.
- 30 readers catching up on the whole of a full 128 MB board, with 15% of responses lost, through 16
  kills and shutdowns and several rewrites of the log. Each saved every text once, and in order.
- A board of 3,000,000 short posts, where a bundle took 3.5 s.
- One member flooding `POST /bundles` on 300 connections, or hanging up on each. Another's bundles still
  took at most 0.1 s. A stranger's 1,000 unfinished requests didn't make a board look full.
- README.md's settings for a proxy. A small bundle's headers took 212 bytes. Guesses at a member's
  password from 40 addresses didn't hold up that member's login.
- Names and passwords that differ by case, spaces, accents or invisible characters, a removed admin's
  name respelled in `ADMIN_NAME`, and idempotency keys reused on the account routes.
- A session used daily for a year, with a power cut each day. It lasted the year. A cut can forget a use
  from its last 40 s or less, and the 90 days then run from the use before.
- A limit on file size. Withdrawals and removals still worked, and the rest resumed once it was lifted.
- `DATA` reached through a link, and deleted, swapped or overwritten while in use (questions 3 and 4).

### For the owner to decide
An owner could accept each of these, but each could hurt someone. The worst comes first.

1. **Should one worker be able to fill the board?** On a new 128 MB server, one worker sent 725 of the
   longest Nepali posts in about a second, which is within the daily 1,000. Sita removed him and
   withdrew them all, and her urgent post still got 507. A restart made room for just two posts. The
   507 says only "there's no room to save it". The advice to raise `STET_MEMORY` goes only to the log.
2. **Should bundles that were never confirmed keep out urgent posts?** On a 128 MB board with 20,000 of
   its 30,000 posts, 30 readers each left six 1 MB bundles unconfirmed, and an urgent post got 507. It
   still did after they had all caught up. After a restart, the board filled at about 23,800. README.md
   does advise 512 MB for bundles of that size.
3. **Should README.md say how to restore a backup, and what that undoes?** Post ids are used again. Bo
   gets post 1 and the notice of its withdrawal, an earlier backup is restored, and the urgent
   "Landslide" becomes post 1. A phone that merges by `id`, as README.md says to, would show it as
   withdrawn. A member who was removed after the backup gets in again with their old token. Also, if
   the backup is copied over a running server's files, posts still get 201, but the next start refuses
   the data as damaged.
4. **Should `/healthz` say `ok` when nobody can get a bundle?** With `DATA` swapped for a copy under a
   running server, posts and bundles got 503 until a restart, while `/healthz` gave 200. For the first
   10 ms or so, a post can still get 201, and it's saved only in the folder that was moved away.
5. **Should a login end another session?** After a member's 20 further logins, as from a script, their
   phone's new token gets 401. NOTES.md says only that a session lasts a year, or 90 days without use.
   A clock that's 100 days fast for two hours also ends a session for good. Either way they must log
   in again, with some of their minute of signal.
6. **Should a notice lead to the current replacement?** Bo has post 1. Post 2 replaces it, and post 3
   replaces post 2. His next bundle has `{"id":1,"withdrawn":true,"replaced_by":2}` and post 3, with
   nothing waiting. Post 2 never comes, and nothing tells him that post 3 is the correction.
