# Catch Up in Few Bytes

This is an HTTP message board for a field team that may get one minute of signal a day. Each post is
urgent or routine, and has a headline, a summary and a body. A reader says how many bytes they can
take, and gets a *bundle* of the most useful unread text that fits, with a count of what's still
waiting. That text is offered again until they confirm that it arrived.

The board makes three promises, and each is [proved](#whats-proved-and-whats-tested) for every board
and every size of bundle:

1. **A bundle never exceeds the number of bytes that was asked for.**
2. **A reply never arrives in a bundle without its parent's headline,** unless the reader already has it.
3. **No routine text is included while an urgent headline that would fit is left waiting.**

## Running it

Build the server and start it. The two settings add the first member, who is an admin.

    stet build
    ADMIN_NAME=sita ADMIN_PASSWORD='a long password' tmp/main

Then run this in another terminal. Sita adds a worker and posts a warning, and the worker asks for 300
bytes.

    api=127.0.0.1:8080
    field() { sed "s/.*\"$1\":\"\([^\"]*\)\".*/\1/"; }
    sita=$(curl -s $api/login --json '{"name":"sita","password":"a long password"}' | field token)
    curl -s $api/members --oauth2-bearer $sita \
      --json '{"name":"bikash","password":"up in the hills","role":"worker"}'
    curl -s $api/posts --oauth2-bearer $sita --json '{"priority":"urgent",
      "headline":"Bridge is out at Dobhan","summary":"Take the upper trail.",
      "body":"The east footing washed away last night. The upper trail adds two hours, so leave by noon."}'

    bikash=$(curl -s $api/login --json '{"name":"bikash","password":"up in the hills"}' | field token)
    curl -s $api/bundles --oauth2-bearer $bikash --json '{"bytes":300}'

The body doesn't fit, so he gets this bundle. Yours will be on one line, and have its own time in `at`.

    {"posts":[{"id":1,"priority":"urgent","from":"sita","at":1799354400,
      "headline":"Bridge is out at Dobhan","summary":"Take the upper trail."}],
     "waiting":{"urgent":[0,0,1],"routine":[0,0,0],"bytes":109},"id":"X5pBsxzH"}

Once his phone has saved it, one request confirms it and fetches the next:

    curl -s $api/bundles --oauth2-bearer $bikash --json '{"bytes":300,"confirm":"X5pBsxzH"}'

### In the field

`HOST` (127.0.0.1), `PORT` (8080) and `DATA` (the folder `data`) say where the server listens and saves.
The board can take half of `STET_MEMORY`, which is the machine's memory unless you set it.
[Memory](#memory) says how much to allow. Back `DATA` up before you upgrade, since an older build may
not open it again.

Put the server behind a TLS proxy that sends `X-Forwarded-For`. Set `HOSTS` to its public name, and
`STET_BEHIND_PROXY=https`, or a stranger's wrong passwords will hold up everyone's logins.

## Posts, and how they end

A post can reply to another, which is its `parent`. A reader *has* the posts that they wrote, and what
was in the bundles that they confirmed. They can also *fetch* a whole post by its id, which marks
nothing as read.

A post is *current* until it's withdrawn or expires. Then it has *ended*. It keeps its text and can
still be replied to, and its replies stay current.

- **Its author, a coordinator or an admin can withdraw it,** or post another that `replaces` it. Others
  get 403 `forbidden`. A withdrawal is for good. A second one succeeds, but the first stands.
- **It expires at the second that `expires` gave,** which can be up to 366 days ahead (or else 422
  `bad_expiry`). That time comes with the headline, and the phone has to check it, since nothing is
  sent when it passes.
- **Expiry goes only by the server's clock when a bundle is packed.** So setting that clock back can
  make an expired post current again.
- **Its text is no longer sent in bundles, or counted as waiting.** The exception is its headline,
  while the reader needs that above a current post whose headline they lack. It's then packed and
  counted as routine, though it shows its own `priority`.
- **A withdrawn post's headline always comes with its *marks*.** Those are `"withdrawn":true`, and
  `"replaced_by":N` if it was withdrawn by being replaced.

### Notices

A *notice* tells a reader that a post was withdrawn. It's an entry in a bundle that has just the post's
id and marks, like `{"id":1,"withdrawn":true,"replaced_by":2}`.

- **A reader is owed one if they wrote the post, or were ever sent its headline without the marks,**
  unless they withdrew it. Any bundle or fetch counts, confirmed or not, so a phone may get the notice
  of a post that it never saved.
- **A notice isn't the headline.** If a current reply needs that, it still comes, in the same entry
  when both come together.
- **Two kinds of sending earn no notice.** One is a fetch when nothing can be saved, as on a full
  disk, which still answers. The other is what an older build sent without recording it. Such a bundle
  earns its notices only once it's confirmed, and such a fetch never does.

## Bundles

- `bytes` is the reader's *allowance*, and limits the response's body. Leave about 200 more for HTTP's
  headers. 250 bytes can always say what's waiting, and 1,700 can carry any one headline. An allowance
  that can't say what's waiting gets 422 `too_small`.
- `posts` has only the parts that the reader lacks, so merge them by `id`. A parent comes before its
  replies. `parent`, `priority`, `from`, `at` and `expires` (Unix seconds) come with the headline.
- `waiting` counts the `[headlines, summaries, bodies]` of each priority that remain after this
  bundle, and the bytes that they would take in `posts`, with a comma for each post. If any
  notices remain, it also has `"notices":N`, and its `bytes` includes them. A post's notice and its
  headline are each counted, but their entry's bytes only once.
- Until a bundle is confirmed, its text and notices stay unread and are offered again. A reader can
  confirm any of their last 20 unconfirmed bundles, in any order, and repeat any of their last 20
  confirmations. Any other id gets 404 `no_bundle`. Ask again without it, and nothing is lost.
- A request that's refused saves nothing, not even its `confirm`.

A bundle is filled in this order. Each step but the fifth takes the newest post first, and each skips
what doesn't fit.

1. Notices of urgent posts.
2. Urgent headlines that need no routine headline above them.
3. The other urgent headlines, with the headlines above them.
4. The start of any thread that's too long to reach its urgent reply in this bundle.
5. The posts in `want`, in the order given.
6. Urgent summaries, and then urgent bodies.
7. Notices of routine posts.
8. Routine headlines, then summaries, then bodies.

### Asking for posts

To get the rest of a post sooner, name it in `want`, as in `{"bytes":600,"want":[12,7]}`. That's for
this request alone. Any `confirm` takes effect first.

- **Each gets all that fits before the next gets any:** its headline with any missing ones above it,
  then its summary, then its body. A text that doesn't fit waits, and the next post is tried.
- **Notices of urgent posts, urgent headlines and the starts of their threads still come first,** just
  as they would without `want`. So a wanted urgent post doesn't go ahead of other urgent headlines.
- **A repeated id changes nothing,** and nor does a post that the reader has whole. Of a post that has
  ended, wanting it brings only a headline that a current reply needs, and doesn't hurry its notice.
- **More than 20 ids, or an id below 1, gets 400,** and an unknown post gets 422 `no_post`.

## Routes

Bodies are JSON. All routes but `/login` and `/healthz` need `Authorization: Bearer TOKEN`.

| Route | Body | What it does |
|-|-|-|
| `POST /posts` | `priority` (`urgent` or `routine`), `headline`, `summary`, `body`, and optionally `parent`, `replaces` and `expires` | Returns the post's `id`. Send an `Idempotency-Key` header, so that a retry can't post twice. With `replaces`, it also withdraws that post, or does neither (422 `no_post` if it's unknown). |
| `POST /posts/:id/withdraw` | | Withdraws a post, even on a full board. It's safe to retry. |
| `POST /bundles` | `bytes` (up to 1,000,000), and optionally `confirm` and `want` (up to 20 post ids) | Returns a bundle. It's safe to retry. |
| `POST /bundles/:id/confirm` | | Marks a bundle as received. It's safe to retry. |
| `GET /posts/:id` | | Returns a whole post, even one that has ended, with any marks and the missing headlines above it. It has no limit on size. It marks nothing as read, but earns the notices of all that it brings. |
| `POST /login` | `name`, `password` | Returns a `token`. |
| `POST /logout` | | Ends the session. |
| `PUT /me/password` | `old_password`, `password` | Ends the caller's sessions, and returns a new `token`. |
| `GET /members` | | Lists the team. |
| `POST /members` | `name`, `password`, `role` (`worker`, `coordinator` or `admin`) | Adds a member. |
| `PUT /members/:id/password` | `password` | Resets a password, and ends that member's sessions. |
| `DELETE /members/:id` | | Removes a member. |
| `GET /healthz` | | Says `ok` while the server is running. |

Only coordinators and admins, who are the *staff*, can use `/members`. An error looks like
`{"error":"too_small","message":"Ask for at least 85 bytes."}`.

## Limits

- A headline can have 200 characters, a summary 1,000 and a body 20,000.
- In any 24 hours, a member can make 1,000 posts and post 2,000,000 bytes. That counts headlines,
  summaries and bodies as a bundle writes them, without their enclosing quotes, whether or not they've
  ended. A post that would go over gets 429 `too_many`, and saves nothing.
- A daily limit's 429 says `Retry-After: 1`, however long the limit has left.
- A member has 20 sessions at most, so a 21st login ends one of the others.
- A fetch goes up a thread only as far as the first headline that the reader has.
- `replaced_by` can name a post that was itself replaced. Fetch that post to find the next.
- A full board holds fewer posts if they have idempotency keys.
- `/healthz` says `ok` even when nothing can be saved.
- Restore a backup only with the server stopped. Post ids made since the backup are then used again,
  and members removed since can get back in.

## Who may manage whom

Staff can remove a member, or reset their password, only if they outrank them. Otherwise they get 403
`outranked`, so nobody can remove themselves. From the top, the ranks are:

1. The admins added by `ADMIN_NAME`, the newest first.
2. The admins added through `POST /members`, who are equals. Both kinds show as `admin`.
3. Coordinators.
4. Workers.

Restarting with a new `ADMIN_NAME` and `ADMIN_PASSWORD` adds an admin above everyone. Restarting with
a name that `ADMIN_NAME` has had before, or that a member has, changes nothing. That logs a warning,
unless it names the newest admin from `ADMIN_NAME`. Admins who were saved before there were ranks
among them stay equals, in the second rank.

An admin can add a member in any role. A coordinator can add only workers, and otherwise gets 403
`outranked`.

### When one of the staff leaves

Staff know the passwords that they set, and the server can't tell who's typing. So someone who was
removed can still log in to any other account that they added or reset, until its password changes.
An admin may have added another admin for just that. To shut them out:

1. If they're the newest admin from `ADMIN_NAME`, or may know that admin's password, or nobody
   outranks them, restart with a new `ADMIN_NAME` and a new `ADMIN_PASSWORD`.
2. As the newest admin from `ADMIN_NAME`, remove them with `DELETE /members/:id`.
3. Go through `GET /members`, admins first and then coordinators. Remove each account that isn't a
   teammate's. Reset each password that they may have set, and tell its owner the new one. That ends
   the account's sessions. The list doesn't say who set a password, so if in doubt, reset it.
4. List the members again, and repeat step 3 for any that were added or reset meanwhile.

For a lost phone, take the same steps, but reset its owner's password in step 2. Members should change
a password that they were given, with `PUT /me/password`, so that only they know it.

## Memory

**Allow at least 128 MB.** If readers ask for bundles of near 1 MB, allow 16 MB for each of them, so
512 MB for a team of 30. A post takes memory even after it has ended, so double `STET_MEMORY` once a
post gets 507 `memory` or a bundle gets 500.

Requests that come together take turns at the memory for packing. On four cores, 30 workers who each
ask a full board for 2,000 bytes at once all get their bundles:

| `STET_MEMORY` | Each post's text | Posts on a full board | Longest wait |
|-|-|-|-|
| 128M | 1,265 bytes | 30,000 | 0.4 s |
| 128M | 3 bytes | 135,000 | 2 s |
| 512M | 1,265 bytes | 145,000 | 2 s |
| 512M | 3 bytes | 670,000 | 10 s |

A bundle can still get 500 or 503 in these cases. Its posts stay unread, so it's safe to ask again.

- **Hundreds of unconfirmed 1 MB bundles.** Each keeps about 0.2 MB, and a reader can have 20. A full
  128 MB board has room for about 200, and a full 512 MB board for all 600 of a team of 30.
- **A board full of one-letter posts.** Packing takes up to 128 bytes for each post, however short.
  That leaves room for only about 45 unconfirmed 1 MB bundles in 128 MB, or 400 in 512 MB, and for fewer
  once most of its posts are withdrawn or the team has read them. Allow twice the memory that the
  board filled.
- **A 32 MB server.** Once its board is full, it can't be relied on even for small bundles.
- **A very large crowd.** A full 128 MB board serves about 150 requests at once, and more may get 503.
  Any request that has waited 30 seconds for its turn gets 503 `busy`.

## What's proved, and what's tested

`stet prove --thorough` checks the proofs, and `stet test --thorough --scripts` runs the tests.

### The three promises

These are proved of `pack` in src/bundle.stet, for any board, reader, allowance and `want`.

1. A bundle's whole JSON, including its `waiting`, is never larger than the allowance.
2. A reply that's new to the reader comes with its parent's headline, unless they have that.
3. An urgent headline waits only if it won't fit, with the headlines that it needs above it, beside the
   bundle's notices of urgent posts, its urgent headlines and the headlines that those need. A routine
   parent can keep out only an urgent reply that needs a routine headline too.

### What else is proved

**Of each bundle,** whose bytes src/wire.stet spells out:

- An allowance is refused as too small only if no bundle at all would fit, and 250 bytes is always
  enough.
- It has no summary or body of an ended post. It has the headline only if a current reply needs that,
  and then with any marks and expiry.
- Notices of urgent posts come first. One waits only if it won't fit beside the others that were sent.
- The threads above urgent replies come after the urgent headlines. A headline there waits only if it
  won't fit, with those above it, beside those notices, those urgent headlines and what was sent of
  those threads.
- Wanted posts come next, in the order given. Each gets all the text that fits beside all of the above
  and the wanted posts before it. Leaving out the summaries and bodies of posts that weren't wanted
  would let in no more of one that was.
- No further notice, headline, summary or body that's waiting could be added and still fit.
- It has exactly the stored text and marks that confirming it would record, and no text that the reader
  has already. Marks come again only with a headline that they lack.
- `waiting` has the true counts and bytes of what the reader would still be owed. So each notice
  that they're owed is either in the bundle or counted there.

**Of confirmations,** for the bundles that the server still remembers (src/reader.stet and
src/proofs/reader.stet):

- Offering a bundle marks nothing as read. Confirming it marks just what it had, and takes nothing back.
  Once a reader has a withdrawn post's headline and marks, they count as having all of it.
- If an id is offered twice, or again after it was confirmed, confirming it marks only what the
  reader was sent.

That it remembers a reader's last 20 unconfirmed bundles and last 20 confirmations is only tested. An
older id is told from a new one only by being a 48-bit hash of its bundle.

**Of the routes:**

- `POST /bundles` packs from the whole board, its saved withdrawals and expiries, and what the caller
  has and was sent. It uses just this request's `bytes`, `want` and `confirm`. The bundle that it saves
  as offered is the one that it puts in the response, and it records as sent just the posts that are in
  it without marks (src/bundles.stet). That a fetch records its posts is only tested.
- Of those who have a withdrawn post or are recorded as sent it, only the member who withdrew it is
  spared the notice. The others are owed it until they confirm a bundle that has its marks.
- A post that isn't withdrawn is packed as current just when the bundle's time is before any expiry.
  That this time is the clock's is only tested.
- Every route but `/login` and `/healthz` needs a signed-in caller (src/main.stet).

**Of every change to the data** (src/state_rules.stet), where all but the last are also checked on
every write:

- A post is never changed or removed. Posts are numbered without gaps, and a reply comes after its
  parent.
- A post is saved under the account that sent it. That its `from` shows that member's name is only
  tested.
- Only a post's author or one of the staff can withdraw it, and that's saved under their own account.
  A withdrawal is never changed or removed, and any replacement that it names is saved along with it.
- Only a member changes what they've received or been sent, and they lose none of either until they're
  removed.
- Nothing is marked as read unless the same change confirms a bundle that had it.

The proofs take the store and HTTP libraries at their word, and assume that the data began empty and
was written only by this program. They say nothing of a request that panics or runs out of time or
memory.

### What's only checked as it runs

The server checks the limits on texts, allowances, wanted posts, posts and bytes a day, and the depth
of replies. It also checks that a reader has a notice only of a withdrawn post, and that only an admin
adds staff, and none who outrank them. None of that is proved.

### What's only tested

Tests, and no proofs, check these things:

- That the bytes in src/wire.stet are valid JSON, and that a post's text reads back as it was written.
- Which of the bundles that meet the rules is chosen: the order in steps 6 to 8, and newest first.
- That `want` doesn't change which urgent notices and headlines come, or which threads are started,
  that a repeated id changes nothing, and that an unknown post is refused and saves nothing.
- That a valid request is accepted and its response is sent, and that a reader catches up in the end.
- That a post is saved with the text, priority, parent and expiry that were sent, and that
  `POST /bundles/:id/confirm` confirms the bundle that it names.
- That withdrawing or replacing a post withdraws that post, and that a bad expiry is refused.
- That `GET /posts/:id` brings a post's marks, and the missing headlines above it, even when nothing
  can be saved.
- That the daily limits count the right posts and bytes, and when `ADMIN_NAME` logs its warning.
- That a session is its member's and ends when it should, what each role may do, and that no reply
  to a stranger or a removed member depends on what was posted.
- Who outranks whom, that staff can remove and reset just those members, and that a removed member
  stays out, across restarts (src/team_model.tests).
- That posts, withdrawals and confirmations survive crashes, retries and races.
- That a board which is too full for another post can still be read, and that 30 readers who ask at
  once each get the bundle that they'd get alone (test/full.stet). Its posts can still be withdrawn,
  and their readers told (test/withdraw.stet).
