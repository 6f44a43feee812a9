// Checks every bundle in generated histories of a board.
import server/scenarios { Reply, kill, move_clock, start }
import ../scenes {
  add_member, admin, ask, confirm, confirm_bundle, log_in_as, seconds_in, with_server, withdraw,
}
import ./checks { check_bundle }
import ./phone { Entry, Phone, posts_in }
import ./session { make_post, mark_withdrawn }

table Wording | text: Str {
  short       | "Ok"
  nepali      | "पहिरोले बाटो बन्द छ"
  escaped     | "\"Go\"\n\\back\u{1}"
  long        | "The upper trail is closed until the engineers have looked at the second bridge, so go round by the river"
}

type Author = ann | raj | reader
data NewPost { author: Author, is_urgent: Bool, parent: u8?, texts: [Wording; 3], expires: Bool }
type Allowance = Int where 110 <= it <= 900
type Picks = List<u8> where it.size <= 20

type Action =
  | post(NewPost, u8?)  // It may replace an earlier one.
  | withdraw(Author, u8)
  | hour_passes
  | clock_goes_back
  | ask(Allowance)
  | ask_and_confirm(Allowance, u8)
  | want(Allowance, Picks)
  | confirm(u8)
  | fetch(u8)
  | crash

type Actions = List<Action> where it.size <= 20

test "every bundle keeps the rules, and the reader catches up in the end" (
  backlog: [NewPost; 8],
  actions: Actions,
) with scenarios {
  set_time_limit(5m)
  with_server(() => {
    for author in Author.all { _ = add_member(admin(), author.name, "coordinator") }
    authors = Author.all.map(author => log_in_as(author.name))
    reader = authors[Int(Author.reader)]
    var board = List<Entry>(), phone = Phone(), bundles: List<Reply> = [ask(reader, 110)]

    for action in backlog.map(new => Action.post(new, none)) + actions {
      match action {
        :post(new, replaced) => {
          priority = if new.is_urgent { "urgent" } else { "routine" }
          parent = if board.is_empty() {
            none
          } else {
            new.parent.map(back => board.size - Int(back) % board.size)
          }

          texts = new.texts.map(wording => wording.text)
          replaces = replaced.map(back => board.size - Int(back) % board.size)
          expires = if new.expires { some(seconds_in(1h)) } else { none }
          author = authors[Int(new.author)]
          post = make_post(author, new.author.name, priority, texts, parent, replaces, expires)
          if replaces is some(id) {
            mark_withdrawn(edit board[id - 1], edit phone, new.author is :reader, post.id)
          }

          if new.author is :reader { phone.keep([post]) }
          board.push(post)
        }
        :withdraw(member, back) => {
          id = board.size - Int(back) % board.size
          expect withdraw(authors[Int(member)], id).status() == 204
          mark_withdrawn(edit board[id - 1], edit phone, member is :reader, none)
        }
        :hour_passes => move_clock(1h)
        :clock_goes_back => move_clock(0s - 1h)
        :ask(bytes) => {
          bundle = ask(reader, bytes)
          check_bundle(board, phone, bundle, bytes)
          expect ask(reader, bytes).body == bundle.body
          phone.note_sent(posts_in(bundle))
          bundles.push(bundle)
        }
        :ask_and_confirm(bytes, back) => {
          earlier = recent(bundles, back)
          bundle = ask(reader, bytes, earlier.text_at("id"))
          phone.keep(posts_in(earlier))
          check_bundle(board, phone, bundle, bytes)
          phone.note_sent(posts_in(bundle))
          bundles.push(bundle)
        }
        :want(bytes, picks) => {
          want = picks.map(back => board.size - Int(back) % board.size)
          bundle = ask(reader, bytes, want: want)
          check_bundle(board, phone, bundle, bytes, want)
          phone.note_sent(posts_in(bundle))
          bundles.push(bundle)
        }
        :confirm(back) => {
          earlier = recent(bundles, back)
          expect confirm_bundle(reader, earlier.text_at("id")).status() == 204
          phone.keep(posts_in(earlier))
        }
        :fetch(back) => {
          // The headlines above a post are sent unless they've been confirmed, and none is marked.
          post = board[board.size - 1 - Int(back) % board.size]
          above = phone.needs(board, if post.parent is some(parent) { [parent] } else { [] })
          thread = posts_in(reader.get("/posts/{post.id}"))
          expect thread == above.reversed() + [post]
          phone.note_sent(thread)
        }
        :crash => {
          kill()
          start([])
        }
      }
    }

    // Any one text fits in 400 bytes, so each bundle has to bring something.
    while phone.waiting(board).bytes > 0 {
      bundle = ask(reader, 400)
      check_bundle(board, phone, bundle, 400)
      expect not posts_in(bundle).is_empty()
      expect confirm_bundle(reader, bundle.text_at("id")).status() == 204
      phone.keep(posts_in(bundle))
    }

    expect board.all(post => post.has_ended() or phone.has(post.id, :body))
    expect ask(reader, 400).int_at("waiting.bytes") == 0
  })
}

fn recent(bundles: [Reply], back: u8) -> Reply {
  bundles[bundles.size - 1 - Int(back) % bundles.size]
}
