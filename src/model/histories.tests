// Checks every bundle in generated histories of a board.
import server/scenarios { Reply, kill, move_clock, start }
import ../scenes { seconds_in, with_server }
import ./phone { posts_in }
import ./session { Member, Session, Texts }

table Wording | text: Str {
  short       | "Ok"
  nepali      | "पहिरोले बाटो बन्द छ"
  escaped     | "\"Go\"\n\\back\u{1}"
  long        | "The upper trail is closed until the engineers have looked at the second bridge, so go round by the river"
}

table Author | member: Member {
  ann        | :ann
  raj        | :raj
  reader     | :reader
}

// Picks a post or a bundle by counting back from the newest, and wraps around at the oldest.
type Back = u8

fn pick<T: Copy>(items: [T], back: Back) -> T { items[items.size - 1 - Int(back) % items.size] }

data NewPost { author: Author, is_urgent: Bool, parent: Back?, texts: [Wording; 3], expires: Bool }
type Allowance = Int where 110 <= it <= 900
type Picks = List<Back> where it.size <= 20

type Action =
  | post(NewPost, Back?)  // It may replace an earlier one.
  | withdraw(Author, Back)
  | hour_passes
  | clock_goes_back
  | ask(Allowance)
  | ask_and_confirm(Allowance, Back)
  | want(Allowance, Picks)
  | confirm(Back)
  | fetch(Back)
  | crash

type Actions = List<Action> where it.size <= 20

test "every bundle keeps the rules, and the reader catches up in the end" (
  backlog: [NewPost; 8],
  actions: Actions,
) with scenarios {
  set_time_limit(5m)
  with_server(() => {
    var session = Session("coordinator")
    var bundles: List<Reply> = [session.ask_and_check(110)]
    for new in backlog { make_post(edit session, new, replaced: none) }
    for action in actions { act(edit session, edit bundles, action) }
    check_catches_up(edit session)
  })
}

// `bundles` is all that the reader has been offered so far.
fn act(edit session: Session, edit bundles: List<Reply>, action: Action) {
  match action {
    :post(new, replaced) => make_post(edit session, new, replaced)
    :withdraw(author, back) => session.withdraw(author.member, pick(session.board, back).id)
    :hour_passes => move_clock(1h)
    :clock_goes_back => move_clock(0s - 1h)
    :ask(bytes) => {
      bundle = session.ask_and_check(bytes)
      again = session.ask_and_check(bytes)
      expect again.body == bundle.body
      bundles.push(bundle)
    }
    :ask_and_confirm(bytes, back) => bundles.push(session.ask_and_check(bytes, pick(bundles, back)))
    :want(bytes, picks) => {
      want = picks.map(back => pick(session.board, back).id)
      bundles.push(session.ask_and_check(bytes, want: want))
    }
    :confirm(back) => session.confirm(pick(bundles, back))
    :fetch(back) => session.fetch_and_check(pick(session.board, back).id)
    :crash => {
      kill()
      start([])
    }
  }
}

fn make_post(edit session: Session, new: NewPost, replaced: Back?) {
  priority = if new.is_urgent { "urgent" } else { "routine" }
  [headline, summary, body] = new.texts
  texts = Texts { headline: headline.text, summary: summary.text, body: body.text }
  parent = if session.board.is_empty() {
    none
  } else {
    new.parent.map(back => pick(session.board, back).id)
  }

  replaces = replaced.map(back => pick(session.board, back).id)
  expires = if new.expires { some(seconds_in(1h)) } else { none }
  session.post(new.author.member, priority, texts, parent, replaces, expires)
}

// Any one text fits in 400 bytes, so each bundle has to bring something.
fn check_catches_up(edit session: Session) {
  while session.phone.waiting(session.board).bytes > 0 {
    bundle = session.ask_and_check(400)
    expect not posts_in(bundle).is_empty()
    session.confirm(bundle)
  }

  expect session.board.all(post => post.has_ended() or session.phone.has(post.id, :body))
  last = session.ask_and_check(400)
  expect last.int_at("waiting.bytes") == 0
}
