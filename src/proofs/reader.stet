// What has to hold across several calls on a Reader. These are proved, and never run.
part of reader

// Two bundles are offered under one id, and the phone confirms it. Whichever one arrived, only what
// was in it is marked as read.
pub fn confirms_either_offer(
  before: Reader,
  id: Str,
  first: [Delivery],
  second: [Delivery],
) -> ProofOnly<Bool> {
  claim succeeds and result

  var reader = copy before
  reader.offer(id, first) catch _ { return proof_only(true) }
  was_second_sent = reader.tries_offer(id, second)
  reader.confirm(id)
  proof_only(
    reader.has_gained(before, first) and if was_second_sent { reader.has_gained(before, second) }
  )
}

// A confirmation is repeated after its id was offered again, and marks nothing more.
pub fn repeats_confirmation(
  before: Reader,
  id: Str,
  first: [Delivery],
  second: [Delivery],
) -> ProofOnly<Bool> {
  claim succeeds and result

  var reader = copy before
  reader.offer(id, first) catch _ { return proof_only(true) }
  reader.confirm(id)
  _ = reader.tries_offer(id, second)
  reader.confirm(id)
  proof_only(reader.has_gained(before, first))
}

fn Reader.tries_offer(edit self, id: Str, deliveries: [Delivery]) -> Bool {
  @offer(id, deliveries) catch _ { return false }
  true
}
