// Proves that until a round is over, its subject and its picture reach a player only through that
// player's own sight, and its private talk only if it's meant for them. Most functions here do one
// thing to two parties that differ only in their secrets, and compare all that comes out. The
// server never calls them. Add one for each new `pub` method that changes a party.
//
// The prover can't compare two runs of a loop that reads a round. So the party writes to many
// players with `Mail.send_each`, and gives roster.stet the players without the rest of the party.
//
// Many proofs end in the same `prove` steps. Those take `kept_secrets` a piece at a time: that both
// rounds ended or neither did, that the parties are still twins, and that as many messages went to
// the same players. Without them, more proofs pass only by a long search, which a harmless edit can
// lose. They can't move to a lemma, since each follows from the two calls just above it.
part of party

// The parties differ at most in their lists, subjects, pictures and private talk.
spec fn are_twins(one: Party, other: Party) -> Bool {
  have_same_setup(one, other) and one.deadline == other.deadline and match one.phase {
    :lobby => other.phase is :lobby and identical(one.rng, other.rng)
    :playing(round) => other.phase is :playing(twin) and round.is_twin_of(twin)
    :replay(_, _) => false
  }
}

spec fn have_same_setup(one: Party, other: Party) -> Bool {
  one.players == other.players
    and one.next_id == other.next_id
    and identical(one.seatings, other.seatings)
    and one.chat.has_same_open_lines(other.chat)
    and one.turn_time == other.turn_time
    and one.plan_time == other.plan_time
}

// Either both rounds have ended, or the parties are still twins. Then they've written to the same
// players in the same order, and if the viewer has the same sight of both, in the same words.
fn kept_secrets(
  one: Party,
  mail: Mail,
  other: Party,
  other_mail: Mail,
  viewer: PlayerId,
) -> ProofOnly<Bool> {
  if one.phase is :replay(_, _) and other.phase is :replay(_, _) { return proof_only(true) }
  has_same_sight = one.sight_of(viewer) == other.sight_of(viewer)
  proof_only(are_twins(one, other) and is_like_mail(mail, other_mail, viewer, has_same_sight))
}

spec fn is_like_mail(mail: Mail, other: Mail, viewer: PlayerId, has_same_sight: Bool) -> Bool {
  mail.messages.size == other.messages.size and every at, message in mail.messages {
    twin = other.messages[at]
    message.to == twin.to
      and if message.to == viewer and has_same_sight { message.text == twin.text }
  }
}

fn Party.sight_of(self, viewer: PlayerId) -> Sight {
  if @phase is :playing(round) { round.sight_of(viewer) } else { :nothing }
}

// Neither whether a newcomer is seated nor their limit on talk depends on any private talk.
pub fn joining_keeps_secrets(
  edit one: Party,
  edit other: Party,
  name: Name,
  now: MonotonicTime,
  viewer: PlayerId,
) -> ProofOnly<Bool> fails nothing {
  proved require are_twins(one, other)
  claim result

  var mail = Mail.new(), other_mail = Mail.new()
  answer = one.answer_to(edit mail, name, now)
  if answer != other.answer_to(edit other_mail, name, now) { return proof_only(false) }
  is_kept = kept_secrets(one, mail, other, other_mail, viewer)
  proof_only(is_kept and if answer is :seated(id) { one.chat.has_same_pace(other.chat, id) })
}

type Answer = seated(PlayerId) | refused(JoinRefusal)

fn Party.answer_to(edit self, edit mail: Mail, name: Name, now: MonotonicTime) -> Answer {
  :seated(@join(edit mail, name, now) catch refusal { return :refused(refusal) })
}

pub fn leaving_keeps_secrets(
  edit one: Party,
  edit other: Party,
  id: PlayerId,
  now: MonotonicTime,
  viewer: PlayerId,
) -> ProofOnly<Bool> fails nothing {
  proved require are_twins(one, other)
  claim result

  // Copies of the rounds lose the player first, to show that both parties will take the same path.
  if one.phase is :playing(was) and other.phase is :playing(twin_was) {
    var round = copy was, twin = copy twin_was
    round.leave(id)
    twin.leave(id)
    prove round.is_twin_of(twin)
    prove round.stage() == twin.stage() and was.stage() == twin_was.stage()
    prove round.is_over() == twin.is_over()
  }

  var mail = Mail.new(), other_mail = Mail.new()
  one.leave(edit mail, id, now)
  other.leave(edit other_mail, id, now)
  prove (one.phase is :replay(_, _)) == (other.phase is :replay(_, _))
  prove one.phase is :replay(_, _) or are_twins(one, other)
  prove one.phase is :replay(_, _) or mail.messages.size == other_mail.messages.size
  prove one.phase is :replay(_, _)
    or every at, message in mail.messages { message.to == other_mail.messages[at].to }
  kept_secrets(one, mail, other, other_mail, viewer)
}

pub fn coming_back_keeps_secrets(
  edit one: Party,
  edit other: Party,
  id: PlayerId,
  viewer: PlayerId,
) -> ProofOnly<Bool> fails nothing {
  proved require are_twins(one, other)
  claim result

  var mail = Mail.new(), other_mail = Mail.new()
  one.notice_line(edit mail, id)
  other.notice_line(edit other_mail, id)
  kept_secrets(one, mail, other, other_mail, viewer)
}

pub fn the_clock_keeps_secrets(
  edit one: Party,
  edit other: Party,
  now: MonotonicTime,
  viewer: PlayerId,
) -> ProofOnly<Bool> fails nothing {
  proved require are_twins(one, other)
  claim result

  var mail = Mail.new(), other_mail = Mail.new()
  one.tick(edit mail, now)
  other.tick(edit other_mail, now)
  prove (one.phase is :replay(_, _)) == (other.phase is :replay(_, _))
  prove one.phase is :replay(_, _) or are_twins(one, other)
  prove one.phase is :replay(_, _) or mail.messages.size == other_mail.messages.size
  prove one.phase is :replay(_, _)
    or every at, message in mail.messages { message.to == other_mail.messages[at].to }
  kept_secrets(one, mail, other, other_mail, viewer)
}

pub fn starting_keeps_secrets(
  edit one: Party,
  edit other: Party,
  id: PlayerId,
  now: MonotonicTime,
  viewer: PlayerId,
) -> ProofOnly<Bool> fails nothing {
  proved require are_twins(one, other)
  claim result

  // Copies of the parties take a start's two steps, so that the second can have its own proof.
  var one_copy = copy one, other_copy = copy other
  dealt = one_copy.deal_round()
  other_dealt = other_copy.deal_round()
  if one.phase is :lobby {
    prove (dealt is none) == (other_dealt is none)
    if dealt is some(round) and other_dealt is some(twin) {
      _ = beginning_keeps_secrets(edit one_copy, edit other_copy, round, twin, now, viewer)
    }
  }

  var mail = Mail.new(), other_mail = Mail.new()
  one.play(edit mail, id, :start, now)
  other.play(edit other_mail, id, :start, now)

  // Either both parties did as their copies did, or both refused in the same words.
  prove if old one.phase is :lobby and dealt is not none {
    identical(one, one_copy) and identical(other, other_copy)
  } else {
    are_twins(one, other) and mail.messages == other_mail.messages
  }

  kept_secrets(one, mail, other, other_mail, viewer)
}

fn beginning_keeps_secrets(
  edit one: Party,
  edit other: Party,
  round: Round,
  twin: Round,
  now: MonotonicTime,
  viewer: PlayerId,
) -> ProofOnly<Bool> fails nothing {
  proved require have_same_setup(one, other) and round.is_twin_of(twin)
  claim result

  var mail = Mail.new(), other_mail = Mail.new()
  one.begin_round(edit mail, round, now)
  other.begin_round(edit other_mail, twin, now)
  prove are_twins(one, other)
  prove mail.messages.size == other_mail.messages.size
  prove every at, message in mail.messages { message.to == other_mail.messages[at].to }
  kept_secrets(one, mail, other, other_mail, viewer)
}

pub fn being_ready_keeps_secrets(
  edit one: Party,
  edit other: Party,
  id: PlayerId,
  now: MonotonicTime,
  viewer: PlayerId,
) -> ProofOnly<Bool> fails nothing {
  proved require are_twins(one, other)
  claim result

  var mail = Mail.new(), other_mail = Mail.new()
  one.play(edit mail, id, :ready, now)
  other.play(edit other_mail, id, :ready, now)
  prove are_twins(one, other)
  prove mail.messages.size == other_mail.messages.size
  prove every at, message in mail.messages { message.to == other_mail.messages[at].to }
  kept_secrets(one, mail, other, other_mail, viewer)
}

// The two parties may be given different strokes.
pub fn painting_keeps_secrets(
  edit one: Party,
  edit other: Party,
  id: PlayerId,
  strokes: (Stroke, Stroke),
  now: MonotonicTime,
  viewer: PlayerId,
) -> ProofOnly<Bool> fails nothing {
  proved require are_twins(one, other)
  claim result

  var mail = Mail.new(), other_mail = Mail.new()
  one.play(edit mail, id, :paint(strokes.0), now)
  other.play(edit other_mail, id, :paint(strokes.1), now)
  prove (one.phase is :replay(_, _)) == (other.phase is :replay(_, _))
  prove one.phase is :replay(_, _) or are_twins(one, other)
  prove one.phase is :replay(_, _) or mail.messages.size == other_mail.messages.size
  prove one.phase is :replay(_, _)
    or every at, message in mail.messages { message.to == other_mail.messages[at].to }
  kept_secrets(one, mail, other, other_mail, viewer)
}

// Nobody else is written to at all.
pub fn undoing_keeps_secrets(
  edit one: Party,
  edit other: Party,
  id: PlayerId,
  now: MonotonicTime,
  viewer: PlayerId,
) -> ProofOnly<Bool> fails nothing {
  proved require are_twins(one, other)
  claim result

  var mail = Mail.new(), other_mail = Mail.new()
  one.play(edit mail, id, :undo, now)
  other.play(edit other_mail, id, :undo, now)
  if mail.messages.any(message => message.to != id) { return proof_only(false) }
  prove are_twins(one, other)
  prove mail.messages.size == other_mail.messages.size
  kept_secrets(one, mail, other, other_mail, viewer)
}

pub fn passing_keeps_secrets(
  edit one: Party,
  edit other: Party,
  id: PlayerId,
  now: MonotonicTime,
  viewer: PlayerId,
) -> ProofOnly<Bool> fails nothing {
  proved require are_twins(one, other)
  claim result

  var mail = Mail.new(), other_mail = Mail.new()
  one.play(edit mail, id, :pass, now)
  other.play(edit other_mail, id, :pass, now)
  prove one.phase is :replay(_, _) or mail.messages.size == other_mail.messages.size
  prove one.phase is :replay(_, _)
    or every at, message in mail.messages { message.to == other_mail.messages[at].to }
  kept_secrets(one, mail, other, other_mail, viewer)
}

// Everyone may learn that a guess was right, but only a painter learns the words of a guess.
pub fn guessing_keeps_secrets(
  edit one: Party,
  edit other: Party,
  id: PlayerId,
  texts: (Text, Text),
  now: MonotonicTime,
  viewer: PlayerId,
) -> ProofOnly<Bool> fails nothing {
  proved require are_twins(one, other)
  proved require if one.phase is :playing(round) and other.phase is :playing(twin) {
    round.is_answer(texts.0) == twin.is_answer(texts.1)
      and (texts.0 == texts.1 or not round.painters.has(viewer))
  }

  claim result

  var mail = Mail.new(), other_mail = Mail.new()
  one.play(edit mail, id, :guess(texts.0), now)
  other.play(edit other_mail, id, :guess(texts.1), now)
  prove (one.phase is :replay(_, _)) == (other.phase is :replay(_, _))
  prove one.phase is :replay(_, _) or are_twins(one, other)
  prove one.phase is :replay(_, _) or mail.messages.size == other_mail.messages.size
  prove one.phase is :replay(_, _)
    or every at, message in mail.messages { message.to == other_mail.messages[at].to }
  kept_secrets(one, mail, other, other_mail, viewer)
}

// When a painter talks, only painters are written to, and when a winner does, only painters and
// winners. The party is left a twin of what it was, and nobody else's pace has changed. So by the
// other proofs here, nothing that follows gives it away either.
pub fn private_talk_leaves_no_trace(
  edit party: Party,
  id: PlayerId,
  text: Text,
  now: MonotonicTime,
) -> ProofOnly<Bool> fails nothing {
  proved require party.phase is :playing(round) and (round.painters.has(id) or round.has_won(id))
  claim result

  before = copy party
  :playing(round) = before.phase else return proof_only(false)
  var mail = Mail.new()
  party.play(edit mail, id, :say(text), now)
  prove are_twins(party, before)

  proof_only(
    are_twins(party, before)
      and (every other: PlayerId { other == id or party.chat.has_same_pace(before.chat, other) })
      and every message in mail.messages {
        round.painters.has(message.to) or (round.has_won(id) and round.has_won(message.to))
      }
  )
}

// Whether a line is heard depends on nobody's private talk but its speaker's.
pub fn talking_keeps_secrets(
  edit one: Party,
  edit other: Party,
  id: PlayerId,
  text: Text,
  now: MonotonicTime,
  viewer: PlayerId,
) -> ProofOnly<Bool> fails nothing {
  proved require are_twins(one, other) and one.chat.has_same_pace(other.chat, id)
  claim result

  var mail = Mail.new(), other_mail = Mail.new()
  one.play(edit mail, id, :say(text), now)
  other.play(edit other_mail, id, :say(text), now)
  prove are_twins(one, other)
  prove mail.messages.size == other_mail.messages.size
  prove every at, message in mail.messages { message.to == other_mail.messages[at].to }
  kept_secrets(one, mail, other, other_mail, viewer)
}

// During a round, only a painter learns anything of the plan, even whether there is one.
pub fn recapping_keeps_secrets(
  edit one: Party,
  edit other: Party,
  id: PlayerId,
  now: MonotonicTime,
  viewer: PlayerId,
) -> ProofOnly<Bool> fails nothing {
  proved require are_twins(one, other)
  proved require one.chat.plan == other.chat.plan
    or (one.phase is :playing(round) and not round.painters.has(viewer))
  claim result

  var mail = Mail.new(), other_mail = Mail.new()
  one.play(edit mail, id, :recap, now)
  other.play(edit other_mail, id, :recap, now)
  kept_secrets(one, mail, other, other_mail, viewer)
}

pub fn any_other_command_keeps_secrets(
  edit one: Party,
  edit other: Party,
  id: PlayerId,
  action: Command,
  now: MonotonicTime,
  viewer: PlayerId,
) -> ProofOnly<Bool> fails nothing {
  proved require are_twins(one, other)
  proved require action is not (:start
    | :ready
    | :paint(_)
    | :undo
    | :pass
    | :guess(_)
    | :say(_)
    | :recap)
  claim result

  var mail = Mail.new(), other_mail = Mail.new()
  one.play(edit mail, id, action, now)
  other.play(edit other_mail, id, action, now)
  prove are_twins(one, other)
  prove mail.messages.size == 1 and mail.messages[0].to == id
  prove other_mail.messages.size == 1 and other_mail.messages[0].to == id
  kept_secrets(one, mail, other, other_mail, viewer)
}
