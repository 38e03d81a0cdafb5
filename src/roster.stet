// Who is at the party, who is away, and who paints next.
//
// These functions take just the players, and aren't methods of Party, because secrecy.stet compares
// two parties whose rounds differ. The prover can't compare two runs of a loop that can read a
// round.
import random { Rng }
import ./mail { PlayerId }
import ./names { Name }

// A round's players begin it `silent`, and are `overdue` if the clock then runs out on them. Those
// who are still overdue at its end are `away`. Any line makes a player `active` again.
pub type Presence = active | silent | overdue | away

pub data Player {
  id: PlayerId,
  name: Name,
  times_painted: Int,
  score: Int = 0,
  last_prize: Int = 0,
  presence: Presence = :active,
}

// Someone who arrives or comes back counts as having painted at least this often, so that they
// aren't made to paint round after round to catch up. Those who are away count only if all are.
pub fn least_painted(players: [Player], arrival: PlayerId) -> Int {
  others = players.filter(player => player.id != arrival)
  present = present_among(others)
  peers = if present.is_empty() { others } else { present }
  peers.map(player => player.times_painted).min() else 0
}

// Orders all who aren't away. Those who have painted least paint next, and chance settles a tie.
pub fn line_up(players: [Player], edit rng: Rng) -> List<PlayerId> {
  proved require players.all_distinct(player => player.id)
  claim result.size == count_present(players) and result.all_distinct(id => id)
  claim every id: PlayerId {
    result.has(id) == any player in players { player.id == id and player.presence is not :away }
  }

  var lineup = present_among(players)
  rng.shuffle(edit lineup)
  spec shuffled = lineup
  lineup.sort_by(player => player.times_painted)
  proof permutation_distinct(shuffled, present_among(players), player => player.id)
  lineup.map(player => player.id)
}

pub fn enter_round(edit players: [Player], painters: [PlayerId]) {
  claim every at, was in old players {
    players[at] == Player {
      ..was,
      presence: if was.presence is :away { :away } else { :silent },
      times_painted: players[at].times_painted,
    } and players[at].times_painted == was.times_painted + if painters.has(was.id) { 1 } else { 0 }
  }

  for edit player in players {
    if player.presence is not :away { player.presence = :silent }
    if painters.has(player.id) { player.times_painted += 1 }
  }
}

pub fn mark_overdue(edit players: [Player], out_of_time: [PlayerId]) {
  for edit player in players {
    if player.presence is :silent and out_of_time.has(player.id) { player.presence = :overdue }
  }
}

pub fn count_present(players: [Player]) -> Int {
  players.count(player => player.presence is not :away)
}

fn present_among(players: [Player]) -> List<Player> {
  players.filter(player => player.presence is not :away)
}

pub fn name_of(players: [Player], id: PlayerId) -> Text {
  player = players.first_where(player => player.id == id) else panic("only players have ids")
  player.name
}

pub fn names_of(players: [Player], ids: [PlayerId]) -> List<Text> {
  ids.map(id => name_of(players, id))
}

pub fn ids_of(players: [Player]) -> List<PlayerId> { players.map(player => player.id) }

pub fn ids_among(players: [Player], ids: [PlayerId]) -> List<PlayerId> {
  ids_of(players).filter(id => ids.has(id))
}

pub fn ids_except(players: [Player], left_out: PlayerId) -> List<PlayerId> {
  ids_of(players).filter(id => id != left_out)
}
