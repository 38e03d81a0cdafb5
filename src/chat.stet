// What the party remembers of its talk.
import rate_limit { Window, WindowLimit }
import ./mail { PlayerId }

const max_pace = WindowLimit { n: 5, per: 5s }
const max_plan_size = 10

// A line that everyone heard.
data OpenLine { speaker: PlayerId, time: MonotonicTime }

pub type Chat {
  paces: Map<PlayerId, Window> = Map(),
  open_lines: List<OpenLine> = [],     // the recent ones, oldest first
  pub readonly plan: List<Text> = [],  // the last lines said to the painters, oldest first
}

pub fn Chat.new() -> Chat { Chat {} }

// The same lines of this player's count toward their limit in both.
pub spec fn Chat.has_same_pace(self, other: Chat, player: PlayerId) -> Bool {
  identical(@paces.get(player), other.paces.get(player))
}

pub spec fn Chat.has_same_open_lines(self, other: Chat) -> Bool { @open_lines == other.open_lines }

// The open lines of those who have left count toward a newcomer's limit, or anyone could get round
// theirs by rejoining. Private lines mustn't, since a refusal would give them away.
pub fn Chat.start_pace(edit self, newcomer: PlayerId, seated: [PlayerId]) {
  @paces[newcomer] = pace_of_leavers(@open_lines, seated)
}

fn pace_of_leavers(lines: [OpenLine], seated: [PlayerId]) -> Window {
  var pace = Window.new()
  for line in lines.filter(line => not seated.has(line.speaker)).last_items(max_pace.n) {
    _ = pace.try_take(max_pace, line.time)
  }

  pace
}

// Counts one line, or returns false if its speaker is talking too fast.
pub fn Chat.admit(edit self, speaker: PlayerId, now: MonotonicTime) -> Bool {
  claim every other: PlayerId { other == speaker or @has_same_pace(old self, other) }

  @paces.get_or_insert(speaker, Window.new()).try_take(max_pace, now) is :allowed
}

pub fn Chat.forget_pace(edit self, leaver: PlayerId) { _ = @paces.swap_remove(leaver) }

pub fn Chat.add_open_line(edit self, speaker: PlayerId, now: MonotonicTime) {
  @open_lines = @open_lines.filter(line => now - line.time < max_pace.per)
  @open_lines.push(OpenLine { speaker, time: now })
}

pub fn Chat.add_to_plan(edit self, line: Str) {
  @plan.push(line)
  if @plan.size > max_plan_size { _ = @plan.remove(0) }
}

pub fn Chat.forget_plan(edit self) { @plan.clear() }
