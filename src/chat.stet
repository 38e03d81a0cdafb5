// What the party remembers of its talk.
import rate_limit { Window, WindowLimit }
import ./mail { PlayerId }

const max_pace = WindowLimit { n: 5, per: 5s }
const max_plan_size = 10

pub type Chat {
  paces: Map<PlayerId, Window> = Map(),
  pub readonly plan: List<Text> = [],  // the last lines said to the painters, oldest first
}

pub fn Chat.new() -> Chat { Chat {} }

// The same lines of this player's count toward their limit in both.
pub spec fn Chat.has_same_pace(self, other: Chat, player: PlayerId) -> Bool {
  identical(@paces.get(player), other.paces.get(player))
}

// Counts one line, or returns false if its speaker is talking too fast.
pub fn Chat.admit(edit self, speaker: PlayerId, now: MonotonicTime) -> Bool {
  claim every other: PlayerId { other == speaker or @has_same_pace(old self, other) }

  @paces.get_or_insert(speaker, Window.new()).try_take(max_pace, now) is :allowed
}

pub fn Chat.forget_pace(edit self, leaver: PlayerId) { _ = @paces.swap_remove(leaver) }

pub fn Chat.add_to_plan(edit self, line: Str) {
  @plan.push(line)
  if @plan.size > max_plan_size { _ = @plan.remove(0) }
}

pub fn Chat.forget_plan(edit self) { @plan.clear() }
