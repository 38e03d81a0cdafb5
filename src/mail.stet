// What the game has to tell its players. The rules write it, and the room delivers it.

// An id is never reused, so someone who leaves and comes back is a new player.
pub type PlayerId = distinct Int

pub data Message { to: PlayerId, text: Text }
pub type Mail { pub readonly messages: List<Message> = [] }

pub fn Mail.new() -> Mail { Mail {} }

// `text` is one or more lines, without the last line's ending.
pub fn Mail.send(edit self, to: PlayerId, text: Str) {
  @messages.push(Message { to, text: "{text}\n" })
}

pub fn Mail.send_each(edit self, to: [PlayerId], text_for: fn(PlayerId) -> Text) {
  @messages.append(to.map(id => Message { to: id, text: "{text_for(id)}\n" }))
}
