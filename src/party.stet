// The players, and what each of their commands does. Nothing here waits or reads a port.
import unicode
import ./command { Command, Name }
import ./mail { Mail, PlayerId }

const max_players = 10

data Player { id: PlayerId, name: Name }

pub type Party { players: List<Player> = [], next_id: Int = 0 }
  claim @players.size <= max_players

pub type JoinRefusal = full | name_taken

pub fn Party.new() -> Party { Party {} }

pub fn Party.join(edit self, edit mail: Mail, name: Name) -> PlayerId fails JoinRefusal {
  if @players.size >= max_players { fail JoinRefusal.full }
  key = unicode.name_key(name)
  if @players.any(player => unicode.name_key(player.name) == key) { fail JoinRefusal.name_taken }

  id = PlayerId(@next_id)
  @next_id += 1
  @tell_everyone(edit mail, "{name} joined.")
  @players.push(Player { id, name })
  mail.send(id, "Welcome, {name}! Type help for the commands.")
  id
}

pub fn Party.leave(edit self, edit mail: Mail, id: PlayerId) {
  name = @name_of(id)
  @players.retain(player => player.id != id)
  @tell_everyone(edit mail, "{name} left.")
}

pub fn Party.play(edit self, edit mail: Mail, id: PlayerId, action: Command) {
  match action {
    :who => mail.send(id, @players.map(player => "  {player.name}").join("\n"))
    :help => mail.send(id, command.help)
  }
}

fn Party.name_of(self, id: PlayerId) -> Text {
  player = @players.first_where(player => player.id == id) else panic("only players have ids")
  player.name
}

fn Party.tell_everyone(self, edit mail: Mail, text: Str) {
  for player in @players { mail.send(player.id, text) }
}
