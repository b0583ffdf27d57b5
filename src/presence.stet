// Which wholesalers are online. It isn't saved, since no connection outlasts the server.
//
// `SESSIONS` shows it, and it also bears on logins. A message that's numbered while its wholesaler
// is offline is remembered as unsent, and a login that counts it is refused as too high.
import ./login { Ticket }

pub shared port Presence = Roster { enter, leave, is_online }

type Latest { login: Int, is_open: Bool }

// Each wholesaler's latest login. An earlier login's connection may come or go after it.
pub type Roster { latest: Map<Text, Latest> = Map() }

pub fn Roster.new() -> Roster { Roster {} }

fn Roster.enter(edit self, wholesaler: Str, login: Int) {
  if @latest.get(wholesaler) is some(latest) and latest.login > login { return }
  @latest[wholesaler] = Latest { login, is_open: true }
}

fn Roster.leave(edit self, wholesaler: Str, login: Int) {
  if edit @latest.get(wholesaler) is some(latest) and latest.login == login {
    latest.is_open = false
  }
}

fn Roster.is_online(self, wholesaler: Str) -> Bool { @latest.get(wholesaler)?.is_open == true }

// A connection keeps this for as long as it's open, however it ends.
pub unique type Online { wholesaler: Text, login: Int } cleanup Presence.leave(wholesaler, login)

pub fn Online.new(ticket: Ticket) -> Online {
  online = Online { wholesaler: ticket.wholesaler, login: ticket.login }
  Presence.enter(ticket.wholesaler, ticket.login)
  online
}
