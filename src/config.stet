// The operator's list of consoles.
import error
import json { Json }
import settings
import system
import ./link { Slot }
import ./names { Name }

pub data Entry is Json { name: Name, revision: Name, address: system.Setting }

pub fn to_slots(entries: [Entry]) -> List<Slot> {
  // An empty list would remove every console, and so reopen every failure.
  if entries.is_empty() { fail error.other("no consoles are listed") }
  entries.map(entry => {
    if entries.count(other => other.name == entry.name) > 1 {
      fail error.other("console {entry.name} is listed twice")
    }

    address = settings.parse_peer(entry.address)
      else fail error.other("the address of console {entry.name} has to be HOST:PORT")

    Slot { name: entry.name, revision: entry.revision, address }
  })
}
