// The operator's list of consoles.
import error
import json { Json }
import settings
import system
import ./link { Slot }
import ./names { Name }

pub data Entry is Json { name: Name, revision: Name, address: system.Setting }

pub fn to_slots(entries: [Entry]) -> List<Slot> {
  // An empty list would remove every console, and so reopen every failure.
  if entries.is_empty() { fail error.other("no consoles are listed") }
  slots = entries.map(entry => {
    if entries.count(other => other.name == entry.name) > 1 {
      fail error.other("console {entry.name} is listed twice")
    }

    address = settings.parse_peer(entry.address)
      else fail error.other("the address of console {entry.name} has to be HOST:PORT")

    Slot { name: entry.name, revision: entry.revision, address }
  })

  // A new connection replaces any earlier one, so each try at the wrong console would cut off the
  // right one's run, and cost that build a power cycle.
  for at, slot in slots {
    if slots[..at].first_where(other => is_same_address(other, slot)) is some(other) {
      fail error.other("consoles {other.name} and {slot.name} have the same address")
    }
  }

  slots
}

// This doesn't notice two names for one host.
fn is_same_address(one: Slot, other: Slot) -> Bool {
  one.address.port == other.address.port
    and "{one.address.host}".equals_no_case_ascii("{other.address.host}")
}
