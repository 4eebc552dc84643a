// The operator's list of consoles.
import error
import json { Json }
import net { Dns }
import settings
import system
import tasks
import ./link { Slot }
import ./names { Name }

pub data Entry is Json { name: Name, revision: Name, address: system.Setting }

pub fn to_slots(entries: [Entry]) -> List<Slot> {
  // An empty list would remove every console, and so reopen every failure.
  if entries.is_empty() { fail error.other("no consoles are listed") }
  slots = entries.map(entry => {
    if entries.count(other => other.name == entry.name) > 1 {
      fail error.other("console {entry.name} is listed twice")
    }

    address = settings.parse_peer(entry.address)
      else fail error.other("the address of console {entry.name} has to be HOST:PORT")

    Slot { name: entry.name, revision: entry.revision, address }
  })

  // A new connection replaces any earlier one, so each try at the wrong console would cut off the
  // right one's run, and cost that build a power cycle.
  var listed_at = Map<(Text, net.Port), Name>()
  for at, hosts in tasks.map(slots, slot => names_of(slot.address.host)) {
    slot = slots[at]
    for host in hosts {
      other = listed_at.get_or_insert((host, slot.address.port), slot.name)
      if other != slot.name {
        fail error.other("consoles {other} and {slot.name} have the same address")
      }
    }
  }

  slots
}

// Returns the host's name and its IP addresses. A host that can't be looked up may only be switched
// off, and mustn't keep the other consoles from working.
fn names_of(host: net.Host) -> List<Text> {
  var names: List<Text> = ["{host}".lower_ascii()]
  if Dns.lookup(host) is :ok(addresses) { names.append(addresses.map(address => "{address}")) }
  names
}
