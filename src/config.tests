import fake_net

with Dns = fake_net.new_lookup([
  ("shelf", "10.0.0.1"),
  ("shelf.club.example", "10.0.0.1 2001:db8::1"),
  ("cupboard", "10.0.0.2"),
])

table Spelling | address: system.Setting   | slot: Int {
  short_name   | "shelf:7001"              | 1
  full_name    | "shelf.club.example:7001" | 1
  number       | "10.0.0.1:7001"           | 1
  other_port   | "shelf:7002"              | 2
  other_host   | "cupboard:7001"           | 3
  unknown      | "attic:7001"              | 4
  in_capitals  | "ATTIC:7001"              | 4
  also_unknown | "cellar:7001"             | 5
}

test "a list is refused exactly when two of its addresses lead to one slot" {
  one = each(Spelling.all)
  other = each(Spelling.all)
  entries = [
    Entry { name: "a1", revision: "A", address: one.address },
    Entry { name: "a2", revision: "A", address: other.address },
  ]

  if one.slot == other.slot {
    expect to_slots(entries) fails error.Error { .. }
  } else {
    expect to_slots(entries).size == 2
  }
}
