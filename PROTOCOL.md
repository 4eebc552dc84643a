# Talking to a console
Each console sits in a slot, whose controller has a loader cartridge, a power relay and a TCP port.
The controller goes on working while its console is stuck.

The worker opens a connection for each job, and a new connection replaces any earlier one. Messages
are lines of at most 1,024 bytes, counting the line feed. The controller speaks first, with
`CONSOLE name revision`.

| The worker sends | The controller answers |
|-|-|
| `LOAD size`, and then that many bytes | `LOADED crc`, with the CRC-32 of what's now in the console's memory, as eight lower-case hex digits |
| `RUN` | `RUNNING`. It then passes on the program's `PROGRESS n` lines, and its last one, `PASS` or `FAIL reason` |
| `PING`, during a run | `PONG`, after all that the program has said so far |
| `CYCLE` | `READY`, once the power has been off and the console has booted again |

A program has hung if its `n` stops rising for too long, or if it runs past the time limit. The
worker believes that only after a `PONG`, since a broken link is just as quiet as a stuck game.

A run is lost if anything else goes wrong, such as a wrong CRC, another answer or none. That says
nothing about the build.
