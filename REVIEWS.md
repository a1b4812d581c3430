# Reviews

## 2027-01-08, of b392e67

I read the code and its claims, and sent the built server IPFIX and NetFlow 5. NetFlow 9 was only
read. These went as they should: README.md's demo, odd spellings of addresses, services and dates, a
command cut short, bad configs, clients without a token, an unlisted router, repeated datagrams,
30,000 damaged ones, three planners moving one group at once, a kill with flows waiting, a second
server on the same data, and data that was cut short or behind a link. With 150,000 clients of one
server, the slowest command took 0.7 s, or 5.5 s with 1,000 `networks` and 500 `shared` entries.

### Bugs, worst first

Each uses demo/config.json and IPFIX, with any changes that it gives.

**1. A dependency is missing if one flow record spans 15 or more of a translator's sessions.**

- Input: `wait_seconds` is 2 and `remember_seconds` is 20. acme's 10.0.0.2 polls 100.64.2.5 on udp/161
  from port 50000, 15 times, 45 s apart. The gateway times each session out after 30 s, and logs
  every start and end (`natEvent` 4 and 5). Each session goes to 10.0.0.5:161, from a new port of
  100.64.1.9. acme's router has a longer idle timeout, so it sends one record for each direction, over
  all 630 s. No router of bolt's sees it.
- Right answer: `DEPENDENTS bolt:10.0.0.5` lists `acme:10.0.0.2 udp/161`, and the two are in one group
  (rule 6). Every session names those same two machines, none is lost, and NOTES.md allows 256 records
  of a port. With 14 polls, that is the answer.
- What it did: 10.0.0.2 has no row, not even under the alias, and `ERR that machine isn't in the map`
  is the reply about it. The server's group has `uncertain=0`. The only trace is `ambiguous` in
  ROUTERS. So did 16 and 20 polls, and 20 through acme's own translator to an outside host.

**2. The client is listed as the server, though the router's record shows who began.**

- Input: acme's router sends a two-way record (RFC 5103) of TCP from 10.0.0.1:40000 to 10.0.0.2:50051,
  with flags 0x1b both ways. Its reverse start (element 152 of enterprise 29305) is 20 ms after its
  start, and its `biflowDirection` says that the source began. Two more come from ports 40002 and 40004.
- Right answer: `DEPENDENTS 10.0.0.2` lists `acme:10.0.0.1 tcp/50051`, with three conversations. One
  router saw both ends begin, and README.md says that two-way records work. The same traffic and times
  in one-way records get that answer, with `basis=handshake`.
- What it did: `DEPENDENTS 10.0.0.2` is `OK 0`. The server is listed as depending on its client, in
  a row for each of tcp/40000, tcp/40002 and tcp/40004, with `basis=guess`. So `WAIVE * tcp/50051 *`
  doesn't part them. From port 900 to 20048 it's backwards too, with `basis=ports`. So are one-way
  records timed in microseconds (element 154), where the answer begins 500 µs later in the same
  millisecond.

**3. New conversations lose their bytes when `remember_seconds` is set as README.md says.**

- Input: the router's active timeout is 30 s, so `remember_seconds` is 60. `wait_seconds` is 10. Every
  5 s, 30 times, it reports two connections from 10.0.0.1 to 10.0.0.2:5432 that have just ended. One
  lasted 0.5 s and the other 29 s. Each is from a new port, and has 1,000 bytes in and 9,000 out.
- Right answer: `conversations=60 bytes_in=60000 bytes_out=540000`, since each counts once (rule 2).
  No record is late or a copy: each began after every forgotten conversation had ended.
- What it did: `conversations=45 bytes_in=45000 bytes_out=405000`, and `late=30` in ROUTERS. With the
  demo's `wait_seconds` of 1 it counted 43. With a timeout of 60 s and 120 to remember, it counted all.

### For the owner to decide

README.md or NOTES.md names most of these, and they may be deliberate. Each could hurt a planner, and
I saw each happen, apart from the last.

A wrong machine, or a missing dependency:

- **An address by itself may find the other company's machine.** With only bolt's 10.0.14.1 in the map,
  a planner who means acme's gets `OK 0` from `DEPENDENTS 10.0.14.1` and from `WAIVE 10.0.14.1 * *`.
  Neither reply names bolt, and MOVE dates bolt's machine. The ticket asks for this. Once both are in
  the map the address is refused, even to UNWAIVE, which is NOTES.md's open question.
- **One-way UDP is no dependency.** A syslog server isn't in the map, and nothing ties it to its senders.
- **A load balancer's address looks unused.** Its clients are listed under the server behind it, so
  `DEPENDENTS` of the address that they all connect to is `OK 0`.
- **Lost records give a port to its last holder.** A flow was listed under a machine whose session had
  opened an hour before, with no end logged, and nothing marked the row as doubtful.
- **A subnet that's left out of `networks` loses its history.** Traffic within it goes to
  `acme:outside`, and correcting the config doesn't bring it back. A rare job has to run again.
- **A dated machine that leaves `networks` has no conflicts,** though its server is on another weekend.
  Nor can its date be changed or taken away.
- **Overlapping bindings hide a published server.** After the first one's end, its client was listed
  under the alias.
- **Routers that send running totals add nothing.** Only `unusable` in ROUTERS shows it.

Wrong figures, or a false dependency:

- **Bytes count twice** if a translation is late, if NAT64 is logged without destinations, if one place's
  two copies are 1 ms apart, or if one router's datagram is delayed by a minute and a half.
- **Bytes are left out** if traffic is split between two routers, or a long connection is only reported
  at its end. A three-hour transfer of 1 GB added nothing, since a short one had been forgotten meanwhile.
- **A refusal can become a dependency.** Without TCP flags, a 60-byte attempt and a 120-byte reset did.
- **A handshake within one millisecond is guessed at.** From port 40000 to 50051, the guess is backwards.

Limits:

- **Short memory resets the connection, with no `ERR`.** With 150,000 dependencies and 90 MB, that
  happened to GROUPS, GROUP, DEPENDENTS and MOVE, and not only to WEEKEND.
- **A binding is forgotten after 25 idle hours,** so a monthly job to a published server is listed under
  its alias, unless that's in `static`. I didn't wait to see this.
