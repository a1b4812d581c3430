# Reviews

## 2027-01-08, of b392e67

I read the code and its claims, and sent the built server IPFIX and NetFlow 5. NetFlow 9 was only
read. These went as they should: README.md's demo, odd spellings of addresses, services and dates, a
command cut short, bad configs, clients without a token, an unlisted router, repeated datagrams,
30,000 damaged ones, three planners moving one group at once, a kill with flows waiting, a second
server on the same data, and data that was cut short or behind a link. With 150,000 clients of one
server, the slowest command took 0.7 s, or 5.5 s with 1,000 `networks` and 500 `shared` entries.

### Bugs, worst first

Each uses demo/config.json and IPFIX, with any changes that it gives.

**1. A dependency is missing if one flow record spans 15 or more of a translator's sessions.**

- Input: `wait_seconds` is 2 and `remember_seconds` is 20. acme's 10.0.0.2 polls 100.64.2.5 on udp/161
  from port 50000, 15 times, 45 s apart. The gateway times each session out after 30 s, and logs
  every start and end (`natEvent` 4 and 5). Each session goes to 10.0.0.5:161, from a new port of
  100.64.1.9. acme's router has a longer idle timeout, so it sends one record for each direction, over
  all 630 s. No router of bolt's sees it.
- Right answer: `DEPENDENTS bolt:10.0.0.5` lists `acme:10.0.0.2 udp/161`, and the two are in one group
  (rule 6). Every session names those same two machines, none is lost, and NOTES.md allows 256 records
  of a port. With 14 polls, that is the answer.
- What it did: 10.0.0.2 has no row, not even under the alias, and `ERR that machine isn't in the map`
  is the reply about it. The server's group has `uncertain=0`. The only trace is `ambiguous` in
  ROUTERS. So did 16 and 20 polls, and 20 through acme's own translator to an outside host.

**2. The client is listed as the server, though the router's record shows who began.**

- Input: acme's router sends a two-way record (RFC 5103) of TCP from 10.0.0.1:40000 to 10.0.0.2:50051,
  with flags 0x1b both ways. Its reverse start (element 152 of enterprise 29305) is 20 ms after its
  start, and its `biflowDirection` says that the source began. Two more come from ports 40002 and 40004.
- Right answer: `DEPENDENTS 10.0.0.2` lists `acme:10.0.0.1 tcp/50051`, with three conversations. One
  router saw both ends begin, and README.md says that two-way records work. The same traffic and times
  in one-way records get that answer, with `basis=handshake`.
- What it did: `DEPENDENTS 10.0.0.2` is `OK 0`. The server is listed as depending on its client, in
  a row for each of tcp/40000, tcp/40002 and tcp/40004, with `basis=guess`. So `WAIVE * tcp/50051 *`
  doesn't part them. From port 900 to 20048 it's backwards too, with `basis=ports`. So are one-way
  records timed in microseconds (element 154), where the answer begins 500 µs later in the same
  millisecond.

**3. New conversations lose their bytes when `remember_seconds` is set as README.md says.**

- Input: the router's active timeout is 30 s, so `remember_seconds` is 60. `wait_seconds` is 10. Every
  5 s, 30 times, it reports two connections from 10.0.0.1 to 10.0.0.2:5432 that have just ended. One
  lasted 0.5 s and the other 29 s. Each is from a new port, and has 1,000 bytes in and 9,000 out.
- Right answer: `conversations=60 bytes_in=60000 bytes_out=540000`, since each counts once (rule 2).
  No record is late or a copy: each began after every forgotten conversation had ended.
- What it did: `conversations=45 bytes_in=45000 bytes_out=405000`, and `late=30` in ROUTERS. With the
  demo's `wait_seconds` of 1 it counted 43. With a timeout of 60 s and 120 to remember, it counted all.

### For the owner to decide

README.md or NOTES.md names most of these, and they may be deliberate. Each could hurt a planner, and
I saw each happen, apart from the last.

A wrong machine, or a missing dependency:

- **An address by itself may find the other company's machine.** With only bolt's 10.0.14.1 in the map,
  a planner who means acme's gets `OK 0` from `DEPENDENTS 10.0.14.1` and from `WAIVE 10.0.14.1 * *`.
  Neither reply names bolt, and MOVE dates bolt's machine. The ticket asks for this. Once both are in
  the map the address is refused, even to UNWAIVE, which is NOTES.md's open question.
- **One-way UDP is no dependency.** A syslog server isn't in the map, and nothing ties it to its senders.
- **A load balancer's address looks unused.** Its clients are listed under the server behind it, so
  `DEPENDENTS` of the address that they all connect to is `OK 0`.
- **Lost records give a port to its last holder.** A flow was listed under a machine whose session had
  opened an hour before, with no end logged, and nothing marked the row as doubtful.
- **A subnet that's left out of `networks` loses its history.** Traffic within it goes to
  `acme:outside`, and correcting the config doesn't bring it back. A rare job has to run again.
- **A dated machine that leaves `networks` has no conflicts,** though its server is on another weekend.
  Nor can its date be changed or taken away.
- **Overlapping bindings hide a published server.** After the first one's end, its client was listed
  under the alias.
- **Routers that send running totals add nothing.** Only `unusable` in ROUTERS shows it.

Wrong figures, or a false dependency:

- **Bytes count twice** if a translation is late, if NAT64 is logged without destinations, if one place's
  two copies are 1 ms apart, or if one router's datagram is delayed by a minute and a half.
- **Bytes are left out** if traffic is split between two routers, or a long connection is only reported
  at its end. A three-hour transfer of 1 GB added nothing, since a short one had been forgotten meanwhile.
- **A refusal can become a dependency.** Without TCP flags, a 60-byte attempt and a 120-byte reset did.
- **A handshake within one millisecond is guessed at.** From port 40000 to 50051, the guess is backwards.

Limits:

- **Short memory resets the connection, with no `ERR`.** With 150,000 dependencies and 90 MB, that
  happened to GROUPS, GROUP, DEPENDENTS and MOVE, and not only to WEEKEND.
- **A binding is forgotten after 25 idle hours,** so a monthly job to a published server is listed under
  its alias, unless that's in `static`. I didn't wait to see this.

## 2027-01-08, of 7b747d9

The code is the same as in the review above, so its findings stand, and I looked where it didn't.
These went as they should on the built server: NetFlow 9 (options, padding, IPv6, NAT events, an uptime
that wraps, a clock that's years out, and templates after a kill), NAT64 sessions, and a gateway's flows
placed by its session. With writes failing at a limit on file size, it lost nothing that it had saved or
answered, and it caught up once the limit was lifted. On a simulated clock, a session with traffic every
21 hours was kept through restarts. I didn't try real routers, or data saved by an older version.

### Bugs, worst first

Each uses demo/config.json and IPFIX, with any changes that it gives. No record is lost in any of them.

**1. A dependency is missing if its translation comes after one direction's wait, and within the other's.**

- Input: `wait_seconds` is 4 and `remember_seconds` is 60. acme's router reports TCP from 10.0.0.7:50000
  to a load balancer at 10.0.0.100:443, and the answer 3 s later, both with flags 0x1b. At 5.5 s, the
  load balancer sends its first records: that session's start and end, to 10.0.0.2:443.
- Right answer: 10.0.0.7 depends on 10.0.0.2, or at least on the stand-in 10.0.0.100. NOTES.md says that
  a late record "hides no dependency". If the records come at 1 s it's the first, and at 12 s the second.
- What it did: `DEPENDENCIES acme:10.0.0.7` is `ERR that machine isn't in the map`, and GROUPS is `OK 0`.
  ROUTERS has `flows=2 translations=2`, and no sign of a loss. An alias does the same. With a wait of 2
  and 20 to remember, 100.64.2.9:40000 to 10.0.0.2:5432 was reported at 0 s, its answer at 8 s and the
  gateway's session at 14 s, and there was no row.

**2. A translator's own connection is given to a machine behind it.**

- Input: `wait_seconds` is 2 and `remember_seconds` is 20. acme's 10.0.0.1 translates for its guest
  10.9.0.7, and both use NFS at 10.0.0.2:2049. It logs a session (`natEvent` 4) from 10.9.0.7:800 to
  10.0.0.1:800. Ten minutes later its own client picks port 800 too, so it logs one from 10.0.0.1:800 to
  10.0.0.1:801. The server's router reports 1,000 bytes in and 9,000 out for port 800 at the first time,
  and 5,000 and 70,000 for port 801 at the second.
- Right answer: `DEPENDENTS 10.0.0.2` lists both machines, each with its own bytes, and all three are in
  one group (rules 4 and 6). That is the answer if the host's own port is 802.
- What it did: the only row is `acme:10.9.0.7 … conversations=2 bytes_in=6000 bytes_out=79000`. The
  group is `size=2 uncertain=0`, without 10.0.0.1, so the host would be left behind with no warning.

**3. Only one session's bytes count when a translator gives one conversation several ports in turn.**

- Input: `wait_seconds` is 2 and `remember_seconds` is 20. acme's 10.0.0.2 polls 100.64.2.5 on udp/161
  from port 50000, 10 times, 45 s apart. The gateway logs the start and end of each 30 s session, which
  goes from a new port of 100.64.1.9 to 10.0.0.5:161. Only bolt's router reports the flows, from one
  source port and one interface, with a record for each poll of 100 bytes and each answer of 900.
  Unlike in the first review's bug 1, no record spans two sessions.
- Right answer: `bytes_in=1000 bytes_out=9000`. One place, as NOTES.md defines it, reported them all.
  That is the answer if every session gets the same port, or if acme's router reports them too.
- What it did: `bytes_in=100 bytes_out=900`, with no sign in ROUTERS. 200 polls gave 200 and 1,800, in
  place of 20,000 and 180,000. With only the gateway's flow records, with post-NAT fields, 10 polls gave
  `bytes_in=1000 bytes_out=900`.

**4. Bytes count twice after a quick handover of a port, if the translator's clock is wrong.**

- Input: `wait_seconds` is 2 and `remember_seconds` is 20. The gateway's clock is exactly an hour slow.
  It lends 100.64.2.9:40000 to bolt's 10.0.0.1:51000, for 100.64.1.2:5432, which is acme's 10.0.0.2:5432.
  That session ends 0.85 s into a second, and 10.0.0.3:52000 gets the port 0.3 s later. Each event is
  timed in milliseconds, and sent at once. Both companies' routers report traffic of the second session,
  from 9 s after it opened, with 1,000 bytes in and 9,000 out.
- Right answer: one row, for `bolt:10.0.0.3` (rules 2 and 4). NOTES.md says that a wrong clock is
  corrected, and the flow is over five seconds from the handover. With a right clock, that is the answer.
- What it did: it also listed `bolt:100.64.2.9 kind=untranslated` with the same bytes, and the group has
  `uncertain=1`. So it did with a right clock, when the old session's end was stamped 0.2 s after the
  new one's start.

**5. Days when the server was silent count as use.**

- Input: 10.0.0.1:5000 sends to 10.0.0.2 on udp/1812 for 31 days, in a record of 1,790 s every 30
  minutes. The server answers once on the first day, and once 30 days later. I sent them all together.
- Right answer: `days=2` and `rhythm=monthly`. NOTES.md says that a dependency's days are those when both
  ends were taking part.
- What it did: `rhythm=daily days=31`.

### For the owner to decide

I saw each of these happen. All but the two that say "simulated" were on the built server.

A missing or backwards dependency:

- **Some two-way records add nothing, and ROUTERS counts them as good `flows`.** That's so for NetFlow 9
  with the answer in `OUT_BYTES` and `OUT_PKTS`, and for TCP in RFC 5103 with reverse bytes but no reverse
  packets or flags. A router like that looks healthy, and its machines never reach the map.
- **A TFTP server has no dependents.** It answers from a new port, so it's listed as depending on its
  client's udp/50000, and there's no row for udp/69 to share or waive.
- **UDP from a reserved port is backwards.** From port 900 to NFS's mount service on 20048, `ports` wins,
  though the router saw the client begin.
- **A port that once served can turn a later connection round.** An FTP server took a passive transfer on
  tcp/45000, and later used LDAP from that port, with both ends starting in one millisecond. The LDAP
  server was listed as its dependent on tcp/45000, with `basis=known_service`.
- **Stopping the collector for over 25 hours forgets every open session** (simulated). A connection that
  went on through it was then listed under its alias too.

Wrong dates, which can't be taken back (rule 5):

- **A router that reboots backdates its flows,** if it times IPFIX by uptime and its new boot time hasn't
  come yet. After 30 days up, today's use was dated 2026-12-09. A dependency that was only used today
  became `rhythm=monthly`, and the new bytes were `late`.
- **A wrong clock on the collector spoils rows long after it's put right** (simulated). It was 30 days
  fast for 80 minutes. Afterwards `last` stayed in the future, and each of the next three days'
  conversations was `late` and added no bytes.

Limits:

- **Datagrams that can't be saved leave no mark in ROUTERS.** While writes failed, 42 of 101 weren't
  counted, and a planner couldn't tell that the map has a hole.
- **A short `wait_seconds` wears the disk while flows wait for a translation.** With the demo's config and
  100,000 flow records to an untranslated alias, the idle server wrote 16 MB a second. They wait for
  half an hour. With a wait of 10 s, it wrote 2 MB a second.
