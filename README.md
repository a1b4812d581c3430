# Who Depends on This Server

This server tells two merging IT departments which of their machines depend on which, and so which
have to move on the same weekend. It works even though both companies use the same private addresses.

Their routers send it summaries of their traffic over UDP, as NetFlow 5, NetFlow 9 or IPFIX. It joins
the two directions of each conversation, follows them through address translation, and counts a
conversation once however many routers saw it. A *dependency* is one machine's use of a service on
another, and all of them together are *the map*. Planners connect over TCP to read the map, to see the
groups of machines that must move together, and to give each group a weekend.

[NOTES.md](NOTES.md) has the exact rules, and [the known limits](NOTES.md#known-limits). Read those
limits before you switch off a machine that seems unused.

## Try it

You need Stet, bash and Python 3. In the project's folder, build the server and start it. Then run
the demo, which plays the routers of two companies, acme and bolt.

    stet build
    token=0123456789abcdef0123456789abcdef
    PLANNER_TOKENS=ann:$token tmp/main --listen 127.0.0.1:7000 --config demo/config.json --data data &
    sleep 1; demo/routers.py; sleep 5

A planner sends a token, and then one command on each line. This function does that. Use it to ask who
depends on acme's database, and which machines have to move together.

    ask() { { printf 'AUTH %s\n%s\n' $token "$1" >&0; timeout 1 cat; } <> /dev/tcp/127.0.0.1/7000 | tail -n +2; }
    ask 'DEPENDENTS acme:10.0.0.2'
    ask GROUPS

It prints these replies, though your dates will differ:

    OK 3
    acme:10.0.0.1 tcp/5432 kind=machine rhythm=once days=1 first=2027-01-09 last=2027-01-09 conversations=1 bytes_in=4000 bytes_out=90000 basis=handshake
    acme:10.0.0.7 tcp/5432 kind=machine rhythm=monthly days=3 first=2026-11-09 last=2027-01-09 conversations=3 bytes_in=6000 bytes_out=1500000 basis=handshake
    bolt:10.0.0.1 tcp/5432 kind=machine rhythm=once days=1 first=2027-01-09 last=2027-01-09 conversations=1 bytes_in=700 bytes_out=12000 basis=handshake
    OK 3
    size=4 uncertain=0 acme:10.0.0.1 acme:10.0.0.2 acme:10.0.0.7 bolt:10.0.0.1
    size=2 uncertain=0 bolt:10.0.0.2 bolt:10.0.0.3
    size=1 uncertain=0 bolt:10.0.0.53

Three machines use the database. One is a monthly job, and one is bolt's, which reaches it through a
translator. So those four are one group.

When you're done, stop the server with `kill $!`. The map stays in the folder `data`, so remove that
before you run the demo again.

## Planning a weekend

This goes on from the demo. Each line that begins with `>` is a command to give to `ask`. The replies
are shown without their `OK` lines, and with `…` for a dependency's figures. All planners share one
plan, and a change is on the disk before it's answered.

1. **Find what holds a group together.** `CLIENTS` puts the machines that use the most servers first,
   which is where a monitor or a backup host shows up. `GROUP` gives each tie's rhythm and bytes.

       > GROUP acme:10.0.0.2
       size=4 uncertain=0 acme:10.0.0.1 acme:10.0.0.2 acme:10.0.0.7 bolt:10.0.0.1
       ties acme:10.0.0.1 tcp/5432 acme:10.0.0.2 …
       ties acme:10.0.0.7 tcp/5432 acme:10.0.0.2 …
       ties bolt:10.0.0.1 tcp/5432 acme:10.0.0.2 …

2. **Waive what can stretch across a move.** The group splits at once. If `covers` is 0, check that
   the client comes first.

       > WAIVE bolt:10.0.0.1 tcp/5432 *
       > WAIVERS
       bolt:10.0.0.1 tcp/5432 * by=ann covers=1

3. **Give each group a Saturday.** Only MOVE changes a date, so a machine that joins the group later
   doesn't get it. The weekend `none` holds the machines without one, and a move there takes it away.

       > MOVE acme:10.0.0.2 2027-03-06
       acme:10.0.0.1 was=none
       acme:10.0.0.2 was=none
       acme:10.0.0.7 was=none
       > MOVE bolt:10.0.0.1 2027-03-13
       bolt:10.0.0.1 was=none

4. **Read what has to keep working.**

       > WEEKEND 2027-03-13
       moves bolt:10.0.0.1
       waived bolt:10.0.0.1 tcp/5432 acme:10.0.0.2 other=2027-03-06 …
       shared bolt:10.0.0.1 udp/53 bolt:10.0.0.53 other=none …

   Each dependency has one of these states, and they're listed in this order. If several states fit,
   it has the last of them.

   | State | Meaning |
   |-|-|
   | `conflict` | Both ends are the companies' own machines or stand-ins, on different weekends |
   | `uncertain` | An end is an alias with no translation, or a stand-in on the same weekend as the other |
   | `waived` | A waiver matches it |
   | `shared` | The config's `shared` matches it |
   | `outside` | An end is an outside host |

5. **Look at PLAN again before each move.** A monthly job that turns up between two weekends is a
   conflict under both, and so is a dependency whose waiver is removed. Waive it, or MOVE either end
   to bring the whole group together.

       > UNWAIVE bolt:10.0.0.1 tcp/5432 *
       > PLAN
       2027-03-06 machines=3 conflicts=1 uncertain=0
       2027-03-13 machines=1 conflicts=1 uncertain=0
       none machines=3 conflicts=0 uncertain=0

## Commands

A request is one line. The reply is `OK n` and then n lines, or `ERR` and a reason. A machine's name
is its company and its address, and a command also takes [the address by itself](#an-address-by-itself).
The connection isn't encrypted, so keep it local or in a tunnel.

| Command | Lists |
|-|-|
| `AUTH token` | Nothing. It comes first, with a token from `PLANNER_TOKENS` (`name:token,…`) |
| `DEPENDENTS machine` | Each machine that uses one of its services |
| `DEPENDENCIES machine` | Each service that it uses |
| `GROUPS` | The groups that move together, largest first |
| `GROUP machine` | Its group, and then each dependency that `ties` it or makes it `uncertain`, with its figures |
| `SERVICES` | Each service but outside hosts', those with the most dependents first, to help you fill in `shared` |
| `CLIENTS` | Each of the companies' own machines and a service that it uses, with how many `servers` it uses that on, most first. Outside hosts aren't counted |
| `ROUTERS` | When each router was last heard, and [what became of the records](src/routers.stet) in its datagrams that were saved |
| `WAIVE client service server` | Nothing. It accepts that such dependencies may stretch across a move, even those seen later. Up to two of the three may be `*`, for any |
| `UNWAIVE client service server` | Nothing. It removes exactly that waiver |
| `WAIVERS` | Each waiver, oldest first, who it was made `by`, and how many dependencies it `covers` now |
| `MOVE machine weekend` | Each machine now in its group, and the weekend that it `was` on. It puts them all on that weekend, which is a Saturday like `2027-03-06`, or `none` |
| `WEEKEND weekend` | Each machine that `moves` then. Then each dependency with just one end among them, or that's uncertain, with its [state](#planning-a-weekend), the `other` end's weekend and its figures |
| `PLAN` | Each Saturday that has machines, and then `none`, with how many `machines`, `conflicts` and `uncertain` lines WEEKEND has for it |

The replies have these fields:

- `kind` is `machine` for one of a company's own, and `outsider` for a host that's neither company's.
  It's `untranslated` for an *alias*, which is an address that the other company knows a machine by, if
  no translator said which machine that was. It's `stand_in` for a company's own address that a
  translator has used in place of another, such as a load balancer's. A stand-in is grouped as a machine.
- A group's `uncertain` counts its dependencies with an `untranslated` or `stand_in` end, which may
  tie it to other machines. A load balancer's own health checks count too.
- `rhythm` is `once`, `daily`, `weekly`, `monthly`, `quarterly`, `yearly` or `irregular`. `days`
  counts the days that its conversations span, in UTC. `bytes_in` went to the server, and `bytes_out` came from it.
- `basis` says how the server was told from the client. From the surest down, it's `handshake`,
  `known_service`, `ports`, `timing` or `guess`.

### An address by itself

Wherever a command takes a machine, an IPv4 or IPv6 address stands for the machine in the map that
has it. Replies still give full names, and a waiver is the same one in either form. In the demo:

    > DEPENDENCIES 10.0.0.7
    acme:10.0.0.2 tcp/5432 kind=machine …
    > WAIVE 10.0.0.7 tcp/5432 acme:10.0.0.2
    > WAIVERS
    acme:10.0.0.7 tcp/5432 acme:10.0.0.2 by=ann covers=1
    > MOVE 10.0.0.2 2027-03-06
    ERR that address could be acme:10.0.0.2 or bolt:10.0.0.2, so give a full name

An address is refused if the map doesn't have it, or has it under more than one company. The map
only knows the traffic that it has seen, so if an address came from one company's list, check that
the machine found is that company's.

A word that begins with a company's name and a colon is always a full name, and the config's
`shared` takes only those.

### Outside hosts

For each machine, service and direction, the first 100 outside hosts keep their own rows. Later ones
are added up in one row, with `kind=outsider`, under the name `acme:outside` or `bolt:outside` for the
company that saw them. You can ask about that name like any other. Traffic between two outside hosts
is all added up under it, in one row for each service.

Rows that are already saved stay, and stay in use, even if there are more than that. They still take
memory, so raise `STET_MEMORY` if the log says that it's short.

## Running it on your own network

Write a config like [demo/config.json](demo/config.json), start the server as above, and point each
company's routers at that company's port. Only one server can use a data folder at a time. The exit
code is 2 for a bad setting, 3 if the data is in use, 4 if it's damaged, and 1 for any other failure.
A newer build opens an older one's data, but not always the other way round, so back up the folder
before you upgrade.

These are the config's fields. A change to it takes a restart.

| Field | Meaning |
|-|-|
| A company's `listen`, `routers` | The UDP port for its routers, and the addresses that they may send from. UDP senders can be forged, so keep that port on a trusted network |
| Its `networks` | Its own machines, which may overlap the other company's. Only these are grouped |
| Its `aliases` | The addresses that the other company knows it by: its NAT pools and published addresses, and any of its networks that are routed directly. The other company mustn't use them |
| Its `static` | Translations that always hold, like `[{"alias": "100.64.1.2", "machine": "10.0.0.2"}]`. The alias stands for the machine on every port, unless a translator's record says that it stood for another at that time. Each alias must be in `aliases` and listed once, and each machine in `networks` and not an alias. Rows already saved under the alias stay |
| `gateway` | A port for any router or translator that sees private addresses of **both** companies. On a company's port, those would all be taken for that company's. Its flow records need post-NAT fields, or its session for the flow within `wait_seconds`. If nothing shows whose each address is, they're `unplaced` |
| `shared` | What ties nobody to a group: services like `udp/53`, and machines like `acme:10.0.0.9` or `acme:10.8.0.0/16`. List DNS, directories, monitoring and desktops, or everything will be one group |
| `wait_seconds` | How long a flow waits for its translation, and then for its other direction. The default is 300. Make it longer than your translators' delay. A flow shows in the map after twice this. A flow with a known stand-in, or an alias that isn't `static`, waits up to half of `remember_seconds` |
| `remember_seconds` | How long a finished conversation is kept to recognize copies. The default is 3600. Make it at least twice the routers' longest active timeout, plus two minutes |

Translations come from NAT44's session and binding events and NAT64's session events (RFC 8158), or
from flow records with post-NAT fields. Have sessions logged with their destinations. A translator
reports a static translation once at most, so list those in `static`. IPv6 works too. So do two-way
records (RFC 5103), if those of TCP have reverse packets or flags.

A host that translates for guests may pick a port for itself that it has lent to one. If one
translator logs both sessions, the one that changes only the source port is its own, and the lent
port stays the guest's. That has [some limits](NOTES.md#translators).

On one core it kept up with 30,000 flow records a second. Allow about 800 bytes of memory for each
remembered conversation, translated session and dependency, 300 more if the conversation is
translated, and 100 for each record of a lasting connection in the last `remember_seconds`. Shared
rows take up to 25 MB more. Keep all that under half of `STET_MEMORY`. With 60,000 dependencies and
5,000 waivers, the slowest command took 0.6 s.

## What's proved, and what's only tested

`stet prove` checks the proofs, and `stet test --scripts` runs the tests. A proof holds for every
input, but each covers just one stage of the work. That the stages make a true map together is only
tested.

- **The two companies are kept apart.** It's proved that an alias belongs to the company that declared
  it, and any other address to the company whose port the record came to. On the gateway's port, an
  address belongs to the company whose alias it's translated to or from, or else to the only company
  that a gateway's session is found for. After that, only a translator's record or `static` can replace
  a flow's sender or receiver. Finding the gateway's session is only tested.
- **Bytes count once.** It's proved that copies from different routers or interfaces never add up: a
  direction's total is the most that any one of them reported. Counting a conversation adds just the
  bytes that aren't yet marked as counted, in the right direction, to one row. That's the row for its
  client, service and server, and only an outside host's may be shared. Keeping that mark, telling
  routers apart, gathering a conversation's records, and telling a repeated or late copy from new
  traffic are only tested. So are the number of conversations and the limit of 100 outside hosts.
- **An unanswered attempt isn't a dependency.** It's proved that a conversation doesn't count if one
  end was never heard, or if its TCP flags show that it sent only attempts or bare resets. Nor does it
  if the records with flags show just an attempt and its refusal. Otherwise it counts, except that if
  one end has no TCP flags, some end's packets must be large enough to hold data. Waiting for the flags
  to come is only tested.
- **Translated traffic goes to the machine that held the address.** It's proved that a flow is traced to
  two machines only if the translators' records lead to those, and to no others. They lead to just one
  port at the end whose port is likelier a service's, by the ranking behind `ports`. Everyone that the
  records show holding its port within five seconds of the flow is considered. So is the holder of a
  session that the flow began or ended in, unless another record comes between or close by. Another
  holder's end that's stamped within five seconds after its start doesn't prevent that. Further off than
  five seconds, a session that's known to have ended, or not yet begun, doesn't count. Records come
  before `static`, and a flow that neither is about is traced to its own addresses.

  The rest is only tested: which records are kept, finding a session that's logged under another of the
  server's addresses, who is considered where a session changes only a port, and leaving a flow out if
  one of its sessions can't be followed. So are waiting for a translation, and where a flow goes when
  its translation comes between its conversation's records.
- **A dependency is never forgotten.** It's proved that once a dependency is in the map, no change
  removes it, or takes away any of its dates, days, conversations or bytes. That's also checked on
  every change.
- **Machines that are tied are in one group.** It's proved that if the map has a dependency between two
  of the companies' machines, and it's neither waived nor shared, `GROUPS` puts the two in one group.
  When `GROUP` answers, it gives a group from that list that has its machine. The `uncertain` count is
  only tested, and so is that machines with nothing to tie them stay apart.
- **No conflict between weekends is missed.** It's proved that if the map has a dependency between two
  of the companies' machines on different weekends, `WEEKEND` finds it for both. It's a conflict exactly
  when it's neither waived nor shared. The rest of that list, its order, `other` and PLAN's counts are
  only tested.
- **A planner's change touches only the plan.** It's proved that it does, and that it touches nothing
  if it's refused as a mistake. Only MOVE changes a date. A MOVE that's accepted puts its machine on that
  weekend, and takes both or neither of two tied machines. It's only tested that it brings the whole
  group when some of it is on that weekend already, that it takes nobody else, and that a change is
  saved whole. So is which waivers WAIVE and UNWAIVE leave.
- **An address by itself means one machine.** It's proved that an address is accepted exactly when just
  one machine in the map is found to have it, and then stands for that machine. A word that begins with
  a company's name and a colon is only ever read as a full name. Finding the map's companies and
  machines is only tested, and so is that the command then does what it does with the full name.
- **Strangers are kept out.** It's proved that only a listed router's datagram is taken in, and under
  its port's company. Until a client has given a valid token, its connection neither reads the map nor
  changes anything, and it gets only fixed refusals. The limits in package.stet keep other code from
  the saved data and the plan.
- **A datagram can't break its decoder.** It's proved that no datagram can overflow a number or go out
  of bounds in the code that decodes it.

Everything else is only tested. That includes reading the config, the routers' formats and the
planners' commands, writing out the replies, and surviving a crash or a power failure. It also
includes clock correction, which end serves, rhythms, stand-ins, CLIENTS and WAIVERS.

[One test](src/model.tests) makes up traffic through gateways, pairs of translators and load
balancers. Routers with wrong clocks report it in every format, in any order and with losses, and the
map is compared with the truth. Others draw cases of [which end began](src/openings.tests),
[late translations](src/strays.tests) and [sessions that are logged in time](src/sessions.tests). The
plan's commands are compared with [a plain model](src/weekends.tests). The formats were tested on
datagrams written from the RFCs, and not on real routers. [slow/internet.py](slow/internet.py) sends
600,000 outside hosts to a server with 128 MB, and isn't part of `stet test`.
