# Probe dispersion capacity estimator

This program finds the capacity of the narrowest link between two sites, without flooding it. It
runs at one site as a UDP *responder*. A sender at the other site fires short *trains* of
equal-sized probes at it, and the narrowest link spreads each train out. The responder estimates a
capacity from each train's spread, and rejects the trains that were disturbed on the way. When you
ask, it gives the median of that site's recent estimates, which is called the site's *figure*.

A *site* is a sender's IP address, whatever the port. So senders behind one address, as with NAT,
are one site. An IPv4 address and its IPv4-mapped IPv6 form are one site too.

## Measuring a path

To try it on one machine, build and start the responder, and wait until it prints `listening on`:

```sh
stet build
tmp/main --listen 127.0.0.1:9000
```

Then run this in another terminal. It sends ten trains at about 1 Mbit/s, and asks for its own
site's figure:

```sh
python3 - <<'END'
import os, socket, struct, time
s = socket.socket(socket.AF_INET, socket.SOCK_DGRAM)
s.connect(("127.0.0.1", 9000))
for _ in range(10):
    train = os.urandom(8)
    for sequence in range(8):
        s.send((b"PROB" + train + struct.pack(">HH", sequence, 8)).ljust(1250))
        time.sleep(0.01)  # This stands in for a link. A real sender pauses only between trains.
s.settimeout(2)
s.send(b"SITE".ljust(512))
print(s.recv(512).decode(), end="")
END
```

It prints a line like the one below. The figure is `capacity_bps`, in bits per second, and it's null
until five trains have been accepted.

    {"site":"127.0.0.1","capacity_bps":966744,"accepted":10,"recent":10,"coarse":0,"min_trains":5,"open":0,"rejected":{"mismatched":0,"duplicated":0,"lost":0,"reordered":0,"untimed":0,"outlier_gap":0,"crowded_out":0},"late":0}

To measure a real path, start the responder at the far end with `--listen 0.0.0.0:9000`. Put that
machine's address in the script, and move the pause so that it comes after each train and not after
each probe.

This prints every site that the responder keeps, with its figure and how many of its trains are
recent:

```sh
python3 - <<'END'
import json, socket
s = socket.socket(socket.AF_INET, socket.SOCK_DGRAM)
s.connect(("127.0.0.1", 9000))
s.settimeout(2)
query = "LIST"
while True:
    s.send(query.encode().ljust(1200))
    reply = json.loads(s.recv(1200))
    for entry in reply["sites"]:
        print(entry["site"], entry["capacity_bps"], entry["recent"])
    if "next" not in reply:
        break
    query = "LIST " + reply["next"]
END
```

## Running the responder

| Option | Default | Meaning |
|-|-|-|
| `--listen HOST:PORT` | required | Where probes and queries arrive. `0.0.0.0` is every IPv4 address, and `[::]` is IPv6 too |
| `--min-trains N` | 5 | How many trains to accept before publishing a figure |
| `--window N` | 1000 | How many of the latest accepted trains the median is of, from `--min-trains` to 100,000 |
| `--gap-multiple N` | 3 | A gap beyond this many median gaps rejects its train. At least 1, with up to two decimals |
| `--train-timeout TIME` | 5s | How long a train has to arrive, from its first probe |
| `--site-age TIME` | 10m | How long an accepted train counts toward its site's figure. More than 0s |
| `--max-sites N` | 1000 | How many sites to keep, from 1 to 100,000 |

The responder prints `listening on` half a second after the port opens. What arrived in that time is
dropped, uncounted, so a train that's under way then counts as `lost`. The wait lets Linux turn
timestamps on, which it does in the background. Linux doesn't say when it has, so the wait is fixed.
If a machine ever took longer than that half second, its first estimates could be far off.

SIGTERM or SIGINT drops the open trains and exits with 0, even before `listening on`. Nothing is
saved. A bad option exits with 2, and a port that can't be used exits with 1.

Memory grows with each site that's kept, and with each of its recent trains. The whole process took
51 MB with 1,000 sites of 1,000 recent trains, which is as full as the defaults allow. It took 67 MB
with 100,000 sites of three trains each.

Each train's estimate or rejection, and each published figure, is logged to standard error. An
accepted train's line also has `spread_ns`, the nanoseconds from its first arrival to its last.
Each accepted train after which its site has a figure adds a `site figure` line, with `site` and
`capacity_bps`. Each train whose site there's no room for adds a `site left out` line, with `site`,
after its other lines. Ageing logs nothing.

## What can skew a figure

The responder gives no warning of the first three of these.

- **Headers aren't counted.** A probe's size is its UDP payload, so the figure is below the link's
  capacity at the IP layer. Over IPv4 it's 1.9% low with 1,472-byte probes, and 30% low with 64-byte
  ones.
- **Traffic that shares the link lowers the figure.** That includes another site's trains, so two
  sites that send at the same moments can each read half of the capacity. Long trains suffer more
  from other traffic than short ones.
- **Short gaps raise the figure.** Only a long gap is an outlier. So a train whose probes were
  bunched up, as when a receiver takes packets in batches, can be accepted and read too high.
- **A very short train is timed roughly.** The kernel stamps arrivals to the microsecond, so an
  accepted train whose spread is under 100 microseconds is *coarse*. It counts toward the figure,
  but its estimate can be far off. Pairs of 1,500-byte probes read 6 Gbit/s on a 5 Gbit/s link, and
  12 Gbit/s on any from 10 up. A reply's `coarse` says how many such trains are in its figure.

## What to do, and what to watch for

- **Put the responder behind a firewall** that admits only your senders and clients. Anyone who can
  reach the port can list the sites' addresses and ask about any site. They can also send trains
  from a forged address and so move its figure, or get good trains lost or crowded out by a flood.
- **Send the largest probes that the path carries whole,** and have sites that share a link send at
  different times.
- **Ask about a site before you trust its line in a list.** A list shows no rejections. So a site
  whose new trains all fail keeps its figure there until its recent ones age out, which takes up to
  `--site-age`. Only a site query shows that site's rejections.
- **If `coarse` isn't 0, send longer trains,** with more probes or larger ones, so that each takes
  100 microseconds or more. At 10 Gbit/s that's 85 probes of 1,500 bytes. `coarse` is back at 0 once
  `--window` such trains in a row have been accepted, or after a restart. A site's is also back at 0
  once its coarse trains have aged out. Once the gaps are under half a microsecond, longer trains
  are rejected as outliers, so only larger probes help.
- **If `late` grows, give each train a new id,** such as a random one. A sender that's run twice
  from the same port with the same ids has its second run ignored, so the figure is still the first
  run's. If the ids are already new, the path is copying probes, or they're coming after their train
  was given up. When `lost` grows too, raise `--train-timeout`.
- **If long, fast trains are `lost`, check `net.core.rmem_max`.** They can overflow the socket's
  buffer. The responder asks for 1 MiB on any port, which Linux only grants up to that setting.
- **If the log shows that real sites are left out, raise `--max-sites`.** A site keeps its place for
  as long as it has a recent train, whoever it is. So strangers can hold all the free places, with
  one accepted train for each address every `--site-age`.

## Protocol

### Probes and trains

A probe gets no reply. Its numbers are big-endian, and its size is that of the whole UDP payload.

| Bytes | Field |
|-|-|
| 0 to 3 | `PROB` |
| 4 to 11 | The train's id. A train is one id from one address and port, so use a new id for each |
| 12 to 13 | The sequence number, from 0 |
| 14 to 15 | How many probes the train has, from 2 to 1,024 |
| 16 on | Any padding |

A train is judged as soon as it has as many probes as its first one promised, or when its time is
up. It's accepted unless one of these reasons applies, and is counted under the first that does. A
train that's crowded out isn't looked at further.

| Rejected as | Because |
|-|-|
| `mismatched` | Its probes differ in size, or in the count that they give |
| `duplicated` | A sequence number came twice |
| `lost` | A probe hadn't come by the timeout |
| `reordered` | They all came, in another order |
| `untimed` | The clock went backward during it, or didn't move at all |
| `outlier_gap` | A gap is beyond the multiple of its median gap |
| `crowded_out` | It was the oldest of 4,096 open trains when another began |

From when it's judged, whether accepted or rejected, a train is remembered for a minute or for
`--train-timeout`, whichever is longer. Only the latest 65,536 judged trains are remembered. Once a
train is forgotten, a probe with its id begins a new one.

### Asking about one site

A *site query* is `SITE`, a space and an IP address in any standard spelling. Without the address,
it means the asker's own. It's padded with spaces or zero bytes to at least 512 bytes, so that a
forged one can't draw a reply larger than itself. Any other datagram that begins with `SITE` is
ignored. The reply is one line of JSON, for that site alone:

    {"site":"127.0.0.1","capacity_bps":966744,"accepted":10,"recent":10,"coarse":0,"min_trains":5,"open":0,"rejected":{"mismatched":0,"duplicated":0,"lost":0,"reordered":0,"untimed":0,"outlier_gap":0,"crowded_out":0},"late":0}

| Field | Meaning |
|-|-|
| `site` | The address. IPv4 is dotted, and IPv6 is in its standard short, lower-case form |
| `capacity_bps` | The median of its recent trains, in bits per second. It's null while fewer than `min_trains` are recent |
| `accepted`, `rejected` | Its trains since it was last added |
| `recent`, `coarse` | How many of its trains are recent, and how many of those are coarse |
| `open` | Its trains that are still arriving, even if the site isn't kept |
| `late` | Its probes since it was last added that were ignored, because their train had already been judged. It's 0 if the site isn't kept |

### Which trains and sites are kept

A train is *recent* while it's among its site's latest `--window` accepted trains, and less than
`--site-age` has passed since it was accepted. So a site's figure can change, or go back to null,
with nothing arriving.

A site is added when one of its trains is judged, whatever the verdict. When `--max-sites` are kept,
a new one needs the place of the first in line to be forgotten. First come the sites whose
`accepted` is 0, earliest added first. Then come the rest, beginning with the one whose latest
accepted train is oldest.
- The new site takes that place only if the first in line has no recent train. Otherwise it's left
  out, and its train counts only in `QUERY`'s reply, even if it was accepted.
- A forgotten site loses its estimates and counts, so it has a null figure and 0 for all but `open`.
  Its open trains carry on, and its judged trains are still remembered.

### Listing the sites

A *list query* is `LIST`, padded as a site query is. A space and an address may follow `LIST`,
spelled as in a site query. The list then begins at that address, whether or not it's kept. Any
other datagram that begins with `LIST` is ignored. The reply is one line of JSON:

    {"kept":2,"sites":[{"site":"192.0.2.9","capacity_bps":null,"recent":1},{"site":"192.0.2.10","capacity_bps":1000000,"recent":2}]}

| Field | Meaning |
|-|-|
| `kept` | How many sites are kept, wherever the list begins |
| `sites` | The kept sites, even those with no figure. IPv4 comes before IPv6, and each goes by numeric value. Their fields are as a site query gives them |
| `next` | The first site that didn't fit. It's there only if the list was cut short |

A reply is never larger than its query, so it has only as many sites as fit: about 8 in 512 bytes,
and at least 4. If it has `next`, send `LIST` with that address for more. More padding gets more
sites at once, though a datagram that's too large for the path is fragmented, and easier to lose.
Each reply is of its own moment, so a site that's added or forgotten between two may be missed.

### Asking about all senders

This query is `QUERY`, padded with anything to at least 512 bytes. Its counts are since the start.
Its figure mixes every site's trains and doesn't age, so it describes a path only if just one site
sends:

    {"capacity_bps":966744,"accepted":10,"coarse":0,"min_trains":5,"open":0,"rejected":{"mismatched":0,"duplicated":0,"lost":0,"reordered":0,"untimed":0,"outlier_gap":0,"crowded_out":0},"ignored_datagrams":0}

`capacity_bps` is in bits per second, and is null until `min_trains` have been accepted. `coarse`
counts the coarse trains among the latest `--window` accepted ones, even while there's no figure.
`open` counts the trains that are still arriving. `ignored_datagrams` counts those that were neither
a probe nor a query, and probes of a train that had already been judged.

## What's proved, and what's tested

The proofs are about what the responder does with a datagram once it has read it. So below, a probe
has "come" when it's been read, and timeouts and ages run on that time. Gaps and spreads use the
kernel's timestamps.

These are proved, for every input:
- **Starting.** The responder doesn't begin to serve until it has asked for a 1 MiB buffer, whatever
  the port, and has waited half a second since it asked for timestamps.
- **Reading.** A datagram is taken for a probe or a query exactly when it's laid out as above,
  and reading its fields never crashes. A probe keeps its own fields, sender, size and timestamp.
- **Grouping.** A train is judged on all of its probes that came while it was open, in the order
  that they came. A probe never joins another train, or one whose time is up.
- **Ending.** A train ends only when it has as many probes as its first promised, when
  `--train-timeout` has passed, or when it's crowded out as the oldest open train.
- **Judging.** A train that isn't crowded out is accepted exactly when, by its end, every probe came
  once, in order and alike, time moved forward and never back, and no gap is beyond `--gap-multiple`
  median gaps. Otherwise it gets the first reason in the table that applies. Judging never crashes.
- **Late probes.** A probe is ignored exactly when its train isn't open and is still remembered. So
  a copy that comes after a train's last probe doesn't get it rejected. A judged train is forgotten
  no later than a minute or `--train-timeout` after it ends, whichever is longer.
- **The estimate** is a train's packet bits, times one less than its count, over its spread, rounded
  down to a bit per second. The arithmetic can't overflow for any spread.
- **Counting.** The open, accepted and rejected trains always add up to those that have begun. Each
  rejection counts under its own reason alone.
- **`QUERY`'s figure** is the median of the latest `--window` accepted estimates, and is one of
  them. There's a figure exactly when `--min-trains` have been accepted. `coarse` is exactly how
  many of those same trains are coarse. Only an accepted train changes either.
- **A site's figure** is the median of its own recent trains, and is one of them. There's a figure
  exactly when at least `--min-trains` are recent. An accepted train whose site isn't left out stays
  recent until `--site-age` has passed or its site has `--window` newer ones, and no longer.
- **Only its own accepted train, or ageing, changes a site's figure.** Nothing else adds or removes
  one of its recent trains.
- **A site's counts.** `recent`, `coarse` and `open` are exactly as above. Each judged train adds
  one to its own site's `accepted` or to its own reason, unless there's no room for that site.
  Each ignored probe adds one to its own site's `late` if that site is kept, and changes nothing
  else about any site.
- **Room.** At most `--max-sites` are kept. A site that has a recent train is never forgotten. Any
  other is forgotten only when it's the first in line and a new one needs its place. A train's site
  is left out only when it's new, every place is taken, and the first in line has a recent train.
- **A list** has exactly the kept sites from where it begins up to its `next`, or to the end if it
  has none. They're in order, each once, with the figure and `recent` that a site query would give.
  `kept` is how many are kept. Following `next` always gets further, so it finds every site that
  stays kept while you ask.
- **Asking** changes nothing. A site query's reply is about the site that it names, or else the
  asker's. A list begins at the address that its query names, or else the lowest.
- **Sending.** Nothing is sent but replies. Each goes to a query's sender, from the address that the
  query was sent to.

Every reply is checked, as it's made, to be no larger than its query. A larger one wouldn't be sent.

These are only tested:
- Each query gets a reply, it gets just one, and that one isn't another query's.
- Each datagram is read whole, and each probe is used just once, in the order that it was read.
- Queries that race with probes see a state that some order of them explains.
- A judged train isn't forgotten early, unless 65,536 more are judged. So it's only tested that a
  late probe doesn't count as a second train.
- As many as 4,096 trains can be open, and unreadable datagrams count in `ignored_datagrams`.
- A loss is logged on time even if nothing else arrives, and the timestamps are the kernel's.
- What came during the wait at the start is dropped, and the wait is long enough.
- The longest possible replies fit their queries, and a list has as many sites as fit.
- The replies' JSON is as shown, and addresses are read and written as described, in `next` too.
- The options and their defaults, the log and shutting down work as described.

The tests run on a simulated network and on loopback, and never across a real bottleneck.

## The code

A datagram passes through the modules in src/ in about this order.

| Module | Its job |
|-|-|
| `main` | Reads the options, starts the two tasks, and stops them at a signal |
| `startup` | Opens the socket, sets its options, and waits for timestamps to start |
| `responder` | The task that reads the socket and answers queries |
| `wire` | Parses datagrams, and writes replies |
| `estimator` | The task that owns all the state, and writes the log |
| `grouping` | Holds the open trains, and remembers the judged ones |
| `train` | Judges one train |
| `results` | Keeps the counts and the figure for all senders |
| `sites` | Decides which sites are kept, and which of their trains are recent |
| `site_table` | Holds the kept sites, and their three indexes |
| `site` | Holds one site's counts and recent trains |
| `site_list` | Makes a list of the sites, and cuts it short |
| `addresses` | Defines a site's address, and keeps a set of them in order |
| `window`, `median` | Hold the trains that a figure is taken from, and find their median |

A module's tests are beside it, in a .tests file of the same name. *Scenes* run the whole responder
on a simulated network. Those of starting and stopping are in src/main.tests, and the rest are in
src/scenes/, by subject. test/run.stet tries the built program. slow/starts.stet starts it while
trains arrive, and is run by hand.

To check a change, run `stet prove --thorough`, and then `stet test --thorough --scripts`.
