# Reviews

The owner has settled all the questions in the two reviews of 2027-01-07. These were mended: a site
that's forgotten while it reports, ids that are reused with no sign, estimates just after a start,
and the buffer on port 0. The rest stay as built, and NOTES.md has their rules.

## 2027-01-07, at 05c4cd7: no bug found

### What was tried
All of it ran against the built program, on loopback. No real bottleneck, change of date or
wildcard `--listen` was tried.
- 62,500 probes of interleaved good and faulty trains from 30 sites, under 25 sets of small limits.
  `QUERY`, `SITE` and paged `LIST` replies all matched a separate model, which took each train's
  spread from the log.
- Gaps on each side of the multiple, ageing, timeouts, extreme options, the largest id and probe, a
  spread over a second, and many spellings of an address, with IPv4, IPv6 and mapped senders.
- Empty and malformed datagrams, source port 0, clients that leave before their reply, a 12-second
  flood, a restart, and a responder that's paused past its deadlines.
- 4,096 open trains of 1,023 probes, a window of 100,000, and 300,000 sites through 100,000 places.
  Three clients paged that list at once while trains arrived, and none was lost. The slowest reply
  that was timed took 0.25 s, when 100,000 trains aged out together.

### For the owner to decide
These follow the written rules, but could hurt a user. The worst is first.
1. **Bunched probes raise the figure with no warning.** Trains of eight 1,250-byte probes, 2 ms
   apart, read 5.0 Mbit/s. With every second gap closed up, as when a receiver takes packets in
   batches, they were all accepted and read 8.7, with `coarse` 0. Only NOTES.md says that a short
   gap isn't an outlier. Should it be one?
2. **One site too many can leave every site with no figure.** At the defaults, 1,000 sites took
   turns to send one train each, for eight rounds, and all had a figure. With 1,001, all 8,008
   trains were accepted and no site had one, since each was forgotten just before its next turn.
   Nothing in the log or the replies says that a site was forgotten. Should something?
3. **A stranger can erase the sites' figures.** One pair of 16-byte probes from each of 1,000 new
   addresses took a real site from 10 Mbit/s to null. And 4,096 first probes from one address
   crowded out another site's open train. README.md's answer is a firewall. Is that enough?
4. **A sender that reuses its ids gets the old figure.** Seven trains at 5 Mbit/s, and then seven at
   0.5 from the same port with the same ids, left the site at 5 with nothing rejected. That's what
   a sender with a fixed port and a counter does if it's run twice in a minute. The only sign is
   `QUERY`'s `ignored_datagrams`, which a site's reply doesn't have.

The bad estimate just after a start, which NOTES.md warns of, didn't show in 30 starts.

### Two small things that README.md gets wrong
- With port 0 in `--listen`, the responder doesn't ask for a 1 MiB buffer, and had 208 KiB. Of 20
  trains of 1,024 probes of 1,500 bytes, sent with no pause, 8 were `lost`. On a fixed port none was.
- "About 40 bytes a train" leaves out each site's own cost. With 100,000 sites of one train each,
  the process took 60 MB. With full sites at the defaults it took 51 MB.

## 2027-01-07, at 303e333: no bug found

### What was tried
This review looked where the one above didn't. It ran the built program on loopback, and the link
below was a first-in, first-out queue in the sender. A real bottleneck and a wildcard `--listen` are
still untried. So is a change of date during a train, which doesn't move a simulated timestamp.
- 1,700 starts while trains were arriving, on an idle machine and a busy one. Two responders
  started together on one port 1,500 times, and never both listened.
- Link-local and other odd IPv6 senders, fragmented probes, IP options, bad checksums, a whole train
  in one send, and 65,527-byte probes, queries and replies over IPv6.
- Lists for every query size from 512 to 2,999, each as full as fits. Trains of 1,024 probes at
  1 and 2 Gbit/s, with two clients asking for the largest list nonstop: none was lost.
- 12.6 million trains through small tables. Each was counted once, memory stayed near 11.6 MB, and
  the time for a train didn't grow. Patterned ids were no slower.
- The log of 104,000 trains, which was whole in a file and through a pipe. Closed and full outputs,
  and odd spellings of the options.

### For the owner to decide
These follow the written rules, but could hurt a user. The worst is first.
1. **Traffic that shares the link lowers the figure, with no warning.** On a 10 Mbit/s link, a site
   that sent trains of eight 1,250-byte probes read 10.0. When two sites sent at the same moments,
   as on a shared schedule, both read 5.0, with nothing rejected and `coarse` 0. With the link half
   full of random traffic, pairs read 10.3, trains of 8 read 8.8, and trains of 64 read 8.1.
   README.md advises longer trains, and doesn't mention this cost. Should it?
2. **An estimate just after a start can be 200 times the truth,** where NOTES.md says double. A
   sender sent pairs at 10 Mbit/s nonstop while the responder started on a busy machine. In 3 of 600
   starts an estimate was over double, up to 2 Gbit/s, and in one the first figure was 1.1 Gbit/s.
   At 100 Mbit/s on an idle machine, 8 of 200 starts had one, of up to 17 times. The worst were
   `coarse`, and later trains put the figure right. Is having no warm-up still all right?
3. **Small probes read far too low, with no warning,** since headers aren't counted. On a 1 Mbit/s
   link with 28 bytes of headers, probes of 16, 64, 200 and 1,472 bytes read 0.37, 0.70, 0.88 and
   0.98. NOTES.md gives only the last. Should README.md say to send full-sized probes?
4. **A list can show a failing path as healthy.** A site sent 100 trains at 100 Mbit/s, and then 100
   at 10 that each lost their last probes. `LIST` still gave 100 Mbit/s with `recent` 100, as it
   will until they age out. Only a site query shows the losses. Should a list show them too?

### One small thing that NOTES.md gets wrong
A train that overflows the socket's buffer is `lost` only if one of its probes got in. Of 200 trains
of eight 1,500-byte probes sent to a paused responder, 113 were accepted, 1 was `lost`, and 86 were
counted nowhere.
