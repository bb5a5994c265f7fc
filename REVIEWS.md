# Reviews

## 2027-01-07, at db83078
One small bug, and none in `--read-time`. All of this was tried on the built program, with real
sockets.

### Bugs
1. **A reply whose time is over the protocol's limit isn't ignored.**
   - Input: run `--listen 127.0.0.2:9000 --peer 127.0.0.1:9000 --advertise chat`. The peer answers
     each registration with a ticket of 10^15 + 1 microseconds: `TAR1`, the byte 5, the serial
     number, and `00 03 8d 7e a4 c6 80 01`.
   - Right answer: `"throttled":0,"silent":1`, and another try 5 s later. README.md says that times
     are "up to 10^15 (31 years)" and that "anything else is ignored".
   - What it did: it printed `"throttled":1,"silent":0`, and sent that peer nothing more in the 12 s
     that I watched. A `registered` reply with that lifetime counted as `"accepted":1`, and widened
     the radius. Times up to 2^60 are taken, and 2^60 + 1 is ignored. No node of this program sends
     such a time, so it takes a faulty peer.

### For the owner to decide
README.md or NOTES.md allows each of these, but it could hurt a user. The worst are first.
1. **One host can fill most of every search.** With the default options, a low address registered 60
   ports, beside 100 other hosts. In each of 20 searches with `--want 50`, it was 48 to 60 of the 54
   to 64 advertisers found. Should reading start at a random position, or an address have a limit?
2. **After a peer restarts, searches say `"all"` and find nobody.** With one peer and the default
   options, that lasted 29 s, until the advertiser renewed, and the radius widened to 256. A source
   also gets a whole new allowance. Should a node that has just started say so?
3. **One reply can keep an advertiser from a peer for good.** A ticket or a lifetime of 31 years is
   allowed and obeyed. Should an advertiser come back after some longest wait?
4. **Waits for turns can be long, where NOTES.md says "a little longer".** These are with 300 dead
   peers. Should pages and renewals go ahead of lookups?
   - Beside 100 other searched topics, `--want 2000 --read-time 200ms` at a peer that answers at once
     found 32 and 160 advertisers in two of seven searches. Alone, it always found 2,000.
   - Beside 1,000 searched topics, renewals that were due every 2 s came up to 6.3 s apart. So with
     `--ad-lifetime 4s` the advertisement was missing from 14% of lookups, though `--timeout` was
     500ms. That node took 440 MB, and 3,000 topics among 300 live peers took 2.1 GB.
5. **Output that's read slowly is dropped too,** and not only output that nothing reads. With
   `--want 100000`, `--search-pause 1s` and a reader that takes 1 MB a second, 5 of 17 lines were
   lost, and the node missed 5 of 49 lookups. It warned on standard error, and no line was cut short.
6. **The other limits are as they're described.**
   - With `--read-time 1s`, five searches of a slow peer all found the same 64 of its 200.
   - A newcomer to a table of busy sources got ten tickets in ten tries.
   - With 40 topics where a peer can keep 30 renewed, 10 lapsed. With 30, none did.
   - With `--per-window 100000`, one address shut everyone else out for 57 s.
   - With a dead peer, `--timeout 3s` and `--ad-lifetime 2s`, an advertisement was missing a quarter
     of the time.
   - Another port of an advertiser's address used up its window.

### What else was tried
- The ticket's seven cases, peers with 15, 16, 17 and 32 advertisers, and odd values of the options.
- 353 random networks, five searches each, against a new model written from README.md. They mixed
  slow, throttled and silent peers, IPv6 advertisers, `--want` and `--read-time`. All agreed. Another
  47 were left out, since a fast peer raced with `--read-time 1ms`.
- Six sources at once, with a `--per-window` of 1, 3, 64, 65 and 500. No ticket was early, and no
  window was overrun. An advertisement was listed until its renewal expired, and not after.
- Empty, short, oversized and 200,000 random datagrams, and replies of the wrong kind or with a time
  of zero. Wildcard, IPv6 and IPv4-mapped addresses, and a topic with quotes and a newline.
- Eight nodes reading one node's 100,000 advertisers at once, 30,000 peers, 9,000 searches in a row
  with steady memory, SIGTERM while busy, and testnet.py with 200 and 300 nodes.

## 2027-01-07, at 3ad9731
A second review of the same code, of what the first left: the advertiser, load, the process and
testnet.py. Two small bugs, and no broken rule among those that must always hold. All of this was
tried on the built program, with real sockets, on 4 cores. The first review's bug is still open.

### Bugs
1. **A node that advertises thousands of topics loses replies, and calls live peers silent.**
   - Input: start eight nodes, 127.3.0.1:9000 to 127.3.0.8:9000, with `--per-window 100000`. Then
     start 127.0.0.2:9000 with those as its peers, and `--advertise=t0` to `--advertise=t9999`.
   - Right answer: 10,000 lines with `"accepted":8` and `"silent":0`. Every peer accepts at once, and
     README.md says that "a node with many topics loses no reply to its own bursts of requests".
   - What it did: in three runs, `silent` added up to 2,881, 5,607 and 5,846, and 357 to 727 topics
     printed `"accepted":0`. Yet lookups showed that the peers held all 80,000 advertisements.
     /proc/net/udp counted exactly that many drops at the advertiser's socket, and none at the peers'.
     The node then registered those again, which counts against its windows a second time.
   - It happened in four of five runs with 5,000 topics, in one of three with 3,500, and never with
     3,000 or fewer. The one round of renewals that I watched lost none, and nor did searches for
     10,000 topics.
2. **Stopping testnet.py with SIGTERM leaves all its nodes running.**
   - Input: run `./testnet.py tmp/main --nodes 20 --seconds 30`, and `kill` the script after 2 s.
   - Right answer: its nodes stop with it, as they do when its time is up.
   - What it did: all 20 kept running until I killed them. The next run of testnet.py failed, with
     "the address is already in use".

### For the owner to decide
README.md or NOTES.md allows each of these, but it could hurt a user. The worst are first.
1. **With a short `--search-pause`, testnet.py's first rows measure its own start.** Nodes search
   before their peers and the advertisers are up, and nothing says so. With `200ms`, 164 of 300 first
   searches found anyone, and the first three rows asked 145, 140 and 69 nodes on average. With the
   default pause, all 300 did, and the first two asked 16 and 8. Should the searches wait?
2. **One caller's lookups can make a node's own searches fail.** They're never throttled. While one
   process sent about 290,000 a second, 9 of 115 searches (`--timeout 50ms`) counted their only peer,
   which was live, as silent. With two such processes it was 32 of 59. Should lookups have a limit?
3. **A node's own searches widen the radius while it waits out a ticket.** With `--advertise chat
   --search chat`, the only peer gave its registration a ticket for 60 s. Four searches then took the
   radius from 252 to 256, on that peer's empty lists. README.md says that such a ticket doesn't affect
   searches, but NOTES.md's rule 8 makes no exception. Should the rule say so, or the radius stay?
4. **An advertiser gets past dead peers only `--copies` at a time, for a `--timeout` each.** With the
   nearest 299 of 300 dead, its first registration was accepted after 19 s. With `--copies 1` and the
   nearest 50 dead, it took 26 s. Should it try more at once after a silent round?
5. **testnet.py mixes topics in one table.** Given `--search news`, which it passes on, its rows took
   turns between the two topics, with 50 found and then 0, and named neither.
6. **A node that has dropped a line of output exits with code 101 on SIGTERM,** even if its reader
   came back. A supervisor may take that for a crash, and README.md and NOTES.md don't mention it.

### What else was tried
- 400 random networks against a new model of the *advertiser*, written from README.md and NOTES.md.
  They mixed tickets, silence, delays, lifetimes, repeated peers, `--copies` and bounds. About 4,500
  rounds agreed in who was asked, when, and what was printed. 121 networks were compared only until
  two events nearly coincided. Four others differed under load, and agreed when they were run again.
- Replies just inside and outside a `--timeout` of 1 to 20 ms. A late one counted only when the node
  itself had been paused with SIGSTOP. 450,000 lookups with `--timeout 24h` left memory at 5 MB.
- Searches of up to 10,000 topics, or 1,000 among 300 peers, with replies delayed by up to 50 ms.
- 1,000,000 sources in a table of that size (157 MB). The first, the last and a newcomer then got the
  right tickets. 100,000 topic ids in patterns meant to collide were no slower than random ones, and
  their memory came back after they expired.
- Forged senders with port 0, a broadcast address and the node's own address.
- Odd spellings of `--peer` and `--listen`, peers of the other IP version, an address in use, and
  topics that are empty, aren't UTF-8 or look like options.
- Closed and full standard streams, SIGINT and SIGHUP, and a reader that paused for 8 to 70 s. The
  node stopped answering for 5 s a minute, as NOTES.md says, and no line was cut short.
- testnet.py with no advertisers, all advertisers and no time for a search. README.md's counts of
  silent registrations, 15 and none, were right.
