# Notes

## Open questions
None.

## Rules that must always hold
1. The log distance between two ids is the position of their highest differing bit. It's the same
   both ways, and it's zero only for equal ids.
2. Only a nearby node's list, in reply to a lookup or a registration, moves a topic's radius. No
   ticket, silence or page does, and a ticket is never taken to mean "no advertisers". No round of
   registrations widens the radius while a nearby node's ticket is running, which covers all of the
   wait to return there, however short the ticket. Once none is running, empty lists widen it. A
   search goes by its own replies, even while a registration's ticket is running.
3. No outcome moves a radius outside its configured bounds.
4. A ticket never tells a source to return before its window would accept it.
5. No source registers more often than its window allows, however many other sources there are.
6. No newcomer is refused for lack of a place while a window is idle.
7. An accepted advertisement can be found until its lifetime ends, and not after.
8. No datagram stops a node, or makes it send back more bytes than it was sent.
9. No round of a search asks only quiet peers and leaves another within `--max-radius` unasked.
10. Reading a node to the finish lists each advertiser that stays live meanwhile exactly once, apart
    from the asker, whoever else registers, renews or expires.
11. A search never says `"all"` if any peer within `--max-radius` was throttled, silent or left
    unread.
12. No peer can keep a search going forever, and a search requests no further page of a node once
    that node's `--read-time` has passed.
13. A node's own bursts of requests never make it count a peer that answered at once as silent.
14. The test network's table has no search that started before the network was ready.
15. No node outlives a run of the test network that ends by itself, or by SIGINT, SIGTERM or SIGHUP.

## Other rules
### Answering
- A source is an IP address, whatever its port. So nodes that share an address share a window.
- A source needn't prove its address. Someone who forges one can use up its window, and advertise it.
- A refused registration doesn't count against the window. Its ticket is only a time to wait, so it
  isn't shown on return, and reserves nothing.
- A node that has no room for another registration gives tickets that last until the oldest expires,
  and at least a whole `--window`.
- If over 16 others advertise, the 16 in the reply to a lookup or a registration start at a random
  one.

### Asking
- The operator lists the peers, and a node sends requests to nobody else. It answers anyone.
- A node's requests go out 64 at a time, and each makes way for another when it's answered or 2 ms
  have passed. The rest wait for their turns, for as long as that takes.
- A reply counts only within `--timeout` of when the request went out. But a node can't tell when a
  reply that it was too busy to read came, so that one counts.
- Before a request makes way unanswered, or counts as silent, the node reads all that's in its
  socket. Under a flood, it goes on after at most 8,192 datagrams.
- A peer that can't be sent to counts as silent, so a lookup to it makes it quiet.

### Advertising
- An advertiser renews halfway through the lifetime, waits out a ticket, and tries a silent node
  again after 5 s. It never returns to a node for one topic within 100 ms.
- While a node is throttled or silent, an advertiser also registers at the next nearest, out to
  `--max-radius`.
- A topic has one round of registrations at a time, and a silent node makes it last for `--timeout`.
  So an advertiser may return to a node that much later. Keep `--timeout` below half of the peers'
  `--ad-lifetime`, or advertisements can expire before they're renewed.

### Searching
- A ticket in reply to a lookup or a page counts as throttled, and doesn't delay the next search.
- A round that has started is sent whole, even if the search gets its `--want` meanwhile.
- A page that's ignored for its order doesn't end the wait, so a sound one may still come in time.
- `--read-time` goes by when pages go out. So it starts after the first page's wait for its turn, and
  a page whose turn comes as it ends, or later, isn't sent or counted in `pages`.
- `advertisers` is in the order of the requests that found them, and a round's are nearest first.

### Starting and stopping
- A node refuses to start, with exit code 2, if a peer is given by name and not by IP address, or if
  no peer is within `--max-radius` of one of its topics. If its address is in use, the code is 1.
- With `--hold-searches`, what standard input says is ignored, and a node that can't read it exits
  with code 1.
- In the test network, an `--advertise` that's passed on makes every node an advertiser, so the
  searches wait for those first rounds too.
- testnet.py ignores a signal that was ignored when it started, as SIGHUP is under `nohup`.
