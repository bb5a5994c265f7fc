import addr { Endpoint }

const someone = Endpoint { address: :v4(1), port: 1 }
const found: Reply? = Reply.listed([someone])
const empty: Reply? = Reply.listed([])
const ticket: Reply? = Reply.ticket(1s)

// The bounds are 248 and 254, and the nearest node is at 250.
fn moved(from: Distance, distance: Distance, replies: [Reply?]) -> Int {
  radius = Radius.new(from, Bounds { low: 248, high: 254 }, nearest: 250)
  radius.after(replies.map(reply => Outcome { distance, reply })).value
}

test moved {
  252, 252, [found]                            => 251
  252, 250, [found, found, empty]              => 251
  252, 252, [empty, empty]                     => 253
  252, 252, [Reply.registered(60s, [someone])] => 251
  252, 252, [Reply.registered(60s, [])]        => 253
  252, 252, []                                 => 252

  // Throttled and silent nodes.
  252, 252, [ticket]                           => 252
  252, 252, [none]                             => 252
  252, 252, [empty, ticket]                    => 252
  252, 252, [found, ticket]                    => 251
  252, 252, [empty, none]                      => 253

  // The bounds.
  248, 250, [found]                            => 248
  254, 254, [empty]                            => 254

  // Which nodes are nearby.
  252, 253, [found]                            => 252
  252, 253, [empty]                            => 252
  248, 250, [empty]                            => 249
  248, 251, [empty]                            => 248
}
