// A client of the node at 127.0.0.1:8090, which sends from any loopback address.
import net
import tasks
import ../scripted { chat }
import ../wire { Reply, Request }

// Returns the node's reply, which is empty if none comes in a second. Port 0 is a new one each
// time.
pub fn exchange(datagram: [u8], from: net.Host = "127.0.0.1", port: net.Port = 0) -> List<u8> {
  :ok(socket) = Udp.listen(from, port) else panic("the port is taken")
  _ = Udp.send(socket, "127.0.0.1", 8090, datagram)
  var reply = List<u8>()
  _ = tasks.limit_waits(1s, () => Udp.receive(socket, edit reply, 2000))
  reply
}

pub fn ask(request: Request, from: net.Host = "127.0.0.1", port: net.Port = 0) -> Reply {
  message = wire.decode(exchange(request.encode(7), from, port)) else panic("no reply came")
  expect message.serial == 7
  :reply(reply) = message.body else panic("the node sent a request")
  reply
}

// Registers the advertiser that `scripted.advertiser(n)` gives, or another port of its address.
pub fn register_advertiser(n: Int, port: net.Port = 9000) {
  expect ask(:register(chat), net.any_host("127.7.0.{n}"), port) is :registered(_, _)
}
