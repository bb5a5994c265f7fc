// How a node answers registrations, lookups and pages.
import addr { Endpoint }
import net
import tasks
import server/scenarios { wait }
import ../id { Id }
import ../scripted { chat, endpoint, first_page, page_after, span }
import ../wire { Reply, Request }
import ./client { ask, exchange, register_advertiser }
import ./harness { with_node }

with scenarios

test "an advertiser is listed to others until its lifetime ends" {
  with_node(() => {
    listed = endpoint("127.0.0.1:7001")
    expect ask(:register(chat), port: 7001) == :registered(60s, [])
    expect ask(:lookup(chat), port: 7001) == :listed([])
    expect ask(:lookup(Id.of("mail")), port: 7002) == :listed([])

    wait(59_999ms)
    expect ask(:register(chat), port: 7002) == :registered(60s, [listed])
    expect ask(:lookup(chat), port: 7002) == :listed([listed])

    wait(1ms)
    expect ask(:lookup(chat), port: 7002) == :listed([])
  })
}

test "of sources that register at once, only a window's worth get in until their tickets end" {
  with_node(() => {
    replies = simulate(only: [], () => tasks.map_index(12, _ => ask(:register(chat))))
    expect replies.count(reply => reply is :registered(_, _)) == 10
    expect replies.count(reply => reply is :ticket(_)) == 2

    :ticket(time) = ask(:register(chat)) else panic("the window is full")
    wait(time)
    expect ask(:register(chat)) is :registered(_, _)
  })
}

// Registers from a new port of this address.
fn register_from(address: net.Host) -> Reply { ask(:register(chat), address) }

test "each address has a window of the size that the options give, up to --max-sources" {
  with_node("--window 7s --per-window 2 --max-sources 2 --ad-lifetime 3s", () => {
    for _ in 0..2 { expect register_from("127.0.0.2") is :registered(3s, _) }
    expect register_from("127.0.0.3") is :registered(3s, _)
    expect register_from("127.0.0.4") == :ticket(7s)

    wait(4s)
    :ticket(time) = register_from("127.0.0.2") else panic("the window is full")
    expect 2900ms < time <= 3s
    expect register_from("127.0.0.3") == :registered(3s, [])

    wait(time)
    expect register_from("127.0.0.2") is :registered(_, _)
  })
}

test "a newcomer takes the place of an idle window, though its source has asked since" {
  x: net.Host = "127.0.0.2"
  y: net.Host = "127.0.0.3"
  z: net.Host = "127.0.0.4"
  with_node("--per-window 1 --window 3s --max-sources 2", () => {
    expect register_from(x) is :registered(_, _)
    wait(2s)
    expect register_from(y) is :registered(_, _)
    wait(100ms)
    expect register_from(x) == :ticket(900ms)
    wait(1400ms)
    expect register_from(z) is :registered(_, _)

    // Y and Z now hold both places, until Y's window is idle at 5 s.
    wait(100ms)
    expect register_from(x) == :ticket(3s)
    wait(400ms)
    expect register_from(y) == :ticket(1s)
    wait(1200ms)
    expect register_from(x) is :registered(_, _)
  })
}

fn listed_by(page: Request, asker: net.Host = "127.7.1.1") -> List<Endpoint> {
  :listed(advertisers) = ask(page, asker, 9000) else panic("a page is a list")
  advertisers
}

test "pages list a topic's advertisers in order, apart from the asker" {
  with_node(() => {
    for n in reverse 1..41 { register_advertiser(n) }
    expect listed_by(first_page) == span(1, 16)
    expect listed_by(page_after(16)) == span(17, 32)
    expect listed_by(page_after(32)) == span(33, 40)
    expect listed_by(page_after(40)).is_empty()
    expect listed_by(first_page, asker: "127.7.0.3") == span(1, 2) + span(4, 17)
    expect exchange(first_page.encode(7)[..319]).is_empty()
  })
}

test "a page goes on from its position, though advertisers expire, renew and register" {
  with_node("--ad-lifetime 2s", () => {
    for n in 1..=5 { register_advertiser(n) }
    wait(1s)
    for n in 6..=40 { register_advertiser(n) }
    wait(500ms)
    expect listed_by(first_page) == span(1, 16)

    wait(700ms)
    register_advertiser(30)
    register_advertiser(16, port: 9001)
    wait(300ms)
    newcomer = [endpoint("127.7.0.16:9001")]
    expect listed_by(page_after(16)) == newcomer + span(17, 31)
    expect listed_by(page_after(31)) == span(32, 40)
    expect listed_by(page_after(3)) == span(6, 16) + newcomer + span(17, 20)
  })
}

test "a lookup of an unknown topic lists nobody" {
  with_node(() => {
    expect exchange(Request.lookup(chat).encode(7)) == Reply.listed([]).encode(7)
  })
}

test "only a whole request gets a reply" {
  with_node(() => {
    lookup = Request.lookup(chat).encode(7)
    expect exchange(lookup[..45]).is_empty()
    expect exchange(lookup + [0]).is_empty()
    expect exchange("GET / HTTP/1.1\r\n\r\n").is_empty()
    expect exchange(Reply.listed([]).encode(7)).is_empty()
    expect not exchange(lookup).is_empty()
  })
}
