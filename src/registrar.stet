// Decides the reply to each request.
import addr { Endpoint }
import random { Rng }
import ./ads { Ads }
import ./windows { Windows }
import ./wire { Reply, Request }

pub type Registrar { ads: Ads, windows: Windows, rng: Rng }

pub fn Registrar.new(take ads: Ads, take windows: Windows, seed: Int) -> Registrar {
  Registrar { ads, windows, rng: random.new(seed) }
}

pub fn Registrar.answer(
  edit self,
  request: Request,
  sender: Endpoint,
  now: MonotonicTime,
) -> Reply {
  match request {
    :lookup(topic) => :listed(@ads.sample(topic, sender, now, edit @rng))
    :register(topic) => {
      // Any window is open again after its whole period.
      if @ads.time_until_room(now) is some(wait) { return :ticket(max(wait, @windows.limit.per)) }
      if @windows.admit(sender.address.unmapped(), now) is :wait(wait) { return :ticket(wait) }
      @ads.add(topic, sender, now)
      :registered(@ads.lifetime, @ads.sample(topic, sender, now, edit @rng))
    }
  }
}
