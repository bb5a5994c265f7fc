// Decides the reply to each request.
import addr { Endpoint }
import random { Rng }
import ./ads { Ads }
import ./wire { Reply, Request }

pub type Registrar { ads: Ads, rng: Rng }

pub fn Registrar.new(take ads: Ads, seed: Int) -> Registrar {
  Registrar { ads, rng: random.new(seed) }
}

pub fn Registrar.answer(
  edit self,
  request: Request,
  sender: Endpoint,
  now: MonotonicTime,
) -> Reply {
  match request {
    :lookup(topic) => :listed(@ads.sample(topic, sender, now, edit @rng))
    :register(topic) => {
      if @ads.time_until_room(now) is some(wait) { return :ticket(wait) }
      @ads.add(topic, sender, now)
      :registered(@ads.lifetime, @ads.sample(topic, sender, now, edit @rng))
    }
  }
}
