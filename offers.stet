// The waiting taps whose work was stated. Taps that were added without it can be among them in the
// kernel's queue, and aren't stored anywhere.
import ./task { Ticks, Time, max_ticks }

must not panic

// A tap can't be promised a tick after `latest`, which is when its limit or the clock runs out.
pub data Offer { number: Size, work_left: Ticks, promise: Time?, latest: Time }

pub type Offers {
  // The oldest comes first.
  pub readonly waiting: Deque<Offer> = Deque(),
  pub readonly total_work: i128 = 0,
  // The number of them that have a promise.
  promised_count: Size = 0,
}
  claim @total_work == @waiting.items().sum(offer => offer.work_left)
  claim 0 <= @total_work <= @waiting.size * max_ticks
  claim @promised_count == @waiting.items().count(offer => offer.promise is not none)

pub fn Offers.new() -> Offers { Offers {} }

pub fn Offers.push(edit self, take offer: Offer) {
  claim @waiting.items() == (old @waiting).items() + [offer]

  @total_work += offer.work_left
  @promised_count += Int(offer.promise is not none)
  @waiting.push_back(offer)
}

// Whether any offer but the oldest has a promise.
pub fn Offers.have_later_promise(self) -> Bool {
  claim result == any at in 1..@waiting.size { @waiting.items()[at].promise is not none }

  @promised_count > Int(@waiting.first()?.promise is not none)
}

// The most work that the kernel's oldest tap has left, or none if it didn't say.
pub inline fn Offers.work_left(self, oldest: Size) -> Ticks? {
  offer = try @waiting.first()
  if offer.number == oldest { offer.work_left } else { none }
}

// Adds to the oldest offer's work, and replaces its promise.
pub fn Offers.extend(edit self, work: Ticks, promise: Time?) {
  proved require @waiting.size > 0, @waiting[0].work_left + work <= max_ticks
  claim @waiting.items() == after_granting((old @waiting).items(), work, promise)

  @total_work += work
  @promised_count += Int(promise is not none) - Int(@waiting[0].promise is not none)
  @waiting[0].work_left += work
  @waiting[0].promise = promise
}

// What `extend` does to the offers.
pub spec fn after_granting(offers: [Offer], work: Ticks, promise: Time?) -> [Offer] {
  if offers.is_empty() or offers[0].work_left + work > max_ticks { return offers }
  offers.with_item_at(0, Offer { ..offers[0], work_left: offers[0].work_left + work, promise })
}

// Gives the kernel's oldest tap some ticks, and returns whether it's over.
pub inline fn Offers.serve(edit self, oldest: Size, ticks: Ticks, is_finished: Bool) -> Bool {
  proved require ticks <= (@work_left(oldest) else ticks)
  claim result == (is_finished or (old self).work_left(oldest) == ticks)
  claim @waiting.items() == after_serving((old @waiting).items(), oldest, ticks, result)

  work_left = @work_left(oldest) else return is_finished
  if is_finished or ticks == work_left {
    @total_work -= work_left
    @promised_count -= Int(@waiting[0].promise is not none)
    @waiting.pop_front()
    return true
  }

  @total_work -= ticks
  @waiting[0].work_left -= ticks
  false
}

// What `serve` does to the offers.
pub spec fn after_serving(offers: [Offer], oldest: Int, ticks: Ticks, is_over: Bool) -> [Offer] {
  if offers.is_empty() or offers[0].number != oldest { return offers }
  if is_over or ticks >= offers[0].work_left { return offers[1..] }
  offers.with_item_at(0, Offer { ..offers[0], work_left: offers[0].work_left - ticks })
}
