// The waiting taps whose work was stated. Taps that were added without it can be among them in the
// kernel's queue, and aren't stored anywhere.
import ./task { Ticks }

must not panic

pub data Offer { number: Size, work_left: Ticks }

pub type Offers {
  // The oldest comes first.
  pub readonly waiting: Deque<Offer> = Deque(),
  pub readonly total_work: i128 = 0,
}

pub fn Offers.new() -> Offers { Offers {} }

pub fn Offers.push(edit self, take offer: Offer) {
  @total_work += offer.work_left
  @waiting.push_back(offer)
}

// The most work that the kernel's oldest tap has left, or none if it didn't say.
pub inline fn Offers.work_left(self, oldest: Size) -> Ticks? {
  offer = try @waiting.first()
  if offer.number == oldest { offer.work_left } else { none }
}

// Gives the kernel's oldest tap some ticks, and returns whether it's over.
pub inline fn Offers.serve(edit self, oldest: Size, ticks: Ticks, is_finished: Bool) -> Bool {
  work_left = @work_left(oldest) else return is_finished
  if is_finished or ticks == work_left {
    @total_work -= work_left
    @waiting.pop_front()
    return true
  }

  @total_work -= ticks
  @waiting[0].work_left -= ticks
  false
}
