// One passenger's purchase of one bag, from the offer to the payment.

pub const bag_cost = 3        // what a seller owes the fryer for each bag that they hand over
pub const thinking_turns = 2  // from an offer until the passenger will take the bag
pub const patient_turns = 8   // from an offer until the last chance to hand the bag over

pub table Seller | title: Str | mark: Char {
  you            | "You"      | '@'
  mansa          | "Mansa"    | 'M'
  kofi           | "Kofi"     | 'K'
  tunde          | "Tunde"    | 'T'
}

pub type Step = offer | hand | collect
pub type Price = Int where 8 <= it <= 20
pub type Profit = Int where -(1 << 57) <= it <= 1 << 57  // so that a purse can't overflow
type Gain = Int where -20 <= it <= 20
pub type Fumbling = Int where 1 <= it <= 20

// `fumbling` is the number of turns from the handover until the passenger has found the money.
pub data Passenger { price: Price, hungry_at: Int, fumbling: Fumbling }

pub data Offer { seller: Seller, made_at: Size }

// The runner collects in the seller's place, and keeps the cut.
pub data Errand { runner: Seller, cut: Int }
pub data Bag { seller: Seller, money_at: Int, errand: Errand? = none }
pub type Stage = open | offered(Offer) | owing(Bag) | paid(Bag)

// If you hand the bag over by the deadline, the runner has this errand. If not, you owe them the
// cut.
pub data Booking { errand: Errand, deadline: Int }

// A bid may be of any size, but an agreed cut is within a bag's price, so purses can't overflow.
pub type AgreedErrand = Errand where 1 <= it.cut <= 20

pub type Refusal =
  | not_hungry
  | taken(Seller)
  | already_paid
  | wrong_step(Step)  // holds the step that's due
  | too_early(Int)    // holds the first turn for the step

pub type BadErrand =
  | not_your_bag
  | no_sale_to_make  // the window has no row, since you can't start or go on with a sale
  | already_agreed(Errand)
  | no_handover  // you still hold the bag, and can't get it to the window
  | no_offer
  | own_runner
  | bad_cut

// A seller's next step at a window, and the first and last turns on which it may be taken.
pub data Visit { step: Step, from: Int, until: Int = Int.max_value() }

pub type Sale {
  pub readonly passenger: Passenger,
  pub readonly stage: Stage,
  pub readonly booking: Booking? = none,
  pub readonly forfeits: List<AgreedErrand> = [],  // of the bookings that you missed
}
  // A bag that's paid for stays paid for, and its money stays where it went.
  claim every pub method {
    if old @stage is :paid(_) { @stage == old @stage }
  }
  claim every pub method { @passenger == old @passenger }

  // An errand that's agreed is never changed or called off.
  claim every pub method {
    if (old self).bag() is some(bag) and bag.errand is not none { @bag() == bag }
  }

  // A cut comes out of the price, and goes to someone else.
  claim if @bag() is some(bag) and bag.errand is some(errand) {
    errand.is_fair(bag.seller, @passenger.price)
  }
  claim if @booking is some(booking) { booking.errand.is_fair(:you, @passenger.price) }

  // A booking rests on an offer of yours, which can't lapse before the deadline.
  claim if @booking is some(booking) {
    @stage is :offered(offer) and offer.seller == :you and booking.deadline <= offer.made_at + 8
  }

pub spec fn Errand.is_fair(self, seller: Seller, price: Int) -> Bool {
  1 <= @cut <= price and @runner != seller
}

pub fn Sale.new(passenger: Passenger) -> Sale { Sale { passenger, stage: :open } }

pub fn Sale.bag(self) -> Bag? {
  match @stage {
    :open | :offered(_) => none
    :owing(bag) | :paid(bag) => bag
  }
}

// The only seller whom the passenger will pay.
pub fn Bag.collector(self) -> Seller { @errand?.runner else @seller }

pub fn Passenger.collection(self, handed_at: Size) -> Visit {
  Visit { step: :collect, from: handed_at + @fumbling }
}

pub fn Bag.collection(self) -> Visit {
  // Once the money is ready, it stays ready.
  claim result.step == :collect and result.from == @money_at and result.until == Int.max_value()

  Visit { step: :collect, from: @money_at }
}

pub fn Offer.handover(self) -> Visit {
  Visit { step: :hand, from: @made_at + thinking_turns, until: @made_at + patient_turns }
}

// The handover that would meet the booking's deadline, if there's a booking.
pub fn Sale.booked_handover(self) -> Visit? {
  :offered(offer) = @stage else return none
  Visit { ..offer.handover(), until: try @booking?.deadline }
}

// Fails if this seller has no business at the window. An offer that has lapsed counts for nothing.
pub fn Sale.next_visit(self, seller: Seller, turn: Int) -> Visit {
  match @stage {
    :offered(offer) if turn <= offer.handover().until => {
      if offer.seller != seller { fail Refusal.taken(offer.seller) }
      offer.handover()
    }
    :open | :offered(_) => {
      if turn < @passenger.hungry_at { fail Refusal.not_hungry }
      Visit { step: :offer, from: turn }
    }
    :owing(bag) => {
      if bag.collector() != seller { fail Refusal.taken(bag.collector()) }
      bag.collection()
    }
    :paid(_) => fail Refusal.already_paid
  }
}

// The rules for a step, with the figures from README.md. Each step needs the one before it, an
// offer keeps everyone else away for 8 turns, and only a runner can take over.
pub spec fn Sale.allows(self, seller: Seller, step: Step, turn: Int) -> Bool {
  match step {
    :offer => turn >= @passenger.hungry_at
      and (@stage is :open or (@stage is :offered(offer) and turn > offer.made_at + 8))
    :hand => @stage is :offered(offer) and offer.seller == seller and 2 <= turn - offer.made_at <= 8
    :collect => @stage is :owing(bag)
      and seller == (bag.errand?.runner else bag.seller)
      and turn >= bag.money_at
  }
}

// This sale is what the earlier one becomes when the step is taken.
pub spec fn Sale.is_step_from(self, earlier: Sale, seller: Seller, step: Step, turn: Int) -> Bool {
  @passenger == earlier.passenger
    and @booking is none
    and @forfeits == earlier.forfeits
    and match step {
      :offer => @stage is :offered(offer) and offer.seller == seller and offer.made_at == turn
      :hand => @stage is :owing(bag)
        and bag.seller == seller
        and bag.money_at == turn + @passenger.fumbling
        and bag.errand == earlier.booking?.errand
      :collect => earlier.stage is :owing(bag) and @stage == :paid(bag)
    }
}

// The sale shows an offer, a handover or a collection by this seller that the earlier one doesn't.
pub spec fn Sale.shows_new_step(self, earlier: Sale, seller: Seller) -> Bool {
  (@stage is :offered(offer) and offer.seller == seller and earlier.stage != @stage)
    or (@bag()?.seller == seller and earlier.bag()?.seller != seller)
    or (@stage is :paid(bag) and bag.collector() == seller and earlier.stage != @stage)
}

pub fn Sale.advance(edit self, seller: Seller, step: Step, turn: Size) {
  proved require if @booking is some(booking) { turn <= booking.deadline }
  claim succeeds == (old self).allows(seller, step, turn)
  claim if succeeds { @is_step_from(old self, seller, step, turn) } else { self == old self }

  // No two steps share a turn, and a bag that's been handed over can only be paid for.
  claim if succeeds {
    match old @stage {
      :open => step == :offer
      :offered(offer) => offer.made_at < turn
      :owing(bag) => bag.money_at <= turn and @stage == :paid(bag)
      :paid(_) => false
    }
  }

  claim if succeeds and @stage is :owing(bag) { turn < bag.money_at }

  visit = @next_visit(seller, turn)
  if step != visit.step { fail Refusal.wrong_step(visit.step) }
  if turn < visit.from { fail Refusal.too_early(visit.from) }
  errand = @booking.take()?.errand
  @stage = match @stage {
    :owing(bag) => :paid(bag)
    _ if step == :hand => :owing(Bag { seller, money_at: turn + @passenger.fumbling, errand })
    else => :offered(Offer { seller, made_at: turn })
  }
}

// Returns the bag if this seller is owed for it, and has no runner yet.
pub fn Sale.bag_to_delegate(self, seller: Seller) -> Bag {
  :owing(bag) = @stage else fail BadErrand.not_your_bag
  if bag.seller != seller { fail BadErrand.not_your_bag }
  if bag.errand is some(errand) { fail BadErrand.already_agreed(errand) }
  bag
}

pub fn Sale.check_errand(self, seller: Seller, errand: Errand) -> Bag {
  bag = @bag_to_delegate(seller)
  @check_terms(seller, errand)
  bag
}

fn Sale.check_terms(self, seller: Seller, errand: Errand) {
  if errand.runner == seller { fail BadErrand.own_runner }
  if not (1 <= errand.cut <= @passenger.price) { fail BadErrand.bad_cut }
}

// The seller is owed for a bag that has no runner, and the cut is one that the price can pay.
pub spec fn Sale.allows_errand(self, seller: Seller, errand: Errand) -> Bool {
  @stage is :owing(bag)
    and bag.seller == seller
    and bag.errand is none
    and errand.runner != seller
    and 1 <= errand.cut <= @passenger.price
}

pub fn Sale.delegate(edit self, seller: Seller, errand: Errand) {
  claim succeeds == (old self).allows_errand(seller, errand)
  claim if fails { @stage == old @stage }
  claim if succeeds {
    old @stage is :owing(bag) and bag.seller == seller and @stage == :owing(Bag { ..bag, errand })
  }

  bag = @check_errand(seller, errand)
  @stage = :owing(Bag { ..bag, errand })
}

// Your offer stands, the window has no booking, and the cut is one that the price can pay.
pub spec fn Sale.allows_booking(self, errand: Errand, turn: Int) -> Bool {
  @stage is :offered(offer)
    and offer.seller == :you
    and turn <= offer.made_at + 8
    and @booking is none
    and errand.is_fair(:you, @passenger.price)
}

// The runner is booked, and any handover by the deadline has the money ready on that turn.
pub spec fn Sale.is_booked_for(self, runner: Seller, turn: Int) -> Bool {
  @booking is some(booking)
    and booking.errand.runner == runner
    and turn >= booking.deadline + @passenger.fumbling
}

// This sale is what the earlier one becomes when its booking is missed.
pub spec fn Sale.is_forfeit_from(self, earlier: Sale) -> Bool {
  earlier.booking is some(booking)
    and @booking is none
    and @forfeits == earlier.forfeits + [booking.errand]
    and @stage == earlier.stage
    and @passenger == earlier.passenger
}

pub fn Sale.check_booking(self, errand: Errand, turn: Int) {
  claim succeeds == @allows_booking(errand, turn)

  if @booking is some(booking) { fail BadErrand.already_agreed(booking.errand) }
  :offered(offer) = @stage else fail BadErrand.no_offer
  if offer.seller != :you or turn > offer.handover().until { fail BadErrand.no_offer }
  @check_terms(:you, errand)
}

pub fn Sale.book(edit self, booking: Booking, turn: Int) {
  proved require if @stage is :offered(offer) { booking.deadline <= offer.made_at + 8 }

  @check_booking(booking.errand, turn)
  @booking = booking
}

pub fn Sale.forfeit(edit self) {
  proved require @booking is not none
  claim @is_forfeit_from(old self)
  claim every seller: Seller {
    @profit(seller)
      == (old self).profit(seller) + forfeit_gain(@forfeits[@forfeits.size - 1], seller)
  }

  booking = @booking.take() else panic("only a booking is forfeited")
  @forfeits.push(booking.errand)
}

// What this sale has put in a seller's purse, after paying the fryer.
pub fn Sale.profit(self, seller: Seller) -> Profit {
  forfeited = @forfeits.sum(each => forfeit_gain(each, seller))
  bag = @bag() else return forfeited
  cost = if seller == bag.seller { bag_cost } else { 0 }
  takings = if @stage is :paid(_) { bag.share(@passenger.price, seller) } else { 0 }
  takings - cost + forfeited
}

fn forfeit_gain(errand: AgreedErrand, seller: Seller) -> Gain {
  if seller == :you { -errand.cut } else if seller == errand.runner { errand.cut } else { 0 }
}

pub fn Bag.share(self, price: Price, seller: Seller) -> Int {
  proved require if @errand is some(errand) { 1 <= errand.cut <= price }

  cut = @errand?.cut else 0
  if seller == @seller { price - cut } else if seller == @collector() { cut } else { 0 }
}
