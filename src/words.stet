// Puts the contest's rules, news, refusals and result into words.
import unicode
import ./market { Market }
import ./news { Event }
import ./rival { Declined, Quote }
import ./road { Window, window_name }
import ./sale { BadErrand, Booking, Refusal, Seller, Step }

pub const introduction = """
  CHIPS AT THE BUS WINDOW
  You (@) sell plantain chips against Mansa, Kofi and Tunde. Each sale takes three
  visits to a window: offer, hand over the bag, and collect. Every bag costs you
  3 coins, paid for or not. The fullest purse wins when bus I has gone.
  """

pub const help = """
  B2 or chase B2  go to meet window B2, and take the next of these steps there:
  offer B2        make an offer. For each step, you have to be within 1 pace
  hand B2         hand over the bag, 2 to 8 turns after your offer
  collect B2      take the money, once the passenger has stopped fumbling for it
  walk 40         walk there. You cover 2 paces a turn, and a bus covers 3
  wait 5          stand for some turns. An empty line waits for one
  ask B2          hear what cut each rival wants for collecting your money there
  hire kofi B2 4  bid a cut. Less than they ask may do, or may put the price up
  accept B2       answer a rival's call to collect there for them
  look, help, quit
  Asking and hiring take no time, and cost more once you can't catch up.
  While your purse is fuller than each rival's, they want up to 3 coins more.
  You can ask before you hand a bag over, and once you've made your offer, hire
  books a runner: B2, ask B2, hire kofi B2 4, and then B2 to hand it over. Miss
  the turn that they name for the handover, and you pay the cut from your purse.
  If a booking or a call can't be kept along with one that you hold, you're
  warned. Type the same command again if you mean it.
  On a bus, a number is a window for you, and m, k or t is a rival's. The table
  says when and where you'd take each step if you chased just that window:
  "t12 at 40" is turn 12, at 40 paces. A chase gets as far through the sale as
  you could, so it may walk on or wait past a chance to deal. But offer, hand and
  collect don't wait: they take the step at once, even if it leads nowhere.
  While your offer stands, the table and a chase go by that offer. So even if a
  row says "can't catch", you can let the offer lapse and make another, which
  may get farther.
  While you can make a booking's deadline, a chase takes the earliest handover.
  """

pub const lead_remark = "You're in the lead, and they know it."

pub fn clash_warning(held: Window) -> Text {
  "You can't do that and keep your word at {window_name(held)}. Type it again if you mean it."
}

pub fn event(market: Market, happened: Event) -> Text {
  proved require happened.agrees_with(market)

  match happened {
    :offered(seller, window) => "{seller.title} offered chips to {window_name(window)}."
    :handed(bag, window) => "{bag.seller.title} handed a bag to {window_name(window)}."
    :collected(bag, window) => {
      price = market.sales[window].passenger.price
      collected = "{bag.collector().title} collected {price} from {window_name(window)}"
      if bag.errand is none { return "{collected}." }
      kept = bag.share(price, bag.collector())
      "{collected}, kept {kept} and gave {object(bag.seller)} {bag.share(price, bag.seller)}."
    }
    :called(call) => {
      "{call.seller.title} shouts: \"{call.cut} coins if you'll collect at {window_name(call.window)} for me!\""
    }
    :lost(bag, window) if bag.errand?.runner == :you => {
      "{window_name(window)} rode off with {bag.seller.title}'s money. Nobody will hire you now."
    }
    :hired(seller, errand, window) => {
      "{errand.runner.title} agreed to collect at {window_name(window)} for {object(seller)}, for a cut of {errand.cut}."
    }
    :booked(Booking { errand, deadline }, window) => {
      "{errand.runner.title} agreed to collect at {window_name(window)} for you, for a cut of {errand.cut}, if you hand it over by turn {deadline}."
    }
    :let_down(errand, window) => {
      "You let {errand.runner.title} down at {window_name(window)}, and paid the cut of {errand.cut}."
    }
    :lost(bag, window) => "{window_name(window)} rode off without paying {object(bag.seller)}!"
  }
}

// A seller's name in the middle of a sentence.
fn object(seller: Seller) -> Str {
  if seller == :you { "you" } else { seller.title }
}

pub fn refusal(reason: Refusal, window: Window) -> Text {
  name = window_name(window)
  match reason {
    :not_hungry => "{name} isn't hungry yet."
    :taken(seller) => "{name} is dealing with {object(seller)}."
    :already_paid => "{name} has already paid."
    :wrong_step(step) => "The next step there is: {step.name} {name}."
    :too_early(turn) => "{name} won't be ready until turn {turn}."
  }
}

pub fn out_of_reach(market: Market, window: Window) -> Text {
  place = market.window_place(window) else return "{window_name(window)} isn't on the road."
  "{window_name(window)} is out of reach: it's at {place}, and you're at {market.place(:you)}."
}

pub fn quote(rival: Seller, answer: Quote?, window: Window) -> Text {
  given = answer else return declined(rival, :no_route, window)
  terms = if given.is_hard() {
    "You'll never catch it, my friend. {given.asking()}, and not a coin less."
  } else {
    "I can be there on turn {given.collects_on}. Call it {given.asking()}."
  }

  deadline = given.deadline else return "{rival.title}: \"{terms}\""
  "{rival.title}: \"{terms} Hand it over by turn {deadline}.\""
}

pub fn declined(rival: Seller, reason: Declined, window: Window) -> Text {
  match reason {
    :no_route => "{rival.title}: \"I can't get to {window_name(window)} in time.\""
    :too_little(asking, is_unchanged) => {
      phrase = if is_unchanged { "It's still" } else { "Now it's" }
      "{rival.title}: \"Don't insult me. {phrase} {asking}.\""
    }
    :price_changed(asking) => "{rival.title}: \"Things have changed. Now it's {asking}.\""
  }
}

pub fn bad_errand(market: Market, reason: BadErrand, window: Window) -> Text {
  match reason {
    :not_your_bag | :no_sale_to_make => "{window_name(window)} doesn't owe you for a bag of yours."
    :already_agreed(errand) => "{errand.runner.title} has already agreed to collect there."
    :no_handover => "You can't get a bag to {window_name(window)}."
    :no_offer => "Make your offer at {window_name(window)} first."
    :own_runner => "You can't hire yourself."
    :bad_cut => "A cut has to be from 1 to {market.sales[window].passenger.price}."
  }
}

pub fn standings(market: Market) -> List<Text> {
  ranked = Seller.all.sorted_by(seller => -market.purse(seller))
  var rows: List<List<Text>> = [["", "Coins", "Bags sold", "Bags unpaid"]]
  for seller in ranked {
    sold = market.sales.count(sale => sale.stage is :paid(bag) and bag.seller == seller)
    unpaid = market.sales.count(sale => sale.stage is :owing(bag) and bag.seller == seller)
    rows.push([seller.title, "{market.purse(seller)}", "{sold}", "{unpaid}"])
  }

  table = unicode.format_table(rows, [:left, :right, :right, :right])
  ["", table.trim_end()]
}

pub fn verdict(market: Market) -> Text {
  best = Seller.all.filter(
    seller => Seller.all.all(other => market.purse(other) <= market.purse(seller))
  )
  match best {
    [:you] => "The last bus has gone. You win!"
    [winner] => "The last bus has gone. {winner.title} wins."
    else => {
      names = best.map(object)
      last = names.size - 1
      "The last bus has gone. It's a tie between {names[..last].join(", ")} and {names[last]}."
    }
  }
}
