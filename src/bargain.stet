// What a rival wants for collecting someone else's money.
import ./sale { Price }

const lead_premium = 3  // how many coins more a rival wants from you while you lead

// A friendly price is 1 coin, and more for a dear bag or a long detour, up to a percentage of the
// bag's price. These rates were tuned by play, to be low enough that hiring a runner early pays.
const price_per_coin = 7   // a coin for each 7 that the bag pays
const paces_per_coin = 12  // a coin for each 12 paces of detour
const friendly_limit = 40  // percent

// The percentage of the price that a rival demands from a seller who can't catch up.
pub type Greed = Int where 55 <= it <= 75

// How many coins below the asking price a rival would secretly settle for.
pub type Give = Int where 0 <= it <= 3

pub data Situation {
  price: Price,
  detour: Size,  // the paces that the errand adds to the rival's plan
  greed: Greed,
  give: Give,
  is_stranded: Bool,  // the seller can't catch up with the window
  is_offended: Bool,  // the seller has already bid too little for this errand
  is_leading: Bool,   // the seller is you, and you're in the lead
}

// The rival names `asking`, and takes any bid of `floor` or more.
pub data Terms { asking: Int, floor: Int }

pub fn terms(situation: Situation) -> Terms {
  // A rival never works for nothing, and always leaves the seller a coin.
  claim 1 <= result.floor <= result.asking < situation.price

  price = situation.price
  worth = 1 + price / price_per_coin + situation.detour / paces_per_coin
  fair = min(worth, price * friendly_limit / 100)
  base = if situation.is_stranded { price * situation.greed / 100 } else { fair }
  premium = if situation.is_leading { lead_premium } else { 0 }
  offence = if situation.is_offended { 1 } else { 0 }

  // On a cheap bag, a leader's hard price has to stay below the whole price, and a friendly one
  // below the hard one.
  most = if situation.is_stranded { price - 1 } else { price - 2 }
  asking = min(base + premium + offence, most)
  if situation.is_stranded or situation.is_offended { return Terms { asking, floor: asking } }
  Terms { asking, floor: max(base - situation.give, 1) + premium }
}

// All else being equal, a seller who can't catch up is asked for more, and can't haggle.
claim every situation: Situation {
  stranded = terms(Situation { ..situation, is_stranded: true })
  free = terms(Situation { ..situation, is_stranded: false })
  stranded.asking > free.asking and stranded.floor == stranded.asking
}

// The lead never lowers a price, or the least that's settled for. Both rise by the same coins, and
// by fewer than 3 only where one more would take a hard price to the whole price, or a friendly
// one to the hard one.
claim every situation: Situation {
  leading = terms(Situation { ..situation, is_leading: true })
  usual = terms(Situation { ..situation, is_leading: false })
  hard = terms(Situation { ..situation, is_leading: true, is_stranded: true })
  rise = leading.asking - usual.asking
  0 <= rise <= 3
    and leading.floor == usual.floor + rise
    and (rise == 3
      or leading.asking + 1 == if situation.is_stranded { situation.price } else { hard.asking })
}
