// Who has traded with whom, as the marketplace has reported it, and what follows for a juror.
import server/store
import ./terms { Cents, Id, ItemName, Side }

// How many trading partners two members need in common to be closely linked.
const close_partner_count = 3

// Walking a history of this many trades takes well under a millisecond.
const short_history = 1000

pub data Trade { buyer: Id, seller: Id, item: ItemName, price: Cents }

pub fn Trade.side_of(self, member: Str) -> Side? {
  if member == @buyer { :buyer } else if member == @seller { :seller } else { none }
}

fn Trade.party(self, side: Side) -> Str {
  if side is :buyer { @buyer } else { @seller }
}

fn Trade.partner_of(self, side: Side) -> Str {
  if side is :buyer { @seller } else { @buyer }
}

pub data TradeIndexes {
  buyer: store.Index<(Text, Bool)>,           // with whether it was paid
  seller: store.Index<(Text, Bool)>,          // the same
  partners: store.Index<(Text, Text)>,        // both ways round
  paid_purchases: store.Index<(Text, Text)>,  // the buyer, and then the seller
  paid_sales: store.Index<(Text, Text)>,      // the seller, and then the buyer
}

pub TradeIndexes is store.Indexes<Text, Trade> {
  fn add_keys(edit self, _id: Text, trade: Trade) {
    claim every key: (Text, Bool) {
      @buyer.has(key) == ((old @buyer).has(key) or key == (trade.buyer, trade.price > 0))
    }

    claim every key: (Text, Bool) {
      @seller.has(key) == ((old @seller).has(key) or key == (trade.seller, trade.price > 0))
    }

    is_paid = trade.price > 0
    @buyer.add((trade.buyer, is_paid))
    @seller.add((trade.seller, is_paid))
    @partners.add((trade.buyer, trade.seller))
    @partners.add((trade.seller, trade.buyer))
    if is_paid {
      @paid_purchases.add((trade.buyer, trade.seller))
      @paid_sales.add((trade.seller, trade.buyer))
    }
  }
}

// The key is the marketplace's id for the trade.
pub type Trades = store.Table<Text, Trade, store.InMemory, TradeIndexes>

// A member's paid trades. `side` is the one that they'd sit on, or none if they can't judge.
pub data Experience { purchases: Int, sales: Int, side: Side? }

spec fn is_paid_by(trade: Trade, member: Str, side: Side) -> Bool {
  trade.price > 0 and trade.party(side) == member
}

// The store only counts up to 2^50.
spec fn paid_total(trades: Trades, member: Str, side: Side) -> Int {
  min(trades.contents().filter((_, trade) => is_paid_by(trade, member, side)).size(), 1 << 50)
}

spec fn is_paid_partner(trades: Trades, member: Str, side: Side, partner: Str) -> Bool {
  any id: Text {
    trades.row(id) is some(trade)
      and is_paid_by(trade, member, side)
      and trade.partner_of(side) == partner
  }
}

pub spec fn has_three_paid_partners(trades: Trades, member: Str, side: Side) -> Bool {
  any a: Text {
    any b: Text {
      any c: Text {
        a != b
          and a != c
          and b != c
          and is_paid_partner(trades, member, side, a)
          and is_paid_partner(trades, member, side, b)
          and is_paid_partner(trades, member, side, c)
      }
    }
  }
}

pub fn experience(trades: Trades, member: Str) -> Experience {
  claim result.purchases == paid_total(trades, member, :buyer)
  claim result.sales == paid_total(trades, member, :seller)
  claim (result.side == :buyer)
    == (result.purchases >= result.sales and has_three_paid_partners(trades, member, :buyer))
  claim (result.side == :seller)
    == (result.sales > result.purchases and has_three_paid_partners(trades, member, :seller))

  purchases = paid_count(trades, member, :buyer)
  sales = paid_count(trades, member, :seller)

  // They don't get to choose, or a dealer who has made a few purchases could take a buyer's seat.
  side: Side = if purchases >= sales { :buyer } else { :seller }
  Experience {
    purchases,
    sales,
    side: if is_experienced(trades, member, side) { side } else { none },
  }
}

fn paid_count(trades: Trades, member: Str, side: Side) -> Int {
  claim result == paid_total(trades, member, side)

  if side is :buyer { return trades.count_by(it => it.buyer, (member, true)) }
  trades.count_by(it => it.seller, (member, true))
}

// This skips from one partner to the next, since a dealer may have a very long history with each.
fn is_experienced(trades: Trades, member: Str, side: Side) -> Bool {
  claim result == has_three_paid_partners(trades, member, side)

  first = next_paid_partner(trades, member, side, after: "") else return false
  second = next_paid_partner(trades, member, side, after: first) else return false
  next_paid_partner(trades, member, side, after: second) is not none
}

// Returns the first in the order of their ids.
fn next_paid_partner(trades: Trades, member: Str, side: Side, after: Str) -> Text? {
  claim if result is some(next) { after < next and is_paid_partner(trades, member, side, next) }
  claim every other: Text {
    if after < other and is_paid_partner(trades, member, side, other) {
      result is some(next) and next <= other
    }
  }

  trade = try next_paid_trade(trades, member, side, after).first()
  if trade.party(side) == member { trade.partner_of(side) } else { none }
}

// Returns the next trade in that side's index, if there is one. It may be another member's.
fn next_paid_trade(trades: Trades, member: Str, side: Side, after: Str) -> List<Trade> {
  claim every next in result {
    next.price > 0
      and (member, after) < (next.party(side), next.partner_of(side))
      and any id: Text { trades.row(id) == next }
  }

  claim every id: Text {
    if trades.row(id) is some(own)
        and is_paid_by(own, member, side)
        and after < own.partner_of(side) {
      result.size > 0
        and (result[0].party(side), result[0].partner_of(side))
          <= (own.party(side), own.partner_of(side))
    }
  }

  if side is :buyer {
    return trades.all_by(it => it.paid_purchases).after((member, after)).limit(1).values()
  }

  trades.all_by(it => it.paid_sales).after((member, after)).limit(1).values()
}

pub fn have_traded(trades: Trades, one: Str, other: Str) -> Bool {
  claim result == are_partners(trades, one, other)

  trades.count_by(it => it.partners, (one, other)) > 0
}

pub spec fn are_partners(trades: Trades, one: Str, other: Str) -> Bool {
  any id: Text {
    trades.row(id) is some(trade)
      and (trade.buyer == one and trade.seller == other
        or trade.buyer == other and trade.seller == one)
  }
}

spec fn is_in_common(trades: Trades, one: Str, other: Str, partner: Str) -> Bool {
  are_partners(trades, one, partner) and are_partners(trades, other, partner)
}

spec fn have_three_in_common(trades: Trades, one: Str, other: Str) -> Bool {
  any a: Text {
    any b: Text {
      any c: Text {
        a != b
          and a != c
          and b != c
          and is_in_common(trades, one, other, a)
          and is_in_common(trades, one, other, b)
          and is_in_common(trades, one, other, c)
      }
    }
  }
}

pub spec fn is_close(trades: Trades, member: Str, party: Str) -> Bool {
  member == party
    or are_partners(trades, member, party)
    or have_three_in_common(trades, member, party)
}

// Returns whether `member` is too close to `party` to judge them.
pub fn are_closely_linked(trades: Trades, member: Str, party: Str) -> Bool {
  claim result == is_close(trades, member, party)

  member == party or have_traded(trades, member, party) or share_partners(trades, member, party)
}

// Whether `are_closely_linked` is sure to be quick, since it only walks the shorter history.
pub fn are_quick_to_compare(trades: Trades, member: Str, party: Str) -> Bool {
  min(trade_count(trades, member), trade_count(trades, party)) <= short_history
}

// This includes free trades, since they're links too.
fn trade_count(trades: Trades, member: Str) -> Int {
  trades.all_by(it => it.partners).under(member).count()
}

fn share_partners(trades: Trades, one: Str, other: Str) -> Bool {
  claim result == have_three_in_common(trades, one, other)

  // Walk the shorter history, since one of the two may be a dealer with a very long one.
  (quieter, busier) = if trade_count(trades, one) <= trade_count(trades, other) {
    (one, other)
  } else {
    (other, one)
  }

  var in_common = Set<Text>()
  add_common_partners(edit in_common, trades, quieter, :buyer, busier)
  add_common_partners(edit in_common, trades, quieter, :seller, busier)

  // Any three that were found will do, and with fewer than three, every partner was found.
  spec found = in_common.keys()
  prove if in_common.size >= 3 {
    is_in_common(trades, one, other, found[0])
      and is_in_common(trades, one, other, found[1])
      and is_in_common(trades, one, other, found[2])
  }

  prove if in_common.size < 3 {
    every id: Text { is_counted(in_common, trades, quieter, :buyer, busier, id) }
  }

  prove if in_common.size < 3 {
    every id: Text { is_counted(in_common, trades, quieter, :seller, busier, id) }
  }

  prove every partner: Text {
    if in_common.size < 3 and is_in_common(trades, quieter, busier, partner) {
      in_common.has(partner)
    }
  } by {
    is_found(in_common, trades, quieter, busier, partner)
  }

  in_common.size >= close_partner_count
}

// Looks through `member`'s trades on one side for partners of `other`, until it has enough.
fn add_common_partners(edit found: Set<Text>, trades: Trades, member: Str, side: Side, other: Str) {
  claim found.size >= (old found).size and every partner in old found { found.has(partner) }
  claim every partner in found {
    (old found).has(partner) or is_in_common(trades, member, other, partner)
  }

  claim found.size >= 3 or every id: Text { is_counted(found, trades, member, side, other, id) }

  add_common_among(edit found, trades, member, side, is_paid: true, other)
  add_common_among(edit found, trades, member, side, is_paid: false, other)
}

// The same, for just the paid trades or just the free ones.
fn add_common_among(
  edit found: Set<Text>,
  trades: Trades,
  member: Str,
  side: Side,
  is_paid: Bool,
  other: Str,
) {
  claim found.size >= (old found).size and every partner in old found { found.has(partner) }
  claim every partner in found {
    (old found).has(partner) or is_in_common(trades, member, other, partner)
  }

  claim found.size >= 3 or every id: Text {
    if trades.row(id) is some(trade) and (trade.price > 0) == is_paid {
      is_counted(found, trades, member, side, other, id)
    }
  }

  own = match side {
    :buyer => trades.all_with_key(it => it.buyer, (member, is_paid))
    :seller => trades.all_with_key(it => it.seller, (member, is_paid))
  }

  for row in own {
    invariant every id: Text {
      if _rest.rows_left().get(id) is some(left) {
        trades.row(id) == left and left.party(side) == member
      }
    }

    invariant every id: Text {
      if trades.row(id) is some(trade) and (trade.price > 0) == is_paid {
        _rest.rows_left().has(id) or is_counted(found, trades, member, side, other, id)
      }
    }

    if found.size >= close_partner_count { return }

    partner = row.value().partner_of(side)
    if have_traded(trades, other, partner) { found.add(partner) }
  }
}

// If `member` made this trade on that side, with a partner of `other`, then that partner is found.
spec fn is_counted(
  found: Set<Text>,
  trades: Trades,
  member: Str,
  side: Side,
  other: Str,
  id: Str,
) -> Bool {
  if trades.row(id) is some(trade)
      and trade.party(side) == member
      and are_partners(trades, other, trade.partner_of(side)) {
    found.has(trade.partner_of(side))
  }
}

proof fn is_found(found: Set<Text>, trades: Trades, member: Str, other: Str, partner: Str) {
  require every id: Text { is_counted(found, trades, member, :buyer, other, id) }
  require every id: Text { is_counted(found, trades, member, :seller, other, id) }
  require is_in_common(trades, member, other, partner)
  claim found.has(partner)
}
