// Who has traded with whom, as the marketplace has reported it, and what follows for a juror.
import server/store
import ./terms { Cents, Id, ItemName, Side }

// How many trades on one side make a member experienced.
const min_trades = 3

// How many trading partners two members need in common to be closely linked.
const close_partner_count = 3

pub data Trade { buyer: Id, seller: Id, item: ItemName, price: Cents }

pub fn Trade.side_of(self, member: Str) -> Side? {
  if member == @buyer { :buyer } else if member == @seller { :seller } else { none }
}

pub data TradeIndexes {
  buyer: store.Index<Text>,
  seller: store.Index<Text>,
  partners: store.Index<(Text, Text)>,  // both ways round
}

pub TradeIndexes is store.Indexes<Text, Trade> {
  fn add_keys(edit self, _id: Text, trade: Trade) {
    claim every key: Text {
      @buyer.has(key) == ((old @buyer).has(key) or key == trade.buyer)
    }

    claim every key: Text {
      @seller.has(key) == ((old @seller).has(key) or key == trade.seller)
    }

    @buyer.add(trade.buyer)
    @seller.add(trade.seller)
    @partners.add((trade.buyer, trade.seller))
    @partners.add((trade.seller, trade.buyer))
  }
}

// The key is the marketplace's id for the trade.
pub type Trades = store.Table<Text, Trade, store.InMemory, TradeIndexes>

pub data Experience { purchases: Int, sales: Int }

// The store only counts up to 2^50.
spec fn trade_total(trades: Trades, is_counted: fn(Trade) -> Bool) -> Int {
  min(trades.contents().filter((_, trade) => is_counted(trade)).size(), 1 << 50)
}

pub fn experience(trades: Trades, member: Str) -> Experience {
  claim result.purchases == trade_total(trades, trade => trade.buyer == member)
  claim result.sales == trade_total(trades, trade => trade.seller == member)

  Experience {
    purchases: trades.count_by(it => it.buyer, member),
    sales: trades.count_by(it => it.seller, member),
  }
}

// Returns the side that such a member sits on, or none if they're too new to judge. They don't get
// to choose, or a dealer who has made a few purchases could take a buyer's seat.
pub fn Experience.side(self) -> Side? {
  claim (result == :buyer) == (@purchases >= 3 and @purchases >= @sales)
  claim (result == :seller) == (@sales >= 3 and @sales > @purchases)

  if max(@purchases, @sales) < min_trades { return none }
  if @purchases >= @sales { :buyer } else { :seller }
}

pub fn have_traded(trades: Trades, one: Str, other: Str) -> Bool {
  claim result == any id: Text {
    trades.row(id) is some(trade)
      and (trade.buyer == one and trade.seller == other
        or trade.buyer == other and trade.seller == one)
  }

  trades.count_by(it => it.partners, (one, other)) > 0
}

// Returns whether `member` is too close to `party` to judge them.
pub fn are_closely_linked(trades: Trades, member: Str, party: Str) -> Bool {
  member == party or have_traded(trades, member, party) or share_partners(trades, member, party)
}

fn trade_count(trades: Trades, member: Str) -> Int {
  Experience { purchases, sales } = experience(trades, member)
  purchases + sales
}

fn share_partners(trades: Trades, one: Str, other: Str) -> Bool {
  // Walk the shorter history, since one of the two may be a dealer with a very long one.
  (quieter, busier) = if trade_count(trades, one) <= trade_count(trades, other) {
    (one, other)
  } else {
    (other, one)
  }

  var in_common = Set<Text>()
  for row in trades.all_by(it => it.partners).under(quieter) {
    trade = row.value()
    partner = if trade.buyer == quieter { trade.seller } else { trade.buyer }
    if have_traded(trades, busier, partner) { in_common.add(partner) }
    if in_common.size >= close_partner_count { return true }
  }

  false
}
