// Who has traded with whom, as the marketplace has reported it.
import server/store
import ./terms { Cents, Id, ItemName }

pub data Trade { buyer: Id, seller: Id, item: ItemName, price: Cents }

// The key is the marketplace's id for the trade.
pub type Trades = store.Table<Text, Trade>
