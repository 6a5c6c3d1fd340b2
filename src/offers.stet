// What a dispute's two parties have offered to settle for.
import server/store
import ./terms { Cents, Refusal, Side }

const max_offers = 20

// One party's standing offer, and how many they have made in all.
pub data Position { standing: Cents? = none, made: Size = 0 }

pub spec fn Position.ended(self) -> Position { Position { ..self, standing: none } }

pub type Offers {
  pub readonly buyer: Position = Position {},
  pub readonly seller: Position = Position {},
}

pub Offers is store.Row

pub fn Offers.new() -> Offers { Offers {} }

pub fn Offers.of(self, side: Side) -> Position {
  if side is :buyer { @buyer } else { @seller }
}

pub spec fn Offers.ended(self) -> Offers {
  Offers { buyer: @buyer.ended(), seller: @seller.ended() }
}

pub fn Offers.are_ended(self) -> Bool { @buyer.standing is none and @seller.standing is none }

pub fn Offers.make(edit self, by: Side, refund: Cents) {
  edit own = if by is :buyer { @buyer } else { @seller }
  if own.made >= max_offers { fail Refusal.too_many_offers }

  own = Position { standing: refund, made: own.made + 1 }
}

// The offer still counts toward the party's limit.
pub fn Offers.end(edit self, side: Side) {
  edit own = if side is :buyer { @buyer } else { @seller }
  own.standing = none
}

pub fn Offers.end_both(edit self) {
  @end(:buyer)
  @end(:seller)
}
