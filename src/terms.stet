// The values that the marketplace and this service share.

// The marketplace's own id for a member or a trade. Two ids are the same only if every byte is.
pub type Id = Text where is_id(it), "must be 1 to 64 letters, digits, - or _"

fn is_id(text: Str) -> Bool {
  1 <= text.size <= 64 and text.bytes.all(b => b.is_letter() or b.is_digit() or b is '-' | '_')
}

// An amount of money. The limit keeps it exact in any JSON reader.
pub type Cents = Int where 0 <= it <= 1_000_000_000_000

pub type ItemName = Text
  where not it.is_blank() and it.size <= 500, "must be 1 to 500 bytes of text"

pub type Side = buyer | seller

pub fn Side.other(self) -> Side {
  if self is :buyer { :seller } else { :buyer }
}

// What a party or a juror writes.
pub type Statement = Text
  where not it.is_blank() and it.size <= 4000, "must be 1 to 4,000 bytes of text"

// Why a dispute or its panel won't do what was asked.
pub type Refusal =
  | nothing_to_refund
  | answer_closed
  | inexperienced
  | not_seated
  | over_price
  | appeal_closed
  | dispute_closed
  | too_many_offers
  | no_such_offer
  | not_a_concession
  | disputed_trade_made_free
  | price_relied_on
