// What a caller is told when a dispute refuses them.
import error
import ./terms { Refusal }

pub fn to_error(refusal: Refusal) -> error.Error {
  match refusal {
    :nothing_to_refund => error.conflict("That item was free.", code: "nothing_to_refund")
    :answer_closed => error.conflict("The time to answer is over.", code: "answer_closed")
    :inexperienced => error.forbidden(
      "You need paid trades with three different members, on the side where you have more.",
      code: "inexperienced",
    )
    :not_seated => error.conflict("You have no vote to cast on that dispute.", code: "not_seated")
    :over_price => error.bad_request("A refund can't be more than the price.", code: "over_price")
    :appeal_closed => error.conflict("There's no award to appeal now.", code: "appeal_closed")
    :dispute_closed => error.conflict("That dispute is over.", code: "dispute_closed")
    :too_many_offers => error.conflict("You have used all of your offers.", code: "too_many_offers")
    :no_such_offer => error.conflict("There's no such offer standing.", code: "no_such_offer")
    :not_a_concession => error.conflict(
      "A buyer concedes with a refund of 0, and a seller with the whole price.",
      code: "not_a_concession",
    )
    :disputed_trade_made_free =>
      error.conflict("A trade that has a dispute can't be free.", code: "nothing_to_refund")
    :price_relied_on => error.conflict(
      "That trade's dispute has had an award or a settlement.",
      code: "price_relied_on",
    )
  }
}
