// What a dispute's parties and the marketplace are shown of it.
import json { Json }
import ./award { Split }
import ./dispute { Dispute, How, Problem, Settlement }
import ./panel { Panel }
import ./terms { Cents, Side }

type Status = awaiting_answer | deliberating | appealable | final | settled

data Opinion { refund: Cents, reason: Text }
data AwardView { refund: Cents, seller_keeps: Cents, opinions: List<Opinion> }
data AppealView { by: Side, first_award: AwardView? }

data OffersView { buyer: Cents?, seller: Cents? }
OffersView is Json { writes_null = true }

data SettlementView { refund: Cents, seller_keeps: Cents, how: How }

fn award_view(panel: Panel) -> AwardView? {
  claim (result is none) == (panel.award is none)
  claim if result is some(shown) {
    panel.award == shown.refund and shown.refund + shown.seller_keeps == panel.price
  }

  claim if result is some(shown) {
    shown.opinions
      == panel.opinions().map(vote => Opinion { refund: vote.refund, reason: vote.reason })
  }

  Split { refund, remainder } = award.split(panel.price, try panel.award)
  opinions = panel.opinions().map(vote => Opinion { refund: vote.refund, reason: vote.reason })
  AwardView { refund, seller_keeps: remainder, opinions }
}

fn settlement_view(dispute: Dispute) -> SettlementView? {
  :settled(settlement) = dispute.stage else return none
  Split { refund, remainder } = award.split(dispute.trade.price, settlement.refund)
  SettlementView { refund, seller_keeps: remainder, how: settlement.how }
}

// All that a party is told. It mustn't say who the jurors are, or which side gave an opinion.
pub data DisputeView {
  id: Text,
  trade: Text,
  buyer: Text,
  seller: Text,
  item: Text,
  price: Cents,
  problem: Problem,
  complaint: Text,
  answer: Text?,
  status: Status,
  deadline: Moment?,
  award: AwardView?,
  appeal: AppealView?,
  offers: OffersView,
  settlement: SettlementView?,
}

pub DisputeView is Json { writes_null = true }

pub fn view(id: Str, dispute: Dispute) -> DisputeView {
  claim if result.award is some(shown) { shown.refund + shown.seller_keeps == result.price }
  claim result.price == dispute.trade.price and result.award?.refund == dispute.panel.award
  claim result.buyer == dispute.trade.buyer and result.seller == dispute.trade.seller
  claim result.award == award_view(dispute.panel)

  // After an appeal, the first award is shown just as it was before.
  claim (result.appeal is none) == (dispute.appeal is none)
  claim if result.appeal is some(shown) and dispute.appeal is some(appeal) {
    shown.by == appeal.by
      and shown.first_award == award_view(appeal.first_panel)
      and shown.first_award is some(first)
      and first.refund + first.seller_keeps == result.price
  }

  // The marketplace pays by the status, so a settlement is shown just when that says `settled`.
  claim (result.status is :final) == (dispute.stage is :final)
  claim (result.status is :settled) == (result.settlement is not none)
  claim (result.settlement is not none) == (dispute.stage is :settled(_))
  claim if result.settlement is some(shown) {
    dispute.stage == :settled(Settlement { refund: shown.refund, how: shown.how })
      and shown.refund + shown.seller_keeps == result.price
  }

  claim result.offers.buyer == dispute.offers.buyer.standing
  claim result.offers.seller == dispute.offers.seller.standing

  (status, deadline): (Status, Moment?) = match dispute.stage {
    :awaiting_answer(due) => (:awaiting_answer, due)
    :deliberating => (:deliberating, none)
    :appealable(due) => (:appealable, due)
    :final => (:final, none)
    :settled(_) => (:settled, none)
  }

  DisputeView {
    id,
    trade: dispute.trade_id,
    buyer: dispute.trade.buyer,
    seller: dispute.trade.seller,
    item: dispute.trade.item,
    price: dispute.trade.price,
    problem: dispute.complaint.problem,
    complaint: dispute.complaint.statement,
    answer: dispute.answer,
    status,
    deadline,
    award: award_view(dispute.panel),
    appeal: dispute.appeal.map(it => AppealView {
      by: it.by,
      first_award: award_view(it.first_panel),
    }),
    offers: OffersView {
      buyer: dispute.offers.buyer.standing,
      seller: dispute.offers.seller.standing,
    },
    settlement: settlement_view(dispute),
  }
}

// What a party is told doesn't depend on the secrets of either panel.
pub proof fn view_keeps_secrets(id: Str, one: Dispute, other: Dispute) {
  require dispute.differ_in_secrets(one, other)
  claim view(id, one) == view(id, other)

  // Sorting each panel's opinions is what hides the order of its seats.
  panel.opinions_keep_secrets(one.panel, other.panel)
  if one.appeal is some(first) and other.appeal is some(second) {
    panel.opinions_keep_secrets(first.first_panel, second.first_panel)
  }
}
