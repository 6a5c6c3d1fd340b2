// The rules on awards and appeals.
part of state

fn final_dispute_never_changes(before: State, after: State, edit tx: Tx) {
  holds = after.disputes.all_old_rows(before.disputes, dispute => dispute.stage is not :final)
  is_kept = tx.keeps_rule("a final dispute never changes", holds)
  proved require is_kept
}

fn award_stands_unless_appealed_or_settled(before: State, after: State, edit tx: Tx) {
  holds = all_edited_disputes(before, after, (earlier, later) => {
    :appealable(due) = earlier.stage else return later.appeal == earlier.appeal

    if earlier.appeal is none and later.appeal is some(appeal) {
      appellant = if appeal.by is :buyer { earlier.trade.buyer } else { earlier.trade.seller }
      return appeal.first_panel == earlier.panel and tx.now < due and is_made_by(tx, appellant)
    }

    later.panel == earlier.panel and match later.stage {
      :final => due <= tx.now
      :settled(_) => tx.now < due
      else => later.stage == earlier.stage
    }
  })

  is_kept = tx.keeps_rule("an award stands unless a party appeals or settles in time", holds)
  proved require is_kept
}

fn first_award_can_be_appealed(before: State, after: State, edit tx: Tx) {
  holds = all_saved_disputes(before, after, (was, later) => {
    is_first_award =
      was?.panel.award is none and later.panel.award is not none and later.appeal is none
    not is_first_award or later.stage == :appealable(tx.now + 72h)
  })

  is_kept = tx.keeps_rule("a first award can be appealed for 72 hours", holds)
  proved require is_kept
}
