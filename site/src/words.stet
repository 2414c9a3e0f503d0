import ./rules/crossing { Crossing }

// Such as "2 tourists out of Rose".
pub fn describe(crossing: Crossing) -> Text {
  who = crossing.party.size.with_noun("tourist", "tourists")
  match (crossing.from, crossing.to) {
    (:lawn, to) => "{who} into {to.title}"
    (from, :lawn) => "{who} out of {from.title}"
    (from, to) => "{who} from {from.title} to {to.title}"
  }
}
