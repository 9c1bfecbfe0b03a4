// Chooses each slot's card, from the top down. A choice is final, and only this module can make
// one.
import ./cards { Content, Lack, Progress }
import ./layout { Layout, Slot }
import ./lookups { Answers }

// Why a card lost to a lower one.
pub type Drop = failed(Lack) | ruled_out(Clash) | out_of_time(Lack)

// The merchant is already shown, by the slot at this position.
pub data Clash { merchant: Text, slot: Size }

// The first cards were dropped, and the one after them is shown, unless there are no more.
pub data Choice { at: Duration, dropped: List<Drop>, shown: Content? }

pub type Screen {
  pub readonly layout: Layout,
  pub readonly sent: List<Choice>,
  merchants: Map<Text, Size>,  // The slot that shows each merchant.
}

pub fn Screen.new(take layout: Layout) -> Screen { Screen { layout, sent: [], merchants: Map() } }

pub fn Screen.is_finished(self) -> Bool { @sent.size == @layout.slots.size }

// Chooses for every slot that's settled, and stops at the first that has to wait.
pub fn Screen.send_settled(edit self, answers: Answers, now: Duration) {
  while not @is_finished() {
    choice = @choose(@layout.slots[@sent.size], answers, now) else return
    if choice.shown?.merchant is some(merchant) { @merchants[merchant] = @sent.size }
    @sent.push(choice)
  }
}

// Says why a card of an unsent slot can never be shown, however much time is left.
pub fn Screen.reason_to_drop(self, progress: Progress) -> Drop? {
  if progress.state is :failed(lack) { return :failed(lack) }
  merchant = try progress.merchant
  :ruled_out(Clash { merchant, slot: try @merchants.get(merchant) })
}

// Returns none if the slot has to wait.
fn Screen.choose(self, slot: Slot, answers: Answers, now: Duration) -> Choice? {
  var dropped = List<Drop>()
  for card in slot.cards {
    progress = cards.assess(card, answers)
    if @reason_to_drop(progress) is some(drop) {
      dropped.push(drop)
    } else if progress.state is :ready(content) {
      if content.may_gain_fields() and now < @layout.optional_by { return none }
      return Choice { at: now, dropped, shown: content }
    } else if progress.state is :waiting(lack) and now >= @layout.deadline {
      dropped.push(:out_of_time(lack))
    } else {
      return none
    }
  }

  Choice { at: now, dropped, shown: none }
}
