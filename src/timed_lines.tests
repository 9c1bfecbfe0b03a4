// The program's lines as a test reads them back. They're report.stet's, except that a line which
// always has a time can't be read without it.
import json { Json }
import ./report { CallOutcome, CardLine, DoneLine }

pub type Line = slot(SlotLine) | card(CardLine) | call(CallLine) | done(DoneLine)

pub Line is Json { tag = :member("type") }

pub data SlotLine { slot: Text, at_ms: Int, card: Text?, merchant: Text?, fields: Map<Text, Text> }

pub data CallLine {
  service: Text,
  keys: List<Text>,
  sent_ms: Int,
  outcome: CallOutcome,
  ended_ms: Int?,
  retry_of: Int?,
}
