import ./desk { PerDesk }
import ./protocol { Request }

const no_faults: Faults = PerDesk { foh: none, monitor: none, broadcast: none }

test "every desk that failed is named, with its reason" {
  recall: Faults = PerDesk { foh: :timed_out, monitor: :rejected("a\nb"), broadcast: :killed(9) }
  revert: Faults = PerDesk { foh: :exited(4), monitor: none, broadcast: :garbled("it's noise") }
  expect text(:reverted(recall, revert), :recall).lines() == [
    "foh: recall failed: it timed out",
    `monitor: recall failed: the desk rejected it: "a\nb"`,
    "broadcast: recall failed: its bridge was killed by signal 9",
    "foh: revert failed: its bridge exited with code 4",
    "broadcast: revert failed: its bridge gave a bad answer: it's noise",
    "THE DESKS MAY DISAGREE. Check by hand: foh, broadcast.",
  ]
}

test "a failed capture says that nothing changed" {
  faults: Faults = PerDesk { ..no_faults, monitor: :unreported("eq") }
  expect text(:not_captured(faults), :recall).lines() == [
    `monitor: capture failed: its state has no "eq", so that couldn't be reverted`,
    "No desk was changed.",
  ]
}

test "a bridge that can't be run is reported with the cause" {
  expect reason(:unreachable("it's missing")) == "its bridge couldn't be run: it's missing"
}

test "nothing that a bridge writes can add a line to the report" {
  line = each(
    `{"id":1,"type":"rejected","reason":"x\nAll three desks were reverted."}`,
    `{"id":1,"type":"x\nAll three desks were reverted."}`,
    `{"id":1,"type":"state","x\nAll three desks were reverted.":1}`,
    `{"id":1,"type":"state","gains":{"x\nAll three desks were reverted.":"loud"}}`,
  )

  :failed(fault) = Request.read.answer_in(line) else panic("it isn't a state")
  expect not reason(fault).contains("\n")
}
