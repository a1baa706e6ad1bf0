import json
import ./journal { NoJournal }
import ./samples { show, soundcheck }

// Desks that do all that they're asked. A test makes one fail by setting its next answer.
shared type WillingDesks {}

WillingDesks is Desks {
  fn request_state(self, _desk: Desk) {}
  fn prepare_recall(self, _desk: Desk, _settings: Settings) {}
  fn is_canceled(self) -> Desks.is_canceled { :ok(false) }
  fn recall(self, _desk: Desk) {}
  fn revert(self, _desk: Desk, _settings: Settings) {}
  fn state(self, desk: Desk) -> Desks.state { :captured(state_before(desk)) }
  fn confirmation(self, _desk: Desk) -> Desks.confirmation { :confirmed }
}

with Desks = WillingDesks {}, Recorder = NoJournal {}

fn state_before(desk: Desk) -> Settings {
  json.try_decode<Settings>(soundcheck(desk)) else panic("the sample is valid")
}

fn only(failing: Desk, fault: Fault) -> Faults {
  match failing {
    :foh => PerDesk { ..no_faults, foh: fault }
    :monitor => PerDesk { ..no_faults, monitor: fault }
    :broadcast => PerDesk { ..no_faults, broadcast: fault }
  }
}

fn answer_confirmations(faults: Faults) {
  for desk in Desk.all {
    Desks.confirmation.answer_next(if faults.at(desk) is some(f) { :failed(f) } else { :confirmed })
  }
}

fn recall_show() -> Outcome { run(snapshot.parse(show)) }

test "every desk's state is captured before any recall is sent" {
  expect recall_show() == :recalled
  expect Desks.recall.calls.map(call => call.args.desk) == [:foh, :monitor, :broadcast]
  expect before Desks.recall(_) {
    Desk.all.all(desk => Desks.state(desk) returned :captured(_))
  }

  expect Desks.revert never called
}

test "nothing is sent if a desk's state can't be read" (failing: Desk, fault: Fault) {
  for desk in Desk.all {
    Desks.state.answer_next(
      if desk == failing { :failed(fault) } else { :captured(state_before(desk)) }
    )
  }

  expect recall_show() == :not_captured(only(failing, fault))
  expect Desks.recall never called and Desks.revert never called
}

test "nothing is sent if the recall would set what a revert couldn't put back" {
  name = each("vocal", "fader")
  Desks.state.answer_next(:captured(json.decode<Settings>(soundcheck(:foh).replace(name, "other"))))
  expect recall_show() == :not_captured(only(:foh, :unreported(name)))
  expect Desks.recall never called
}

test "nothing is sent after a cancel, even if every state was captured" {
  Desks.is_canceled.answer_next(:ok(true))
  expect recall_show() == :canceled(no_faults)
  expect Desks.recall never called and Desks.revert never called
}

test "the states are recorded before any recall is sent" {
  expect recall_show() == :recalled
  expect before Desks.recall(_) { Recorder.record returned :saved }
  recorded = Recorder.record.calls[0].args.states
  expect Desk.all.all(desk => json.encode(recorded.at(desk)) == soundcheck(desk))
}

test "nothing is sent if the states can't be recorded" {
  Recorder.record.answer_next(each(:failed("the disk is full"), :timed_out))
  expect recall_show() is :not_recorded(_)
  expect Desks.recall never called and Desks.revert never called
}

test "a cancel blames a desk whose state lacks a setting, but not one that hadn't answered" {
  Desks.state.answer_next(:captured(Settings {}))
  Desks.state.answer_next(:unanswered)
  expect recall_show() == :canceled(only(:foh, :unreported("vocal")))
}

test "a desk needn't report the gain of a preamp that it doesn't own" {
  Desks.state.answer_next(
    :captured(json.decode<Settings>(soundcheck(:foh).replace("kick", "other")))
  )
  expect recall_show() == :recalled
}

test "any fault on any desk sends every desk its earlier state" (failing: Desk, fault: Fault) {
  answer_confirmations(only(failing, fault))
  expect recall_show() == :reverted(recall: only(failing, fault), revert: no_faults)
  expect Desks.revert.calls.map(call => (call.args.desk, json.encode(call.args.settings)))
    == Desk.all.map(desk => (desk, soundcheck(desk)))
}

test "whatever the desks show for a preamp, the reverts agree on its gain" {
  // The snapshot gives the vocal to foh and the kick to the monitor, and doesn't name the spare.
  (preamp, owner): (Text, Desk?) = each(("vocal", :foh), ("kick", :monitor), ("spare", none))
  readings: List<Text?> = Desk.all.map(_ => each(none, "20", "20.0", "45"))
  if owner is some(desk) and readings[Int(desk)] is none { return }  // That fails the capture.

  var states = Desk.all.map(desk => state_before(desk))
  for at, reading in readings {
    match reading {
      some(gain) => states[at].gains[preamp] = json.Number.of(gain) else panic("it's a number")
      none => _ = states[at].gains.swap_remove(preamp)
    }

    Desks.state.answer_next(:captured(states[at]))
  }

  answer_confirmations(only(:monitor, :timed_out))
  answer_confirmations(only(:broadcast, :timed_out))
  _ = recall_show()

  is_disputed = Set.of(readings.filter_map(reading => reading)).size > 1
  expect Desks.revert.calls.size == 4
  for call in Desks.revert.calls {
    var expected = copy states[Int(call.args.desk)]
    if is_disputed and owner != call.args.desk {
      expected.gains.retain((name, _) => name != preamp)
    }

    expect json.encode(call.args.settings) == json.encode(expected)
  }
}

test "each preamp in a revert is judged on its own" {
  readings = [
    `{"vocal":20,"kick":5,"spare":7,"talkback":3}`,
    `{"vocal":20,"kick":5,"spare":9}`,
    `{"vocal":45,"kick":5}`,
  ]

  for desk in Desk.all {
    gains = json.decode<Map<Text, json.Number>>(readings[Int(desk)])
    Desks.state.answer_next(:captured(Settings { ..state_before(desk), gains }))
  }

  answer_confirmations(only(:monitor, :rejected("locked")))
  _ = recall_show()
  expect Desks.revert.calls.map(call => json.encode(call.args.settings.gains))
    == [`{"vocal":20,"kick":5,"talkback":3}`, `{"kick":5}`, `{"kick":5}`]
}

test "a revert that fails is sent again, to that desk alone" {
  second_try = each(no_faults, only(:monitor, :exited(2)))
  answer_confirmations(only(:foh, :timed_out))
  answer_confirmations(only(:monitor, :exited(1)))
  answer_confirmations(second_try)
  expect recall_show() == :reverted(recall: only(:foh, :timed_out), revert: second_try)
  expect Desks.revert.calls.map(call => call.args.desk) == [:foh, :monitor, :broadcast, :monitor]
}

test "whatever is lost or late, all desks confirm or all are sent their revert" {
  match simulate(() => recall_show()) {
    :recalled => expect Desk.all.all(desk => Desks.confirmation(desk) returned :confirmed)
    :not_captured(_) | :not_recorded(_) | :canceled(_) => expect Desks.recall never called
    :reverted(_, _) => expect Desk.all.all(desk => Desks.revert(desk) called)
  }
}
