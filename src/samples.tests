// A small show that the tests share.
import ./desk { Desk }

// Each desk has its own idea of both gains, so it shows whose was used.
pub const show = """
  \{
    "owners": \{"vocal": "foh", "kick": "monitor"},
    "desks": \{
      "foh": \{"gains": \{"vocal": 31.50, "kick": 11}, "controls": \{"fader": -3}},
      "monitor": \{"gains": \{"vocal": 32, "kick": 12}, "controls": \{"fader": -6}},
      "broadcast": \{"gains": \{"vocal": 33, "kick": 13}, "controls": \{"mute": false}}
    }
  }
  """

// What a desk reports before the recall.
pub fn soundcheck(desk: Desk) -> Text {
  controls = match desk {
    :foh => `{"fader":-10.0,"eq":[80,{"q":0.70}]}`
    :monitor => `{"fader":-20}`
    :broadcast => `{"fader":-30,"mute":true}`
  }

  `{"gains":{"vocal":20.0,"kick":5},"controls":` + controls + "}"
}
